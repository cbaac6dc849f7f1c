// Compares the file system with a plain map of paths.

import random

import ../../device { Device, MemoryDisk }
import ../../filesystem
import ../helpers/filesystem_model { Model, expect_same }
import ../helpers/full_check { check_whole_volume }
import ../helpers/workload { Shape, all_paths, perform, random_operation }

test "the file system agrees with a map of paths, and leaves its volume consistent" (seed: u32)
    with Device = MemoryDisk.new(Shape.cramped.block_count) {
  set_time_limit(120s)
  filesystem.format(Shape.cramped.inode_count)
  var rng = random.new(seed), volume = filesystem.mount(), model = Model {}
  for _ in 0..10 {
    for _ in 0..8 {
      operation = random_operation(edit rng, all_paths(volume))
      problem = perform(edit volume, operation)
      if problem == :no_blocks or problem == :no_inodes { continue }
      expect model.apply(operation) == (problem is none)
    }

    volume.commit()
    check_whole_volume(Shape.cramped.block_count, Shape.cramped.inode_count)
    expect_same(volume, model)
  }
}
