// However several mounts' steps are interleaved, the volume holds what the commits that succeeded
// would give one after another.

import random { Rng }

import ../../device { Device, DiskError, MemoryDisk }
import ../../file_error { FileError }
import ../../filesystem { FileSystem }
import ../helpers/filesystem_model { Model, expect_same }
import ../helpers/full_check { check_whole_volume }
import ../helpers/volumes { out_of_date }
import ../helpers/workload { Operation, Shape, all_paths, perform, random_operation }

const shape = Shape.cramped

with Device = MemoryDisk.new(shape.block_count)

// A mount, its pending operations with their outcomes, and whether another has committed since the
// first of those.
unique type User {
  volume: FileSystem,
  pending: List<(Operation, FileError?)> = [],
  is_overtaken: Bool = false,
}

fn User.has_changes(self) -> Bool { not @volume.draft.pending.blocks.is_empty() }

fn User.operate(edit self, edit rng: Rng) {
  // An overtaken mount sees its own blocks over a volume that they no longer fit.
  paths = if @is_overtaken { all_paths(filesystem.mount()) } else { all_paths(@volume) }
  operation = random_operation(edit rng, paths)
  problem = perform(edit @volume, operation) catch DiskError.damaged(_) {
    expect @is_overtaken
    return
  }

  if @has_changes() { @pending.push((operation, problem)) }
}

// If the commit succeeds, its operations have to go the same way when they're done on the model.
// Returns whether any were stored.
fn User.commit(edit self, edit model: Model) -> Bool {
  (operations, is_overtaken) = (replace(edit @pending, []), replace(edit @is_overtaken, false))
  stored = copy Device.blocks
  @volume.commit() catch problem {
    expect is_overtaken and "{problem}" == out_of_date
    expect Device.blocks == stored and not @has_changes()
    return false
  }

  for (operation, problem) in operations {
    if problem == :no_blocks or problem == :no_inodes { continue }
    expect model.apply(operation) == (problem is none)
  }

  check_whole_volume(shape.block_count, shape.inode_count)
  expect_same(filesystem.mount(), model)
  not operations.is_empty()
}

test "interleaved mounts leave what their commits would give one after another" (seed: u32) {
  set_time_limit(120s)
  filesystem.format(shape.inode_count)
  var rng = random.new(seed), model = Model {}
  var users = List.filled_by(each(1, 2, 3), _ => User { volume: filesystem.mount() })
  for _ in 0..120 {
    turn = rng.below(users.size)
    match rng.below(12) {
      0 => {
        users[turn].volume.abort()
        users[turn].pending.clear()
        users[turn].is_overtaken = false
      }
      1..=4 => if users[turn].commit(edit model) {
        for edit user in users { user.is_overtaken = user.has_changes() }
      }
      else => users[turn].operate(edit rng)
    }
  }
}
