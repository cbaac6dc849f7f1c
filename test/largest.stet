// Runs the guard on the largest volume that the format allows, at its last block and at the last
// byte of the largest file, with a second mount that's left out of date.

import ../filesystem
import ../device { Device, DiskError, MemoryDisk }
import ../inodes { Owner, max_file_size }

const block_count: u32 = 0xffff_ffff
const last_block: u32 = block_count - 1

fn main() -> u8 {
  with Device = MemoryDisk.new(block_count) {
    filesystem.format(1_000_000)
    var volume = filesystem.mount()
    volume.create_file("/large")
    volume.write("/large", 0, List.filled(16 << 20, u8(1)))
    volume.write("/large", max_file_size - 1, "z")
    volume.commit()

    // Moves the file's first block to the end of the volume.
    var (number, inode) = volume.stat("/large")
    volume.draft.set_block(last_block, volume.draft.block(inode.pointers[0]))
    volume.draft.set_bit(:block_bitmap, last_block, true)
    volume.draft.set_owner(last_block, Owner.in_inode(number, :file, 0))
    volume.draft.free_block(inode.pointers[0])
    inode.pointers[0] = last_block
    volume.draft.set_inode(number, inode)
    volume.commit()

    volume.draft.free_block(last_block)
    is_refused = volume.check().violations
      == [:block(last_block, :freed_in_use(Owner.in_inode(number, :file, 0)))]
    volume.abort()

    is_intact = volume.read("/large", 0, 1) == [1]
      and volume.read("/large", max_file_size - 1, 9) == "z".bytes
    var other = filesystem.mount()
    other.write("/large", 0, List.filled(16 << 20, u8(2)))
    volume.remove("/large")
    volume.commit()
    is_stopped = {
      other.commit()
      false
    } catch DiskError.out_of_date {
      true
    }

    if is_refused and is_intact and is_stopped { return 0 }
    Log.line(
      "refused the bug: {is_refused}, read the file back: {is_intact}, stopped the late commit: {is_stopped}"
    )
    1
  }
}
