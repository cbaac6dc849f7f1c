// Commits a few correct operations, and then has the file system make four classic mistakes.

import ../commitguard { Refused }
import ../device { Device, MemoryDisk }
import ../filesystem { FileSystem }
import ../inodes { Inode }

fn commit(edit volume: FileSystem, title: Str) {
  Console.print(title)
  volume.commit() catch Refused(refused) {
    for violation in refused.violations { Console.print("  refused: {violation}") }
    return
  }

  Console.print("  committed")
}

fn lose_the_bitmap_write(edit volume: FileSystem) {
  volume.write("/notes/todo", 2000, "and then some")
  volume.draft.pending.blocks.swap_remove(volume.draft.layout.spot(:block_bitmap, 0).block)
}

fn point_at_another_files_block(edit volume: FileSystem) {
  var (number, inode) = volume.stat("/diary")
  inode.pointers[0] = volume.stat("/notes/todo").1.pointers[0]
  volume.draft.set_inode(number, inode)
}

fn forget_to_count_a_link(edit volume: FileSystem) {
  (number, inode) = volume.stat("/diary")
  volume.link("/diary", "/notes/diary")
  volume.draft.set_inode(number, inode)
}

fn forget_a_moved_directorys_parent(edit volume: FileSystem) {
  (number, inode) = volume.stat("/notes")
  volume.make_directory("/archive")
  volume.rename("/notes", "/archive/notes")
  volume.draft.set_inode(number, Inode { ..volume.draft.inode(number), parent: inode.parent })
}

fn main() {
  with Device = MemoryDisk.new(1000) {
    filesystem.format(100)
    var volume = filesystem.mount()
    volume.make_directory("/notes")
    volume.create_file("/notes/todo")
    volume.write("/notes/todo", 0, "buy milk")
    commit(edit volume, "Write a note")

    volume.create_file("/diary")
    volume.write("/diary", 0, "dear diary")
    Console.print("This is how the guard sees a new file")
    for line in volume.check().changes.lines() { Console.print("  {line}") }
    commit(edit volume, "Start a diary")

    lose_the_bitmap_write(edit volume)
    commit(edit volume, "Grow a file, but lose the write to the bitmap")
    point_at_another_files_block(edit volume)
    commit(edit volume, "Point one file at another's block")
    forget_to_count_a_link(edit volume)
    commit(edit volume, "Link a file, but don't count the link")
    forget_a_moved_directorys_parent(edit volume)
    commit(edit volume, "Move a directory, but leave its parent as it was")

    note = filesystem.mount().read("/notes/todo", 0, 9999)
    Console.print("On the disk, the note still says: {note.utf8_lossy()}")
  }
}
