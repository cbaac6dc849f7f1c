// Putting files on the volume of whatever device is provided, and reading them back.

import ../../filesystem { FileSystem }

pub const out_of_date = "the volume has changed since these operations began"

pub fn add_file(edit volume: FileSystem, path: Str, contents: [u8]) {
  volume.create_file(path)
  volume.write(path, 0, contents)
}

// Mounts the device, and commits one file.
pub fn mount_with(path: Str, contents: [u8], wipes: Bool = false) -> FileSystem {
  var volume = filesystem.mount(wipes)
  add_file(edit volume, path, contents)
  volume.commit()
  volume
}

// The same, on a new volume of 100 inodes.
pub fn volume_with(path: Str, contents: [u8], wipes: Bool = false) -> FileSystem {
  filesystem.format(100)
  mount_with(path, contents, wipes)
}

// What a new mount finds in the root, as "name=contents".
pub fn stored_files() -> List<Text> {
  volume = filesystem.mount()
  volume.list("/").map(entry => "{entry.name}={volume.read(entry.name, 0, 99).utf8_lossy()}")
}
