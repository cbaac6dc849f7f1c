// No operation or read of the file system panics, whatever other tasks commit meanwhile. The prover
// lets each read of the device give any bytes.
//
// The claim is here and not on each call, or every importer would have to prove it of their device.

import ./device { Device, DiskError }
import ./file_error { FileError }
import ./filesystem { FileSystem }

// The calls that the claim covers, with their arguments.
pub type Call =
  | create_file(Str)
  | make_directory(Str)
  | link(Str, Str)
  | remove(Str)
  | rename(Str, Str)
  | write(Str, Size, [u8])
  | resize(Str, Size)
  | exchange(Str, Str)
  | read(Str, Size, Size)
  | list(Str)
  | stat(Str)

pub fn make_any_call(edit volume: FileSystem, call: Call) fails FileError | DiskError
    uses Device.read {
  // A file's tree, and so the recursion, is at most four levels deep.
  claim never panics except ["deep recursion"]

  match call {
    :create_file(path) => volume.create_file(path)
    :make_directory(path) => volume.make_directory(path)
    :link(path, new_path) => volume.link(path, new_path)
    :remove(path) => volume.remove(path)
    :rename(path, new_path) => volume.rename(path, new_path)
    :write(path, offset, bytes) => volume.write(path, offset, bytes)
    :resize(path, size) => volume.resize(path, size)
    :exchange(path, other_path) => volume.exchange(path, other_path)
    :read(path, offset, count) => _ = volume.read(path, offset, count)
    :list(path) => _ = volume.list(path)
    :stat(path) => _ = volume.stat(path)
  }
}
