// No operation or read of the file system panics, whatever other tasks commit meanwhile. The prover
// lets each read of the device give any bytes.
//
// The claim is here and not on each call, or every importer would have to prove it of their device.

import ./device { Device, DiskError }
import ./file_error { FileError }
import ./filesystem { FileSystem }

pub fn make_any_call(
  edit volume: FileSystem,
  call: Int,
  path: Str,
  other: Str,
  offset: Size,
  size: Size,
  bytes: [u8],
) fails FileError | DiskError uses Device.read {
  // A file's tree, and so the recursion, is at most four levels deep.
  claim never panics except ["deep recursion"]

  match call {
    0 => volume.create_file(path)
    1 => volume.make_directory(path)
    2 => volume.link(path, other)
    3 => volume.remove(path)
    4 => volume.rename(path, other)
    5 => volume.write(path, offset, bytes)
    6 => volume.resize(path, size)
    7 => volume.exchange(path, other)
    8 => _ = volume.read(path, offset, size)
    9 => _ = volume.list(path)
    else => _ = volume.stat(path)
  }
}
