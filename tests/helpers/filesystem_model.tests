// The plain version of the file system: a map of paths.

import ../../filesystem { FileSystem }
import ./workload { Operation, all_paths }

// A file is its size and the writes that made it, the latest last.
pub data File { size: Int = 0, writes: List<(Int, List<u8>)> = [] }

// A path leads to a position in `files`, or to none if it's a directory.
pub data Model { paths: Map<Text, Int?> = Map.of_pairs([("", none)]), files: List<File> = [] }

fn Model.file_at(self, path: Str) -> Int? { try @paths.get(path) }

fn Model.is_directory(self, path: Str) -> Bool { @paths.has(path) and @file_at(path) is none }

fn Model.is_vacant(self, path: Str) -> Bool {
  not @paths.has(path) and @is_directory(path.cut_last('/').0)
}

// Returns whether the operation is allowed.
pub fn Model.apply(edit self, operation: Operation) -> Bool {
  match operation {
    :create_file(path) => {
      if not @is_vacant(path) { return false }
      @paths[path] = @files.size
      @files.push(File {})
    }
    :make_directory(path) => {
      if not @is_vacant(path) { return false }
      @paths[path] = none
    }
    :remove(path) => {
      if not @paths.has(path) or @paths.any((other, _) => other.starts_with("{path}/")) {
        return false
      }

      @paths.swap_remove(path)
    }
    :link(path, new_path) => {
      if not @is_vacant(new_path) { return false }
      @paths[new_path] = @file_at(path) else return false
    }
    :rename(path, new_path) => {
      replaces = @file_at(path) is not none and @file_at(new_path) is not none
      if not @paths.has(path) or new_path.starts_with("{path}/") { return false }
      if path != new_path and not replaces and not @is_vacant(new_path) { return false }
      for old_path in @paths.keys() {
        if "{old_path}/".starts_with("{path}/") {
          @paths[new_path + old_path[path.size..]] =
            @paths.swap_remove(old_path) else panic("it's a key")
        }
      }
    }
    :exchange(path, other_path) => {
      @files.swap(@file_at(path) else return false, @file_at(other_path) else return false)
    }
    :write(path, offset, bytes) => {
      edit file = @files[@file_at(path) else return false]
      file.writes.push((offset, bytes))
      file.size = max(file.size, offset + bytes.size)
    }
    :resize(path, size) => {
      edit file = @files[@file_at(path) else return false]
      for edit write in file.writes { write.1.truncate(max(size - write.0, 0)) }
      file.size = size
    }
  }

  true
}

fn File.read(self, offset: Int, count: Int) -> List<u8> {
  var bytes = List.filled((@size - offset).clamp(0, count), u8(0))
  for (start, written) in @writes {
    (from, to) = (max(start, offset), min(start + written.size, offset + bytes.size))
    if from < to {
      bytes[from - offset..to - offset].copy_from(written[from - start..to - start])
    }
  }

  bytes
}

pub fn expect_same(volume: FileSystem, model: Model) {
  paths = all_paths(volume)
  expect (paths.files + paths.directories).sorted() == model.paths.keys().sorted()
  for path in paths.files {
    position = model.file_at(path) else panic("the model has a directory at {path}")
    file = model.files[position]
    expect volume.stat(path).1.size == file.size
    for (offset, _) in file.writes {
      expect volume.read(path, offset, 3000) == file.read(offset, 3000)
    }
  }
}
