// Random operations, and the volumes that they run on.

import random { Rng }

import ../../device { block_size }
import ../../draft { Draft }
import ../../file_error { FileError }
import ../../filesystem { FileSystem }

// A cramped volume fills up, so its blocks and inodes get reused. A wide one's tables each take
// several blocks.
pub table Shape | block_count: u32 | inode_count: u32 {
  cramped       | 72               | 18
  wide          | 9000             | 8200
}

// A wide volume takes longer to walk, so a test gives it fewer rounds.
pub fn Shape.rounds(self, most: Int) -> Int {
  if self == :wide { most / 4 } else { most }
}

pub type Operation =
  | create_file(Text)
  | make_directory(Text)
  | remove(Text)
  | link(Text, Text)
  | rename(Text, Text)
  | exchange(Text, Text)
  | write(Text, Size, List<u8>)
  | resize(Text, Size)

pub fn new_file(path: Str, contents: Str) -> List<Operation> {
  [:create_file(path), :write(path, 0, contents.bytes)]
}

// Every path on a volume, files apart from directories. The root is "".
pub data Paths { files: List<Text> = [], directories: List<Text> = [""] }

pub fn all_paths(volume: FileSystem) -> Paths {
  var paths = Paths {}, next = 0
  while next < paths.directories.size {
    directory = paths.directories[next]
    for entry in volume.list(directory) {
      edit list = if entry.kind == :file { paths.files } else { paths.directories }
      list.push("{directory}/{entry.name}")
    }

    next += 1
  }

  paths
}

// Long names fill a bucket after four entries.
pub fn random_name(edit rng: Rng) -> Text {
  "{Char(u8('a' + rng.below(8)))}".repeat(if rng.chance(0.6) { 240 } else { 1 })
}

// These lie around the places where a file's tree gets deeper.
fn random_offset(edit rng: Rng) -> Size {
  index = [0, 0, 0, 1, 8, 9, 10, 264, 265, 521, 65_801][rng.below(11)]
  index * block_size + [0, 1, 700][rng.below(3)]
}

pub fn random_operation(edit rng: Rng, paths: Paths) -> Operation {
  file = rng.choice(paths.files) else "/missing"
  other_file = rng.choice(paths.files) else "/missing"
  directory = rng.choice(paths.directories[1..]) else "/missing"
  parent = if rng.chance(0.4) { "" } else { rng.choice(paths.directories) else "" }
  new_path = "{parent}/{random_name(edit rng)}"
  match rng.below(16) {
    0..=2 => :create_file(new_path)
    3 | 4 => :make_directory(new_path)
    5 => :remove(file)
    6 => :remove(directory)
    7 => :link(file, new_path)
    8 => :rename(file, if rng.chance(0.3) { other_file } else { new_path })
    9 => :rename(directory, new_path)
    10 => :exchange(file, other_file)
    11 => :resize(file, random_offset(edit rng))
    else => {
      size = [1, 1024, 2500][rng.below(3)]
      :write(file, random_offset(edit rng), List.filled(size, u8(1 + rng.below(255))))
    }
  }
}

// Returns why the operation wasn't done, or none if it was.
pub fn perform(edit volume: FileSystem, operation: Operation) -> FileError? {
  {
    match operation {
      :create_file(path) => volume.create_file(path)
      :make_directory(path) => volume.make_directory(path)
      :remove(path) => volume.remove(path)
      :link(path, new_path) => volume.link(path, new_path)
      :rename(path, new_path) => volume.rename(path, new_path)
      :exchange(path, other_path) => volume.exchange(path, other_path)
      :write(path, offset, bytes) => volume.write(path, offset, bytes)
      :resize(path, size) => volume.resize(path, size)
    }
  } catch FileError(problem) {
    return problem
  }

  none
}

// A number in `0..end`. It's often beside the end, or where a table's word or block ends.
pub fn near_an_edge(edit rng: Rng, end: Int) -> u32 {
  step = [1, 1, 16, 64, 128, 8192, end][rng.below(7)]
  edge = rng.below(end / step + 1) * step
  u32((edge + rng.between(-2, 1)).floor_mod(end))
}

// Has the next blocks and inodes allocated elsewhere, or they'd all be at the start of their
// tables.
pub fn scatter(edit draft: Draft, edit rng: Rng) {
  draft.next_block = near_an_edge(edit rng, draft.layout.block_count)
  draft.next_inode = near_an_edge(edit rng, draft.layout.inode_count + 1)
}

pub fn perform_random(edit volume: FileSystem, edit rng: Rng, count: Int) {
  for _ in 0..count {
    if rng.chance(0.3) { scatter(edit volume.draft, edit rng) }
    _ = perform(edit volume, random_operation(edit rng, all_paths(volume)))
  }
}
