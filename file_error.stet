// Why the file system wouldn't do an operation.

pub module

pub table FileError | description: Str {
  invalid_path      | "a path's names have 1 to 255 bytes, and aren't . or .."
  not_found         | "there's no such file or directory"
  exists            | "that name is taken"
  not_a_directory   | "that isn't a directory"
  is_a_directory    | "that's a directory"
  not_empty         | "the directory isn't empty"
  into_itself       | "a directory can't be moved into itself"
  too_many_links    | "a file can't have more than 65,535 names"
  too_large         | "a file can't be that large"
  buckets_full      | "the directory has no room for another name with this hash"
  no_blocks         | "the volume has no free blocks"
  no_inodes         | "the volume has no free inodes"
}

pub FileError is Shown {
  fn text(self) -> Text { @description }
}
