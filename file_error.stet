// Why the file system wouldn't do an operation.

pub module

pub table FileError | description: Str {
  no_blocks         | "the volume has no free blocks"
  no_inodes         | "the volume has no free inodes"
  too_large         | "a file can't be that large"
}

pub FileError is Shown {
  fn text(self) -> Text { @description }
}
