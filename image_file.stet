// A plain disk that's kept in a file. This is the only module that needs a grant: `may use files`.

pub module

import io

import ./device { Block, BlockNumber, block_size, zero_block }
import ./plain_disk { PlainDisk }

pub type ImageFile { file: io.File, size: u32 }

// The file has to be open for writing. The disk is the whole blocks that it has now, as far as
// block numbers reach, and it never grows.
pub fn ImageFile.new(take file: io.File) -> ImageFile fails io.Error uses files.read {
  size = u32.of(file.size() / block_size) else u32.max_value()
  ImageFile { file, size }
}

pub ImageFile is PlainDisk {
  fn block_count(self) -> u32 { @size }

  fn read(self, number: BlockNumber) -> PlainDisk.read uses files.read {
    if number >= @size { return :failed }
    var contents = zero_block
    count = @file.read_at(Int(number) * block_size, edit contents) catch _ { return :failed }
    if count == block_size { :ok(contents) } else { :failed }
  }

  fn write(self, number: BlockNumber, contents: Block) -> PlainDisk.write uses files {
    if number >= @size { return :failed }
    @file.write_at(Int(number) * block_size, contents) catch _ { return :failed }
    :done
  }

  fn flush(self) -> PlainDisk.flush uses files {
    @file.sync() catch _ { return :failed }
    :done
  }
}
