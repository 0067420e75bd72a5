// The file that one transfer sends. It's opened once and never looked up by name again, which is
// what pins the transfer: promoting, renaming or removing a release doesn't affect an open file.
import io

const block_size = 512

pub type Image { pub readonly release: Text, file: io.File, size: Size }

pub fn Image.new(release: Str, take file: io.File) -> Image {
  size = file.size()
  Image { release, file, size }
}

// A short block marks the end of the file, even if that block has to be empty.
pub fn Image.last_block(self) -> Int { @size / block_size + 1 }

// Returns the contents of the blocks from `first` to `last`.
pub fn Image.read_blocks(self, first: Int, last: Int) -> List<List<u8>> {
  require 1 <= first <= last <= @last_block()

  start = (first - 1) * block_size
  var bytes = List.filled(min(last * block_size, @size) - start, u8(0))
  if @file.read_at(start, edit bytes) < bytes.size { fail @file.error(:changed) }
  List.filled_by(
    last - first + 1,
    i => copy bytes[i * block_size..min((i + 1) * block_size, bytes.size)],
  )
}
