// How a file is cut into blocks, which are counted from 1.
import io

const block_size = 512

// A short block marks the end of the file, even if that block has to be empty.
pub fn count(file_size: Size) -> Int {
  claim (result - 1) * 512 <= file_size < result * 512

  file_size / block_size + 1
}

// Returns the contents of the blocks from `first` to `last`. Fails if the file has been cut short.
pub fn read(file: io.File, file_size: Size, first: Int, last: Int) -> List<List<u8>> {
  require 1 <= first <= last <= count(file_size)
  claim never uses files except [io.File.read_at]
  claim if succeeds { result.size == last - first + 1 }
  claim if succeeds {
    every i, block in result { block.size == min(file_size - (first + i - 1) * 512, 512) }
  }

  claim every contents: List<u8> {
    if succeeds and io.holds(file.name, contents) and contents.size == file_size {
      every i, block in result { block == block_of(contents, first + i) }
    }
  }

  start = (first - 1) * block_size
  var bytes = List.filled(min(last * block_size, file_size) - start, u8(0))
  if file.read_at(start, edit bytes) < bytes.size { fail file.error(:changed) }
  List.filled_by(
    last - first + 1,
    i => copy bytes[i * block_size..min((i + 1) * block_size, bytes.size)],
  )
}

pub spec fn block_of(contents: [u8], block: Int) -> [u8] {
  contents[((block - 1) * 512).clamp(0, contents.size)..(block * 512).clamp(0, contents.size)]
}
