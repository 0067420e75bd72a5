// The file that one transfer sends. It's opened once and never looked up by name again, which is
// what pins the transfer: promoting, renaming or removing a release doesn't affect an open file.
import file_details
import io
import system { FileTime }
import unix { Metadata }
import ./blocks
import ./checksums { Checksums, Share }

// No other file can take these numbers while the file is open.
pub data FileId { device: Int, inode: Int }

pub type Image {
  pub readonly release: Text,
  pub readonly file: io.File,
  pub readonly file_id: FileId,
  pub readonly checksums: Frozen<List<u64>>,
  share: Share,
  pub readonly size: Size,
  modified: FileTime,
}

// `metadata` is the state that the file has to stay in.
pub fn Image.new(release: Str, take file: io.File, metadata: Metadata) -> Image {
  claim if succeeds {
    result.release == release and identical(result.file, old file)
  }

  (share, list) = checksums.of_file(file, metadata)
  Image {
    release,
    file,
    file_id: FileId { device: metadata.device, inode: metadata.inode },
    checksums: list,
    share,
    size: metadata.size,
    modified: metadata.modified,
  }
}

pub fn Image.last_block(self) -> Int {
  claim (result - 1) * 512 <= @size < result * 512

  blocks.count(@size)
}

// Returns the contents of the blocks from `first` to `last`. Fails if someone has written to them
// in place, since a device can retry a failed transfer but can't tell a mixed one.
pub fn Image.read_blocks(self, first: Int, last: Int) -> List<List<u8>> {
  require 1 <= first <= last <= @last_block()
  claim never uses files except [io.File.read_at, file_details.metadata_of]
  claim if succeeds { result.size == last - first + 1 }
  claim if succeeds {
    every i, block in result { @has_block(first + i, block) }
  }

  burst = blocks.read(@file, @size, first, last)

  // The checksums can't tell of a file that was still being written when they were taken.
  seen = file_details.metadata_of(@file)
  if seen.size != @size or seen.modified != @modified { fail @file.error(:changed) }

  for i, contents in burst {
    if checksums.of_block(contents) != @checksums[first + i - 1] {
      Checksums.discard(@share)
      fail @file.error(:changed)
    }
  }

  burst
}

// The bytes are this block of the file, if nobody writes to it. Whatever is written, they have the
// size and the checksum that the block had when the transfer began.
pub spec fn Image.has_block(self, block: Int, bytes: [u8]) -> Bool {
  @checksums.get(block - 1) == checksums.of_block(bytes)
    and bytes.size == min(@size - (block - 1) * 512, 512)
    and every contents: List<u8> {
      if io.holds(@file.name, contents) and contents.size == @size {
        bytes == blocks.block_of(contents, block)
      }
    }
}
