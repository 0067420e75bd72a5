// The file that one transfer sends. It's opened once and never looked up by name again, which is
// what pins the transfer: promoting, renaming or removing a release doesn't affect an open file.
import file_details
import io
import unix { Metadata }
import xxh { Xxh64 }

const block_size = 512

pub type Image {
  pub readonly release: Text,
  file: io.File,
  size: Size,
  last_seen: Metadata,
  given_size: Size = 0,             // how much of the file has been given out
  given_hash: Xxh64 = Xxh64.new(),  // the hash of that part
}

pub fn Image.new(release: Str, take file: io.File) -> Image {
  last_seen = file_details.metadata_of(file)
  Image { release, file, size: last_seen.size, last_seen }
}

// A short block marks the end of the file, even if that block has to be empty.
pub fn Image.last_block(self) -> Int {
  claim (result - 1) * 512 <= @size < result * 512

  @size / block_size + 1
}

// Returns the contents of the blocks from `first` to `last`, once all before them have been read.
// Fails if someone has written to the file in place, since a device can retry a failed transfer but
// can't tell a mixed one.
pub fn Image.read_blocks(edit self, first: Int, last: Int) -> List<List<u8>> {
  require 1 <= first <= last <= @last_block(), (first - 1) * block_size <= @given_size
  claim never uses files except [io.File.read_at, io.File.read_with, file_details.metadata_of]
  claim @file.name == old @file.name and @size == old @size
  claim if succeeds { result.size == last - first + 1 }
  claim every contents: List<u8> {
    if succeeds and io.holds(@file.name, contents) and contents.size == @size {
      every i, block in result {
        block == contents[(first + i - 1) * 512..min((first + i) * 512, contents.size)]
      }
    }
  }

  start = (first - 1) * block_size
  end = min(last * block_size, @size)
  var bytes = List.filled(end - start, u8(0))
  if @file.read_at(start, edit bytes) < bytes.size { fail @file.error(:changed) }
  if end > @given_size {
    @given_hash.add(bytes[@given_size - start..])
    @given_size = end
  }

  // This has to come after the read, or a write could slip in between the two.
  seen = file_details.metadata_of(@file)
  if @is_rewritten(seen) { fail @file.error(:changed) }
  @last_seen = seen

  List.filled_by(
    last - first + 1,
    i => copy bytes[i * block_size..min((i + 1) * block_size, bytes.size)],
  )
}

fn Image.is_rewritten(self, seen: Metadata) -> Bool {
  if seen.size != @size or seen.modified != @last_seen.modified { return true }

  // `cp -p` can keep both of those, but not the time of the last status change. That also moves for
  // harmless things, such as a new mode or link, so then the contents decide. A file with no name
  // can't be opened to write, which spares every transfer this work when its release is removed.
  if seen.changed == @last_seen.changed or seen.links == 0 { return false }
  var hash = Xxh64.new()
  @file.read_with(max_bytes: @given_size, chunk => hash.add(chunk))
  hash.digest() != @given_hash.digest()
}
