// The file that one transfer sends. It's opened once and never looked up by name again, which is
// what pins the transfer: promoting, renaming or removing a release doesn't affect an open file.
import file_details
import io
import unix { Metadata }

const block_size = 512

pub type Image { pub readonly release: Text, file: io.File, size: Size, last_seen: Metadata }

pub fn Image.new(release: Str, take file: io.File) -> Image {
  last_seen = file_details.metadata_of(file)
  Image { release, file, size: last_seen.size, last_seen }
}

// A short block marks the end of the file, even if that block has to be empty.
pub fn Image.last_block(self) -> Int { @size / block_size + 1 }

// Returns the contents of the blocks from `first` to `last`. Fails if someone has written to the
// file in place, since a device can retry a failed transfer but can't tell a mixed one.
pub fn Image.read_blocks(edit self, first: Int, last: Int) -> List<List<u8>> {
  require 1 <= first <= last <= @last_block()

  start = (first - 1) * block_size
  var bytes = List.filled(min(last * block_size, @size) - start, u8(0))
  is_short = @file.read_at(start, edit bytes) < bytes.size

  // This has to come after the read, or a write could slip in between the two.
  seen = file_details.metadata_of(@file)
  if is_short or may_be_rewritten(@last_seen, seen) { fail @file.error(:changed) }
  @last_seen = seen

  List.filled_by(
    last - first + 1,
    i => copy bytes[i * block_size..min((i + 1) * block_size, bytes.size)],
  )
}

// `cp -p` can keep a file's size and modification time, but not its time of last status change.
// That time also moves when a name for the file is added or removed, which is harmless.
fn may_be_rewritten(before: Metadata, after: Metadata) -> Bool {
  if after.size != before.size or after.modified != before.modified { return true }
  after.changed != before.changed and after.links == before.links
}
