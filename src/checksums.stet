// A checksum for each block of a file, taken before any of it is sent. A file's times can't show
// that it's unchanged: a writer can put one back, and removing a release moves the other.
// Transfers that overlap share one list, so that a crowd of devices costs one reading.
must only panic explicitly

import io
import system { FileTime }
import tasks
import unix { Metadata }
import xxh
import ./blocks

const blocks_per_read = 128

const list_changed = tasks.Notify.new()

pub shared port Checksums = Lists { new_share, take_turn, publish, discard, leave }

// One state of one file. Each transfer holds its file open, so no other file can take its inode.
data Version { device: Int, inode: Int, size: Int, modified: FileTime, changed: FileTime }

// A transfer's use of a list, which is given up however its task ends.
pub unique type Share { version: Version, id: u64 } cleanup Checksums.leave(version, id)

// Until there's a list, the first user is the one that reads the file.
type Entry { users: List<u64> = [], list: Frozen<List<u64>>? = none }

type Turn = ready(Frozen<List<u64>>) | read_file | wait

pub type Lists { entries: Map<Version, Entry> = Map(), next_id: u64 = 0 }

pub fn Lists.new() -> Lists { Lists {} }

pub fn of_block(contents: [u8]) -> u64 { xxh.xxh64(contents) }

// Returns the file's list, which other transfers can use for as long as the share is kept.
pub fn of_file(file: io.File, metadata: Metadata) -> (Share, Frozen<List<u64>>) {
  share = Checksums.new_share(metadata)
  var turn = Turn.wait
  _ = list_changed.wait_until(() => {
    turn = Checksums.take_turn(share)
    turn is not :wait
  })

  list = match turn {
    :ready(list) => list
    :read_file =>
      Frozen.of(read_list(file, Size.of(metadata.size) else fail file.error(:too_large)))
    :wait => fail file.error(:canceled)
  }

  if turn is :read_file { Checksums.publish(share, list) }
  (share, list)
}

fn read_list(file: io.File, size: Size) -> List<u64> {
  claim if succeeds { result.size == blocks.count(size) }
  claim every contents: List<u8> {
    if succeeds and io.holds(file.name, contents) and contents.size == size {
      every i, checksum in result { checksum == of_block(blocks.block_of(contents, i + 1)) }
    }
  }

  var list = List<u64>()
  while list.size < blocks.count(size) {
    if not tasks.yield_now() { fail file.error(:canceled) }
    last = min(list.size + blocks_per_read, blocks.count(size))
    for contents in blocks.read(file, size, list.size + 1, last) { list.push(of_block(contents)) }
  }

  list
}

pub fn Lists.new_share(edit self, metadata: Metadata) -> Share {
  Metadata { device, inode, size, modified, changed, .. } = metadata
  @next_id +%= 1
  Share { version: Version { device, inode, size, modified, changed }, id: @next_id }
}

pub fn Lists.take_turn(edit self, share: Share) -> Turn {
  edit entry = @entries.get_or_insert(share.version, Entry {})
  _ = entry.users.push_unique(share.id)
  if entry.list is some(list) { return :ready(list) }
  if entry.users.first() == share.id { :read_file } else { :wait }
}

pub fn Lists.publish(edit self, share: Share, list: Frozen<List<u64>>) {
  if edit @entries.get(share.version) is some(entry) { entry.list = list }
  list_changed.wake_all()
}

// A write through a mapping may move neither of the file's times. Once it's noticed, later
// transfers have to read the file again, or they would all fail in the same way.
pub fn Lists.discard(edit self, share: Share) {
  _ = @entries.swap_remove(share.version)
  list_changed.wake_all()
}

pub fn Lists.leave(edit self, version: Version, id: u64) {
  edit entry = @entries.get(version) else return
  entry.users.retain(user => user != id)
  if entry.list is none { list_changed.wake_all() }  // The reader may have failed.
  if entry.users.is_empty() { _ = @entries.swap_remove(version) }
}
