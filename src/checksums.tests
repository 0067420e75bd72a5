import file_details
import system { FakeDisk }

with Checksums = Lists.new(), Fs, Disk, FileInfo, FileControl = FakeDisk.new()

fn open(name: Str) -> (io.File, Share, Frozen<List<u64>>) {
  file = io.open("./{name}")
  (share, list) = of_file(file, file_details.metadata_of(file))
  (file, share, list)
}

// Writes a file of this many blocks, with the last one empty, and returns the list that it needs.
fn write_blocks(name: Str, count: Int) -> List<u64> {
  pieces = List.filled_by(count, i => if i + 1 < count { "{name} {i}".pad_end(512) } else { "" })
  Fs.write_file(name, pieces.join(""))
  pieces.map(piece => xxh.xxh64(piece))
}

test "each block has its checksum, however many reads that takes" {
  expected = write_blocks("a", each(1, 2, 128, 129, 300))
  expect open("a").2.value == expected
}

test "a crowd reads each file once, and nothing is kept when it has gone" {
  expected = [write_blocks("a", 300), write_blocks("b", 300)]
  simulate(only: [], () => {
    opened = tasks.map_index(6, i => open(["a", "b"][i % 2]))
    for i, (_, _, list) in opened { expect list.value == expected[i % 2] }
  })

  expect Checksums.publish.calls.size == 2 and Checksums.entries.is_empty()
}

test "when the reader of a file gives up, one that was waiting takes over" {
  expected = write_blocks("a", 300)
  started = Clock.monotonic()
  _ = tasks.all(
    () => {
      share = Checksums.new_share(file_details.metadata_of(io.open("a")))
      expect Checksums.take_turn(share) is :read_file
      _ = tasks.sleep(5s)
    },
    () => {
      _ = tasks.sleep(1s)
      expect open("a").2.value == expected
      expect Clock.monotonic() - started >= 5s
    },
  )
}

test "whichever reads fail, nobody is left waiting or gets a wrong list" {
  expected = write_blocks("a", 300)
  simulate(only: [:error, :slow], () => {
    _ = tasks.map_index(3, _ => {
      (_file, _share, list) = open("a") catch _ { return }
      expect list.value == expected
    })
  })

  expect Checksums.entries.is_empty()
}

test "a list is kept until the last of its users leaves, in whichever order they do" {
  _ = write_blocks("a", 2)
  var users = List.filled_by(3, _ => open("a"))
  _ = users.remove(each(0..3))
  _ = users.remove(each(0..2))
  _ = open("a")
  expect Checksums.publish.calls.size == 1
}
