// A file that's changed in place ends its transfers, and no changed block is sent.
import file_details
import io
import system
import server/scenarios { main_host }
import ../kit/client { begin, begin_window, begin_with, block, one_timeout }
import ../kit/site { contents, promote, remove, with_server }
import ../kit/wire { error_code, window_request }

with scenarios

test "a file that is overwritten in place ends its transfer, even if its time is put back" {
  with_server(() => {
    client = begin("a", "k")
    puts_time_back = each(false, true)
    main_host().run_function(() => {
      file = io.open_to_write("boot/v1/k")
      modified = file.stat().modified
      file.write_at(0, contents("v2", "k"))
      if puts_time_back { file_details.set_metadata(file, modified: modified) }
    })

    expect error_code(client.acknowledge(1)) == 0
    expect client.receive(20s).is_empty()
  })
}

// Writes over v1's `k` from this block on, with v2's, and puts its time back.
fn overwrite_from(first: Int) {
  main_host().run_function(() => {
    file = io.open_to_write("boot/v1/k")
    modified = file.stat().modified
    file.write_at((first - 1) * 512, contents("v2", "k")[(first - 1) * 512..])
    file_details.set_metadata(file, modified: modified)
  })
}

test "an overwritten block is never sent, even if its release is then removed" {
  with_server(() => {
    client = begin("a", "k")
    first = each(1, 2, 5, 10)
    overwrite_from(first)
    if each(false, true) {
      promote("v2")
      remove("v1")
    }

    for number in 2..first { expect client.acknowledge(number - 1) == block("v1", number) }
    expect error_code(client.acknowledge(max(first - 1, 1))) == 0
    expect client.receive(20s).is_empty()
  })
}

test "a block that is overwritten after it was sent isn't sent again" {
  with_server(() => {
    client = begin_window("a", "v1")
    overwrite_from(4)
    expect client.burst(one_timeout).map(error_code) == [0]
  })
}

test "a file that is overwritten while the options are agreed on ends its transfer" {
  with_server(() => {
    client = begin_with("a", window_request("k", 4))
    overwrite_from(1)
    expect client.burst_after(0).map(error_code) == [0]
  })
}

test "a file that grows, shrinks or is only touched ends its transfer" {
  with_server(() => {
    client = begin("a", "k")
    size = each(600, 5000, 6000)
    main_host().run_function(() => {
      file = io.open_to_write("boot/v1/k")
      modified = file.stat().modified
      file.resize(size)
      if size == 5000 {
        file_details.set_metadata(file, modified: system.FileTime.from_seconds(1))
      } else {
        file_details.set_metadata(file, modified: modified)
      }
    })

    expect error_code(client.acknowledge(1)) == 0
  })
}

test "a device that asks after an overwrite gets the file as it is, beside an older transfer" {
  with_server(() => {
    earlier = begin("a", "k")
    overwrite_from(1)
    later = begin("a", "k")
    expect later.answer == block("v2", 1)
    expect error_code(earlier.acknowledge(1)) == 0
    later.expect_rest("v2", 1)
  })
}

test "a change that moves none of the file's times is caught, and the device can then ask again" {
  with_server(() => {
    _silent = begin("a", "k")
    client = begin("a", "k")
    main_host().edit_disk(disk => disk.files["boot/v1/k"] = contents("v2", "k").bytes)
    expect error_code(client.acknowledge(1)) == 0
    other = begin("a", "k")
    expect other.answer == block("v2", 1)
    other.expect_rest("v2", 1)
  })
}
