// These tests run the real main on a simulated network, disk and clock.
import file_details
import io
import system
import tasks
import server/scenarios {
  checkpoint, main_host, power_loss, remove_file, send_sigterm, set_disk_fault, start, write_file,
}
import ./kit/client {
  Client, begin, begin_window, begin_with, block, blocks, eventually, new_client, one_timeout,
}
import ./kit/site {
  contents, interrupt_each_step, pause, promote, remove, with_server, write_fresh,
}
import ./kit/wire { ack, error_code, option_ack, read_request, window_request }

with scenarios

test "a file arrives one block at a time" {
  with_server(() => {
    since = checkpoint()
    client = begin("a", each("k", "/k"))
    expect client.answer == block("v1", 1)
    client.expect_rest("v1", 1)
    expect client.receive(20s).is_empty()
    expect since.was_logged("k of v1: sent")
  })
}

test "a file that fills its last block ends with an empty one" {
  with_server(() => {
    write_file("boot/v1/board/empty", "")
    expect begin("a", "board/empty").answer == [0, 3, 0, 1]

    write_file("boot/v1/full", contents("v1", "k")[..512])
    client = begin("a", "full")
    expect client.answer == block("v1", 1) and client.acknowledge(1) == [0, 3, 0, 2]
  })
}

test "a file arrives a window at a time" {
  with_server(() => {
    client = begin_window("a", "v1")
    expect client.burst_after(4) == blocks("v1", 5, 8)
    expect client.burst_after(8) == blocks("v1", 9, 10)
    expect client.burst_after(10, limit: 20s).is_empty()
  })
}

test "the window is at most 64 blocks, and other options are declined" {
  with_server(() => {
    clients = [
      window_request("k", 1),
      window_request("k", 65_535),
      concat([window_request("k", 8), "blksize\01428\0"]),
      concat([read_request("k"), "tsize\00\0"]),
      window_request("k", 0),
    ].map(request => begin_with("a", request))

    expect clients.map(client => client.answer)
      == [option_ack(1), option_ack(64), option_ack(8), block("v1", 1), block("v1", 1)]
  })
}

test "lost options are sent again" {
  with_server(() => {
    client = begin_with("a", window_request("k", 4))
    expect client.burst(one_timeout) == [option_ack(4)]
    expect client.burst_after(0) == blocks("v1", 1, 4)
  })
}

test "after a loss, sending resumes just past the last acknowledged block" {
  with_server(() => {
    client = begin_window("a", "v1")
    expect client.burst_after(2) == blocks("v1", 3, 6)
    expect client.burst(one_timeout) == blocks("v1", 3, 6)
  })
}

test "duplicate, stale and premature acknowledgments get no answer, and skip nothing" {
  with_server(() => {
    client = begin_window("a", "v1")
    expect client.burst_after(4) == blocks("v1", 5, 8)
    for number in [4, 4, 4, 2, 0, 9, 10] { expect client.acknowledge(number).is_empty() }
    expect client.burst(one_timeout) == blocks("v1", 5, 8)
  })
}

test "duplicate acknowledgments don't keep a transfer alive" {
  with_server(() => {
    since = checkpoint()
    client = begin_window("a", "v1")
    while checkpoint().at - since.at < 11_000 { _ = client.acknowledge(0) }
    expect since.was_logged("went silent")
  })
}

test "a silent device gets ten attempts and is dropped, while another is served" {
  with_server(() => {
    since = checkpoint()
    silent = begin("a", "k")
    expect silent.answer == block("v1", 1)
    other = begin("a", "k")
    expect other.answer == block("v1", 1)
    other.expect_rest("v1", 1)

    for _ in 1..10 { expect silent.receive(one_timeout) == block("v1", 1) }
    expect silent.receive(20s).is_empty()
    expect since.was_logged("went silent")
  })
}

test "a stranger can neither advance a transfer nor end it" {
  with_server(() => {
    client = begin("a", "k")
    var stranger = new_client("a")
    stranger.transfer = client.transfer
    expect error_code(stranger.acknowledge(1)) == 5
    stranger.send([0, 5, 0, 0, 0])
    expect stranger.receive().is_empty()
    expect client.receive(one_timeout) == block("v1", 1)
    client.expect_rest("v1", 1)
  })
}

test "an error from the device ends its transfer" {
  with_server(() => {
    client = begin("a", "k")
    client.send([0, 5, 0, 3, 0])
    expect client.receive(20s).is_empty()
  })
}

test "a transfer stays on its release through a promotion, resent blocks included" {
  with_server(() => {
    earlier = begin_window("a", "v1")
    promote("v2")
    expect earlier.burst(one_timeout) == blocks("v1", 1, 4)
    expect earlier.burst_after(2) == blocks("v1", 3, 6)
    _later = begin_window("a", "v2")
    expect earlier.burst_after(6) == blocks("v1", 7, 10)
  })
}

test "a transfer is pinned before its options are acknowledged" {
  with_server(() => {
    client = begin_with("a", window_request("k", 4))
    promote("v2")
    expect client.burst_after(0) == blocks("v1", 1, 4)
  })
}

test "a repeated request doesn't start a second transfer, of another release" {
  with_server(() => {
    var client = begin("a", "k")
    promote("v2")
    expect client.ask(read_request("k")).is_empty()
    expect client.burst(one_timeout) == [block("v1", 1)]
    client.expect_rest("v1", 1)
  })
}

test "a device that starts over is served at once" {
  with_server(() => {
    var client = begin("a", "k")
    abandoned = client.transfer
    expect client.acknowledge(1) == block("v1", 2)
    expect client.ask(read_request("k")) == block("v1", 1) and client.transfer != abandoned
  })
}

test "a device that starts over after a promotion isn't sent both releases at once" {
  with_server(() => {
    var client = begin("a", "k")
    expect client.acknowledge(1) == block("v1", 2)
    promote("v2")
    expect client.ask(read_request("k")).is_empty()
    for _ in 0..10 { expect client.receive(one_timeout) == block("v2", 1) }
    expect client.receive(20s).is_empty()
  })
}

test "a device that starts over doesn't wait behind another that did so first" {
  with_server(() => {
    var clients = List<Client>()
    for i in 0..2 {
      clients.push(begin("a", "k"))
      expect clients[i].acknowledge(1) == block("v1", 2)
      pause(200ms)
    }

    // The first one's old transfer is the first to end, whichever of them has waited longer.
    promote("v2")
    if each(true, false) { clients.reverse() }
    tasks.each(edit clients, (i, client) => {
      pause(50ms * i)
      expect client.ask(read_request("k"), limit: 1500ms) == block("v2", 1)
      for _ in 1..10 { expect client.receive(1100ms) == block("v2", 1) }
      expect client.receive(20s).is_empty()
    })
  })
}

test "a request that the network repeats after a promotion leaves the running transfer alone" {
  with_server(() => {
    var client = begin("a", "k")
    expect client.acknowledge(1) == block("v1", 2)
    promote("v2")
    expect client.ask(read_request("k")).is_empty()
    for number in 2..10 { expect client.acknowledge(number) == block("v1", number + 1) }
  })
}

test "a device whose last acknowledgment is lost doesn't get that file in place of its next" {
  with_server(() => {
    var client = new_client("a")
    write_file("boot/v1/menu", "x")
    expect client.ask(read_request("menu")) == [0, 3, 0, 1, 'x']
    expect client.ask(read_request("k")).is_empty()
    for _ in 0..10 { expect client.receive(one_timeout) == block("v1", 1) }
    expect client.receive(20s).is_empty()
  })
}

test "a device that has finished one file is sent its next at once" {
  with_server(() => {
    write_file("boot/v1/menu", "x")
    var client = begin("a", "menu")
    expect client.acknowledge(1).is_empty()
    expect client.ask(read_request("k")) == block("v1", 1)
  })
}

test "a device that was dropped can ask again" {
  with_server(() => {
    var client = begin("a", "k")
    for _ in 1..10 { expect client.receive(one_timeout) == block("v1", 1) }
    expect client.receive(2s).is_empty()
    expect client.ask(read_request("k")) == block("v1", 1)
  })
}

test "a transfer outlasts the removal of its release, and the reuse of that name" {
  with_server(() => {
    client = begin("a", "k")
    promote("v2")
    remove("v1")
    write_file("boot/v1/k", contents("v3", "k"))
    promote("v1")
    client.expect_rest("v1", 1)
    expect begin("a", "k").answer == block("v3", 1)
  })
}

test "a transfer outlasts the staging of a release by hard links" {
  with_server(() => {
    client = begin("a", "k")
    main_host().run_function(() => file_details.make_hard_link("boot/v1/k", "boot/v2/same"))
    expect client.acknowledge(1) == block("v1", 2)
    remove("v1")
    client.expect_rest("v1", 2)
  })
}

test "a transfer outlasts a change to its file's mode" {
  with_server(() => {
    client = begin_window("a", "v1")
    expect client.burst_after(2) == blocks("v1", 3, 6)
    main_host().run_function(() => file_details.chmod("boot/v1/k", 0o444))
    expect client.burst_after(6) == blocks("v1", 7, 10)
  })
}

test "a file that is overwritten in place ends its transfer, even if its time is put back" {
  with_server(() => {
    client = begin("a", "k")
    puts_time_back = each(false, true)
    main_host().run_function(() => {
      file = io.open_to_write("boot/v1/k")
      modified = file.stat().modified
      file.write_at(0, contents("v2", "k"))
      if puts_time_back { file_details.set_metadata(file, modified: modified) }
    })

    expect error_code(client.acknowledge(1)) == 0
    expect client.receive(20s).is_empty()
  })
}

// Writes over v1's `k` from this block on, with v2's, and puts its time back.
fn overwrite_from(first: Int) {
  main_host().run_function(() => {
    file = io.open_to_write("boot/v1/k")
    modified = file.stat().modified
    file.write_at((first - 1) * 512, contents("v2", "k")[(first - 1) * 512..])
    file_details.set_metadata(file, modified: modified)
  })
}

test "an overwritten block is never sent, even if its release is then removed" {
  with_server(() => {
    client = begin("a", "k")
    first = each(1, 2, 5, 10)
    overwrite_from(first)
    if each(false, true) {
      promote("v2")
      remove("v1")
    }

    for number in 2..first { expect client.acknowledge(number - 1) == block("v1", number) }
    expect error_code(client.acknowledge(max(first - 1, 1))) == 0
    expect client.receive(20s).is_empty()
  })
}

test "a block that is overwritten after it was sent isn't sent again" {
  with_server(() => {
    client = begin_window("a", "v1")
    overwrite_from(4)
    expect client.burst(one_timeout).map(error_code) == [0]
  })
}

test "a file that is overwritten while the options are agreed on ends its transfer" {
  with_server(() => {
    client = begin_with("a", window_request("k", 4))
    overwrite_from(1)
    expect client.burst_after(0).map(error_code) == [0]
  })
}

test "a file that grows, shrinks or is only touched ends its transfer" {
  with_server(() => {
    client = begin("a", "k")
    size = each(600, 5000, 6000)
    main_host().run_function(() => {
      file = io.open_to_write("boot/v1/k")
      modified = file.stat().modified
      file.resize(size)
      if size == 5000 {
        file_details.set_metadata(file, modified: system.FileTime.from_seconds(1))
      } else {
        file_details.set_metadata(file, modified: modified)
      }
    })

    expect error_code(client.acknowledge(1)) == 0
  })
}

type Offset = Int where 0 <= it <= 5000

test "a file isn't served until its writer has finished, wherever and however long it pauses" (
  written: Offset,
  truncates: Bool,
  offers_window: Bool,
) {
  with_server(() => {
    _ = tasks.all(
      () => main_host().run_function(() => {
        file = io.open_to_write("boot/v1/k")
        if truncates { file.resize(0) }
        file.write_at(0, contents("v2", "k")[..written])
        pause(1m)
        file.write_at(written, contents("v2", "k")[written..])
      }),
      () => {
        pause(30s)
        request = if offers_window { window_request("k", 4) } else { read_request("k") }
        expect error_code(begin_with("a", request).answer) == 0
      },
    )

    client = begin("a", "k")
    expect client.answer == block("v2", 1)
    client.expect_rest("v2", 1)
  })
}

// Before each of a request's file operations in turn, a writer opens a file of this age, writes
// over half of it and keeps it open. The server stays paused until `meanwhile` returns.
fn expect_no_mix(age: Duration, meanwhile: fn(io.File)) {
  with_server(() => {
    write_file("boot/v1/k", ['A'; 400])
    pause(age)
    client = new_client("a")
    (reply, writer) = interrupt_each_step(
      () => {
        client.send_request(read_request("k"))
        client.receive(75ms)
      },
      () => main_host().run_function(() => {
        file = io.open_to_write("boot/v1/k")
        file.write_at(0, ['B'; 200])
        meanwhile(file)
        file
      }),
    )

    is_whole = reply == concat([[0, 3, 0, 1], ['A'; 400]])
    expect is_whole or (writer is not none and error_code(reply) == 0)
  })
}

test "a file isn't served half written, wherever its writer comes among a request's steps" {
  // A write that comes soon enough after the last one doesn't move the file's time.
  age = each(0s, 200us, 5ms, 19ms, 20ms, 1s)
  stall = each(0s, 25ms)
  expect_no_mix(age, _ => pause(stall))
}

test "a file isn't served half written from a disk that rounds its new time down" {
  expect_no_mix(2s, file => {
    file_details.set_metadata(file, modified: system.FileTime.of(Clock.now() - 500ms))
  })
}

test "a request only waits for a file whose time is about now" {
  with_server(() => {
    age = each(0s, 1s, -1s, -24h * 36_500)
    main_host().run_function(() => {
      modified = system.FileTime.of(Clock.now() - age)
      file_details.set_metadata(io.open_to_write("boot/v1/k"), modified: modified)
    })

    var client = new_client("a")
    early = client.ask(read_request("k"), limit: 19ms)
    if age == 0s {
      expect early.is_empty() and client.receive(19ms) == block("v1", 1)
    } else {
      expect early == block("v1", 1)
    }
  })
}

test "a user who can't tell about writers can still serve a file, and promote a release" {
  with_server(() => {
    write_fresh("v1", "k")  // A new file is tested for a writer twice.
    main_host().run_function(() => {
      file_details.chown("boot/v1/k", 7, none)
      file_details.chown("boot/v2/k", 7, none)
    })

    main_host().edit_disk(disk => disk.user = 1000)
    expect main_host().run_function(() => io.is_open_for_writing("boot/v1/k")) is none

    client = begin("a", "k")
    expect client.answer == block("v1", 1)
    client.expect_rest("v1", 1)
    promote("v2")
    expect begin("a", "k").answer == block("v2", 1)
  })
}

test "a device that asks after an overwrite gets the file as it is, beside an older transfer" {
  with_server(() => {
    earlier = begin("a", "k")
    overwrite_from(1)
    later = begin("a", "k")
    expect later.answer == block("v2", 1)
    expect error_code(earlier.acknowledge(1)) == 0
    later.expect_rest("v2", 1)
  })
}

test "a change that moves none of the file's times is caught, and the device can then ask again" {
  with_server(() => {
    _silent = begin("a", "k")
    client = begin("a", "k")
    main_host().edit_disk(disk => disk.files["boot/v1/k"] = contents("v2", "k").bytes)
    expect error_code(client.acknowledge(1)) == 0
    other = begin("a", "k")
    expect other.answer == block("v2", 1)
    other.expect_rest("v2", 1)
  })
}

test "devices that ask during a promotion and a removal each get one whole release" {
  with_server(() => simulate(only: [], () => {
    _ = tasks.map_index(3, i => {
      if i == 0 {
        write_file("boot/current", "v2\n")
        remove("v1")
      } else {
        // The simulation resumes the server late at each of its waits, and those delays add up.
        client = begin("a", "k", eventually)
        release = if client.answer == block("v1", 1) { "v1" } else { "v2" }
        expect client.answer == block(release, 1)
        client.expect_rest(release, 1, eventually)
      }
    })
  }))
}

test "a request that is caught between the pointer and its file goes on to the new release" {
  with_server(() => {
    var client = new_client("a")
    set_disk_fault(:stalled("boot/v1/k"))
    expect client.ask(read_request("k")).is_empty()
    main_host().edit_disk(disk => {
      disk.write_file("boot/current", "v2\n")
      if each(false, true) { _ = disk.files.swap_remove("boot/v1/k") }
    })

    set_disk_fault(:ok)
    expect client.receive(500ms) == block("v2", 1)
  })
}

test "a failing disk is reported as such, and never as a missing file or as wrong data" {
  with_server(() => {
    var client = new_client("a")
    reply = simulate(only: [:error], () => client.ask(read_request("k")))
    if reply.is_empty() {
      // The server had no socket to answer from, so the device asks again.
      expect client.ask(read_request("k")) == block("v1", 1)
    } else {
      expect reply == block("v1", 1) or error_code(reply) == 0
    }
  })
}

test "a promotion outlasts a power cut" {
  with_server(() => {
    promote("v2")
    power_loss()
    start([])
    expect begin("a", "k").answer == block("v2", 1)
  })
}

test "a device can't read outside the current release" {
  with_server(() => {
    var client = new_client("a")
    write_file("secret", "x")
    main_host().run_function(() => file_details.make_symlink("../v2/k", "boot/v1/link"))
    for name in ["../v2/k", "../current", "/../../secret", "./k", "//k", "link"] {
      expect error_code(client.ask(read_request(name))) == 2
    }

    for name in ["v2/k", "current", "secret", "k/x"] {
      expect error_code(client.ask(read_request(name))) == 1
    }
  })
}

test "nothing is served while the pointer names no release" {
  with_server(() => {
    var client = new_client("a")
    refusal = concat([[0, 5, 0, 0], "no release is available\0"])
    for pointer in ["", "\n", ".\n", "..\n", "v1/../v2\n", "v3\n"] {
      write_file("boot/current", pointer)
      expect client.ask(read_request("k")) == refusal
    }

    remove_file("boot/current")
    expect client.ask(read_request("k")) == refusal
  })
}

test "a request that can't be served is refused with the protocol's code" {
  with_server(() => {
    var client = new_client("a")
    expect error_code(client.ask(read_request("missing"))) == 1
    expect error_code(client.ask(concat([[0, 2], "k\0octet\0"]))) == 2
    expect error_code(client.ask(concat([[0, 1], "k\0netascii\0"]))) == 4
    expect error_code(client.ask(concat([[0, 1], "k"]))) == 4
  })
}

test "a packet that isn't a request gets no reply" {
  with_server(() => {
    var client = new_client("a")
    expect client.ask([0, 5, 0, 0, 0]).is_empty()
    expect client.ask([0, 4, 0, 1]).is_empty()
    expect client.ask([0]).is_empty()
  })
}

test "the server stops cleanly, without waiting for a transfer" {
  with_server(() => {
    _client = begin("a", "k")
    since = checkpoint()
    send_sigterm()
    expect since.exit_codes() == [0] and checkpoint().at - since.at < 500
  })
}
