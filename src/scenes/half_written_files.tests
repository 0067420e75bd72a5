// A file isn't served while it has a writer.
import file_details
import io
import system
import tasks
import server/scenarios { main_host, write_file }
import ../kit/client { begin, begin_with, block, new_client }
import ../kit/site { contents, interrupt_each_step, pause, promote, with_server, write_fresh }
import ../kit/wire { error_code, read_request, request_with }

with scenarios

type Offset = Int where 0 <= it <= 5000

test "a file isn't served until its writer has finished, wherever and however long it pauses" (
  written: Offset,
  truncates: Bool,
  offers_window: Bool,
) {
  with_server(() => {
    _ = tasks.all(
      () => main_host().run_function(() => {
        file = io.open_to_write("boot/v1/k")
        if truncates { file.resize(0) }
        file.write_at(0, contents("v2", "k")[..written])
        pause(1m)
        file.write_at(written, contents("v2", "k")[written..])
      }),
      () => {
        pause(30s)
        expect error_code(begin_with("a", request_with(offers_window, "k")).answer) == 0
      },
    )

    client = begin("a", "k")
    expect client.answer == block("v2", 1)
    client.expect_rest("v2", 1)
  })
}

// Before each of a request's file operations in turn, a writer opens a file of this age, writes
// over half of it and keeps it open. The server stays paused until `meanwhile` returns.
fn expect_no_mix(age: Duration, meanwhile: fn(io.File)) {
  with_server(() => {
    write_file("boot/v1/k", ['A'; 400])
    pause(age)
    client = new_client("a")
    (reply, writer) = interrupt_each_step(
      () => {
        client.send_request(read_request("k"))
        client.receive(75ms)
      },
      () => main_host().run_function(() => {
        file = io.open_to_write("boot/v1/k")
        file.write_at(0, ['B'; 200])
        meanwhile(file)
        file
      }),
    )

    is_whole = reply == concat([[0, 3, 0, 1], ['A'; 400]])
    expect is_whole or (writer is not none and error_code(reply) == 0)
  })
}

test "a file isn't served half written, wherever its writer comes among a request's steps" {
  // A write that comes soon enough after the last one doesn't move the file's time.
  age = each(0s, 200us, 5ms, 19ms, 20ms, 1s)
  stall = each(0s, 25ms)
  expect_no_mix(age, _ => pause(stall))
}

test "a file isn't served half written from a disk that rounds its new time down" {
  expect_no_mix(2s, file => {
    file_details.set_metadata(file, modified: system.FileTime.of(Clock.now() - 500ms))
  })
}

test "a request only waits for a file whose time is about now" {
  with_server(() => {
    age = each(0s, 1s, -1s, -24h * 36_500)
    main_host().run_function(() => {
      modified = system.FileTime.of(Clock.now() - age)
      file_details.set_metadata(io.open_to_write("boot/v1/k"), modified: modified)
    })

    var client = new_client("a")
    early = client.ask(read_request("k"), limit: 19ms)
    if age == 0s {
      expect early.is_empty() and client.receive(19ms) == block("v1", 1)
    } else {
      expect early == block("v1", 1)
    }
  })
}

test "a user who can't tell about writers can still serve a file, and promote a release" {
  with_server(() => {
    write_fresh("v1", "k")  // A new file is tested for a writer twice.
    main_host().run_function(() => {
      file_details.chown("boot/v1/k", 7, none)
      file_details.chown("boot/v2/k", 7, none)
    })

    main_host().edit_disk(disk => disk.user = 1000)
    expect main_host().run_function(() => io.is_open_for_writing("boot/v1/k")) is none

    client = begin("a", "k")
    expect client.answer == block("v1", 1)
    client.expect_rest("v1", 1)
    promote("v2")
    expect begin("a", "k").answer == block("v2", 1)
  })
}
