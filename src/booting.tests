// These tests run the real main with a boot gap, and each device on a simulated machine of its own.
import io
import net
import tasks
import server/scenarios { main_host, run_command, send_sigterm, start, write_file }
import ./kit/client { begin, begin_with, fetch, new_client }
import ./kit/site {
  contents, interrupt_each_step, let_files_age, pause, promote, remove, serve_command, status,
  with_server, write_fresh,
}
import ./kit/wire { ack, read_request }

with scenarios

const short_gap = "--boot-gap 3 --status-port 7000"
const long_gap = "--boot-gap 30 --status-port 7000"

test "a boot stays on its release through a promotion, until the device pauses for the gap" {
  with_server(short_gap, () => {
    expect fetch("a", "k") == "v1 k"
    promote("v2")
    pause(2s)
    expect fetch("a", "d") == "v1 d"
    pause(2s)
    expect fetch("a", "r") == "v1 r"
    expect fetch("b", "k") == "v2 k"
    expect status() == "10.0.0.2 v1\n10.0.0.3 v2\n"
    pause(4s)
    expect status() == ""
    expect fetch("a", "r") == "v2 r"
  })
}

test "without a gap, each file is from the current release" {
  with_server(() => {
    expect fetch("a", "k") == "v1 k"
    promote("v2")
    expect fetch("a", "d") == "v2 d"
  })
}

test "a slow transfer or a refusal keeps a boot going, but a forbidden name begins none" {
  with_server(short_gap, () => {
    write_fresh("v2", "new")
    _ = tasks.all(
      () => { expect begin("a", "k").finish(pace: 500ms) == "v1 k" },
      () => {
        pause(1s)
        expect fetch("b", "../new") == "error 2"
        promote("v2")
        expect fetch("b", "k") == "v2 k"
      },
    )

    pause(2s)
    expect fetch("a", "new") == "error 1"
    pause(2s)
    expect fetch("a", "r") == "v1 r"
  })
}

test "any refused read request keeps a boot going, but an upload doesn't" {
  with_server(short_gap, () => {
    (opcode, fields, refusal, next) = each(
      (1, "../v2/d\0octet\0", "error 2", "v1 r"),
      (1, "//k\0octet\0", "error 2", "v1 r"),
      (1, "k\0netascii\0", "error 4", "v1 r"),
      (1, "d", "error 4", "v1 r"),
      (2, "d\0octet\0", "error 2", "v2 r"),
    )
    expect fetch("a", "k") == "v1 k"
    promote("v2")
    pause(2s)
    expect begin_with("a", concat([[0, u8(opcode)], fields])).finish() == refusal
    pause(2s)
    expect fetch("a", "r") == next
  })
}

test "a device keeps its boot while it asks a server that has no socket to answer from" {
  with_server(short_gap, () => {
    expect fetch("a", "k") == "v1 k"
    promote("v2")
    since = scenarios.checkpoint()
    client = new_client("a")
    for _ in 0..3 {
      Udp.listen.answer_next(:failed(:too_many))
      client.send_request(read_request("d"))
      pause(2s)
    }

    expect since.log_lines().count(line => line.contains("no socket")) == 3
    expect fetch("a", "d") == "v1 d"
  })
}

test "asking for the first file again begins a new boot" {
  with_server(short_gap, () => {
    expect fetch("a", "k") == "v1 k" and fetch("a", "d") == "v1 d"
    promote("v2")
    expect fetch("a", "d") == "v1 d"
    expect fetch("a", "/k") == "v2 k" and fetch("a", "d") == "v2 d"
    promote("v1")
    expect fetch("a", "r") == "v2 r"
    expect fetch("a", "k") == "v1 k" and fetch("a", "r") == "v1 r"
    expect status() == "10.0.0.2 v1\n"
  })
}

test "a restart ends the boot even if it's refused" {
  with_server(short_gap, () => {
    write_fresh("v2", "new")
    promote("v2")
    expect fetch("a", "new") == "v2 new"
    promote("v1")
    expect fetch("a", "new") == "error 1" and fetch("a", "d") == "v1 d"
  })
}

test "a restart that gets error 0 ends the boot, and begins none" {
  with_server(short_gap, () => {
    expect fetch("a", "k") == "v1 k"
    promote("v2")
    _writer = main_host().run_function(() => io.open_to_write("boot/v2/k"))
    expect fetch("a", "k") == "error 0" and status() == ""
    expect fetch("a", "d") == "v2 d"
  })
}

// Plays a loader that falls back on a default.
fn load() -> List<Text> {
  board = fetch("a", "board")
  if board != "error 1" { return [board, fetch("a", "k")] }
  [board, fetch("a", "default"), fetch("a", "k")]
}

test "a rollback reaches a device whose first choice only the bad release has" {
  with_server(long_gap, () => {
    for (release, name) in [("v1", "default"), ("v2", "default"), ("v2", "board")] {
      write_fresh(release, name)
    }

    expect load() == ["error 1", "v1 default", "v1 k"]
    promote("v2")
    for _ in 0..2 { expect load() == ["v2 board", "v2 k"] }
    promote("v1")
    expect load() == ["error 1", "v1 default", "v1 k"] and status() == "10.0.0.2 v1\n"
  })
}

test "a request for a missing file begins a boot, and only that name restarts it" {
  with_server(long_gap, () => {
    write_fresh("v2", "env")
    expect fetch("a", "../k") == "error 2" and status() == ""
    expect fetch("a", "env") == "error 1" and status() == "10.0.0.2 v1\n"
    promote("v2")
    expect ["k", "d", "k"].map(name => fetch("a", name)) == ["v1 k", "v1 d", "v1 k"]
    expect ["env", "k", "d"].map(name => fetch("a", name)) == ["v2 env", "v2 k", "v2 d"]
    promote("v1")
    expect ["env", "k", "d"].map(name => fetch("a", name)) == ["error 1", "v1 k", "v1 d"]
  })
}

test "a request that is ignored as a repeat isn't a restart" {
  with_server(short_gap, () => {
    download = begin("a", "k")
    promote("v2")
    download.send_request(read_request("k"))
    pause(100ms)
    expect download.finish() == "v1 k" and fetch("a", "d") == "v1 d"
  })
}

test "a transfer from before a restart stays on its release, and keeps no boot going" {
  with_server(short_gap, () => {
    expect fetch("a", "k") == "v1 k"
    earlier = begin("a", "r")
    promote("v2")
    expect fetch("a", "k") == "v2 k"
    promote("v1")
    pause(2s)
    expect earlier.finish() == "v1 r"
    pause(2s)
    expect fetch("a", "d") == "v1 d"
  })
}

test "a restart doesn't stop a transfer that has been acknowledged, or has yet to be answered" {
  with_server(short_gap, () => {
    expect fetch("a", "k") == "v1 k"
    running = begin("a", "r")
    lost = running.acknowledge(1)
    expect not lost.is_empty()

    write_fresh("v1", "d")
    files = tasks.all(
      () => fetch("a", "d"),
      () => {
        pause(10ms)
        fetch("a", "k")
      },
    )

    expect files == ("v1 d", "v1 k") and running.receive(5s) == lost
  })
}

test "a boot whose release was removed gets error 0, even once a new folder has its name" {
  with_server(short_gap, () => {
    write_fresh("v2", "new")
    expect fetch("a", "k") == "v1 k"
    download = begin("a", "r")
    promote("v2")
    remove("v1")
    expect download.finish() == "v1 r" and fetch("a", "d") == "error 0"
    for name in ["k", "d", "r"] { write_file("boot/v1/{name}", contents("restaged", name)) }
    promote("v1")
    expect fetch("b", "d") == "restaged d"
    expect fetch("a", "d") == "error 0" and fetch("a", "new") == "error 0"
    expect fetch("a", "k") == "restaged k" and fetch("a", "d") == "restaged d"
  })
}

test "a boot isn't sent a file that is open for writing" {
  with_server(short_gap, () => {
    expect fetch("a", "k") == "v1 k"
    promote("v2")
    _writer = main_host().run_function(() => io.open_to_write("boot/v1/d"))
    expect fetch("a", "d") == "error 0"
  })
}

test "the first file is the first that was asked for, even if it's slower to open" {
  with_server(short_gap, () => {
    write_fresh("v1", "k")
    files = tasks.all(
      () => fetch("a", "k"),
      () => {
        pause(10ms)
        write_file("boot/current", "v2\n")
        fetch("a", "d")
      },
    )

    expect files == ("v1 k", "v1 d")
    expect fetch("a", "d") == "v1 d" and fetch("a", "k") == "v2 k"
  })
}

test "devices that ask for all their files at once, among promotions, each get one release" {
  with_server("--boot-gap 60", () => simulate(only: [], () => {
    _ = tasks.all(
      () => for release in ["v2", "v1", "v2"] {
        main_host().run_function(() => io.save("boot/current", release))
      },
      () => tasks.map(["a", "b"], device => {
        files = tasks.map(["k", "d", "r"], name => fetch(device, name))
        expect files == ["v1 k", "v1 d", "v1 r"] or files == ["v2 k", "v2 d", "v2 r"]
      }),
    )
  }))
}

test "stopping the server forgets every boot" {
  with_server("--boot-gap 3600", () => {
    expect fetch("a", "k") == "v1 k"
    promote("v2")
    start([])
    expect fetch("a", "d") == "v2 d"
  })
}

test "a gap is a whole number from 1 to 3,600" {
  with_server("--boot-gap 1", () => {
    for gap in ["0", "3601", "-1", "1.5", "3s", ""] {
      expect run_command("{serve_command} --boot-gap {gap}").exit_code == 2
    }
  })
}

test "a device that restarts goes to the end of the list" {
  with_server(short_gap, () => {
    for device in ["a", "b", "a"] { expect fetch(device, "k") == "v1 k" }
    expect fetch("b", "d") == "v1 d"
    expect status() == "10.0.0.3 v1\n10.0.0.2 v1\n"
  })
}

test "a silent device is listed until a gap after it's dropped" {
  with_server(short_gap, () => {
    _download = begin("a", "k")
    pause(8s)
    expect status() == "10.0.0.2 v1\n"
    pause(4800ms)
    expect status() == "10.0.0.2 v1\n"
    pause(400ms)
    expect status() == ""
  })
}

test "a release that isn't listed can be removed, wherever a promotion comes in a boot's start" {
  with_server(short_gap, () => {
    write_fresh("v2", "new")
    let_files_age()
    if each(false, true) { write_fresh("v1", "k") }
    (name, in_v1) = each(("k", "v1 k"), ("new", "error 1"))
    (first, _) = interrupt_each_step(
      () => tasks.all(
        () => fetch("a", name),
        () => {
          pause(10ms)
          if scenarios.read_file("boot/current") == "v2\n" and not status().contains("v1") {
            remove("v1")
          }
        },
      ).0,
      () => main_host().edit_disk(disk => disk.write_file("boot/current", "v2\n")),
    )

    files = [first, fetch("a", "d")]
    expect files == [in_v1, "v1 d"] or files == ["v2 {name}", "v2 d"]
  })
}

test "callers that send things, or do nothing, change no boot and hold nobody up" {
  with_server(short_gap, () => {
    expect fetch("a", "k") == "v1 k"
    promote("v2")
    callers =
      main_host().run_function(() => List.filled_by(20, _ => net.connect("127.0.0.1", 7000)))
    for caller in callers[..10] { _ = Net.write(caller, read_request("k")) }
    expect fetch("a", "d") == "v1 d" and status() == "10.0.0.2 v1\n"
  })
}

test "no list is made for a caller that has already hung up or sent something" {
  with_server(short_gap, () => {
    main_host().pause(1s)
    caller = net.connect("127.0.0.1", 7000)
    if each(true, false) { Net.shutdown(caller) } else { caller.add("x") }
    var answer = List<u8>()
    expect Net.read(caller, edit answer, 100) is not :ok(_)
    expect status() == ""
  })
}

test "a status port needs a gap, and has to be free" {
  with_server(short_gap, () => {
    second = "serve --root boot --host 0.0.0.0 --port 7001"
    expect run_command("{second} --status-port 7002").exit_code == 2
    outcome = run_command("{second} --boot-gap 3 --status-port 7000")
    expect outcome.exit_code == 1 and outcome.stdout == ""
  })
}

test "the server stops cleanly in the middle of a boot, and status then fails" {
  with_server(short_gap, () => {
    _download = begin("a", "k")
    since = scenarios.checkpoint()
    send_sigterm()
    expect since.exit_codes() == [0] and scenarios.checkpoint().at - since.at < 500
    outcome = run_command("status --port 7000")
    expect outcome.exit_code == 1 and outcome.stdout == "" and outcome.stderr != ""
  })
}
