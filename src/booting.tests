// These tests run the real main with a boot gap, and each device on a simulated machine of its own.
import io
import net
import sim
import tasks
import server/scenarios {
  CommandResult, host, main_host, run_command, send_sigterm, start, write_file,
}
import ./main
import ./site { ask, ask_with, contents, fetch, pause, promote, read_request, remove, send_request }

with scenarios

const serve = "serve --root boot --host 0.0.0.0 --port 8090"

fn stage(folder: Str, release: Str) {
  for name in ["k", "d", "r"] { write_file("boot/{folder}/{name}", contents(release, name)) }
}

// Starts a server on which v1 is current and v2 is staged. Only v2 has `new`.
fn with_server(options: Str = "--boot-gap 3 --status-port 7000", scene: fn()) {
  arguments = "{serve} {options}"
  scenarios.run(
    main.main,
    settings: arguments.words().list(),
    files: [("boot/current", "v1\n"), ("boot/v2/new", contents("v2", "new"))],
    () => {
      for release in ["v1", "v2"] { stage(release, release) }
      expect host("a").address() == "10.0.0.2" and host("b").address() == "10.0.0.3"
      pause(100ms)
      scene()
    },
  )
}

fn status() -> Text {
  outcome = run_command("status --port 7000")
  expect outcome.exit_code == 0 and outcome.stderr == ""
  outcome.stdout
}

test "a boot stays on its release through a promotion, until the device pauses for the gap" {
  with_server(() => {
    expect fetch("a", "k") == "v1 k"
    promote("v2")
    pause(2s)
    expect fetch("a", "d") == "v1 d"
    pause(2s)
    expect fetch("a", "r") == "v1 r"
    expect fetch("b", "k") == "v2 k"
    expect status() == "10.0.0.2 v1\n10.0.0.3 v2\n"
    pause(4s)
    expect status() == ""
    expect fetch("a", "r") == "v2 r"
  })
}

test "without a gap, each file is from the current release" {
  with_server("", () => {
    expect fetch("a", "k") == "v1 k"
    promote("v2")
    expect fetch("a", "d") == "v2 d"
  })
}

test "a slow transfer or a refusal keeps a boot going, but a forbidden name begins none" {
  with_server(() => {
    _ = tasks.all(
      () => { expect ask("a", "k").finish(pace: 500ms) == "v1 k" },
      () => {
        pause(1s)
        expect fetch("b", "../new") == "error 2"
        promote("v2")
        expect fetch("b", "k") == "v2 k"
      },
    )

    pause(2s)
    expect fetch("a", "new") == "error 1"
    pause(2s)
    expect fetch("a", "r") == "v1 r"
  })
}

test "any refused read request keeps a boot going, but an upload doesn't" {
  with_server(() => {
    (opcode, fields, refusal, next) = each(
      (1, "../v2/d\0octet\0", "error 2", "v1 r"),
      (1, "//k\0octet\0", "error 2", "v1 r"),
      (1, "k\0netascii\0", "error 4", "v1 r"),
      (1, "d", "error 4", "v1 r"),
      (2, "d\0octet\0", "error 2", "v2 r"),
    )
    expect fetch("a", "k") == "v1 k"
    promote("v2")
    pause(2s)
    expect ask_with("a", concat([[0, u8(opcode)], fields])).finish() == refusal
    pause(2s)
    expect fetch("a", "r") == next
  })
}

test "a device keeps its boot while it asks a server that has no socket to answer from" {
  with_server(() => {
    expect fetch("a", "k") == "v1 k"
    promote("v2")
    since = scenarios.checkpoint()
    host("a").run_function(() => {
      socket = net.listen_udp("0.0.0.0", 0)
      for _ in 0..3 {
        Udp.listen.answer_next(:failed(:too_many))
        send_request(socket, read_request("d"))
        pause(2s)
      }
    })

    expect since.log_lines().count(line => line.contains("no socket")) == 3
    expect fetch("a", "d") == "v1 d"
  })
}

test "asking for the first file again begins a new boot" {
  with_server(() => {
    expect fetch("a", "k") == "v1 k" and fetch("a", "d") == "v1 d"
    promote("v2")
    expect fetch("a", "d") == "v1 d"
    expect fetch("a", "/k") == "v2 k" and fetch("a", "d") == "v2 d"
    promote("v1")
    expect fetch("a", "r") == "v2 r"
    expect fetch("a", "k") == "v1 k" and fetch("a", "r") == "v1 r"
    expect status() == "10.0.0.2 v1\n"
  })
}

test "a restart ends the boot even if it's refused" {
  with_server(() => {
    promote("v2")
    expect fetch("a", "new") == "v2 new"
    promote("v1")
    expect fetch("a", "new") == "error 1" and fetch("a", "d") == "v1 d"
  })
}

test "a restart that gets error 0 ends the boot, and begins none" {
  with_server(() => {
    expect fetch("a", "k") == "v1 k"
    promote("v2")
    _writer = main_host().run_function(() => io.open_to_write("boot/v2/k"))
    expect fetch("a", "k") == "error 0" and status() == ""
    expect fetch("a", "d") == "v2 d"
  })
}

// Plays a loader that falls back on a default.
fn load() -> List<Text> {
  board = fetch("a", "board")
  if board != "error 1" { return [board, fetch("a", "k")] }
  [board, fetch("a", "default"), fetch("a", "k")]
}

test "a rollback reaches a device whose first choice only the bad release has" {
  with_server("--boot-gap 30 --status-port 7000", () => {
    for (release, name) in [("v1", "default"), ("v2", "default"), ("v2", "board")] {
      write_file("boot/{release}/{name}", contents(release, name))
    }

    expect load() == ["error 1", "v1 default", "v1 k"]
    promote("v2")
    for _ in 0..2 { expect load() == ["v2 board", "v2 k"] }
    promote("v1")
    expect load() == ["error 1", "v1 default", "v1 k"] and status() == "10.0.0.2 v1\n"
  })
}

test "a request for a missing file begins a boot, and only that name restarts it" {
  with_server("--boot-gap 30 --status-port 7000", () => {
    write_file("boot/v2/env", contents("v2", "env"))
    expect fetch("a", "../k") == "error 2" and status() == ""
    expect fetch("a", "env") == "error 1" and status() == "10.0.0.2 v1\n"
    promote("v2")
    expect ["k", "d", "k"].map(name => fetch("a", name)) == ["v1 k", "v1 d", "v1 k"]
    expect ["env", "k", "d"].map(name => fetch("a", name)) == ["v2 env", "v2 k", "v2 d"]
    promote("v1")
    expect ["env", "k", "d"].map(name => fetch("a", name)) == ["error 1", "v1 k", "v1 d"]
  })
}

test "a request that is ignored as a repeat isn't a restart" {
  with_server(() => {
    download = ask("a", "k")
    promote("v2")
    host("a").run_function(() => send_request(download.socket, read_request("k")))
    pause(100ms)
    expect download.finish() == "v1 k" and fetch("a", "d") == "v1 d"
  })
}

test "a transfer from before a restart stays on its release, and keeps no boot going" {
  with_server(() => {
    expect fetch("a", "k") == "v1 k"
    earlier = ask("a", "r")
    promote("v2")
    expect fetch("a", "k") == "v2 k"
    promote("v1")
    pause(2s)
    expect earlier.finish() == "v1 r"
    pause(2s)
    expect fetch("a", "d") == "v1 d"
  })
}

test "a restart doesn't stop a transfer that has been acknowledged, or has yet to be answered" {
  with_server(() => {
    expect fetch("a", "k") == "v1 k"
    running = ask("a", "r")
    _ = Udp.reply(running.socket, running.server, [0, 4, 0, 1])
    lost = site.receive(running.socket)

    write_file("boot/v1/d", contents("v1", "d"))  // A request for a new file waits for 20 ms.
    files = tasks.all(
      () => fetch("a", "d"),
      () => {
        pause(10ms)
        fetch("a", "k")
      },
    )

    expect files == ("v1 d", "v1 k") and site.receive(running.socket) == lost
  })
}

test "a boot whose release was removed gets error 0, even once a new folder has its name" {
  with_server(() => {
    expect fetch("a", "k") == "v1 k"
    download = ask("a", "r")
    promote("v2")
    remove("v1")
    expect download.finish() == "v1 r" and fetch("a", "d") == "error 0"
    stage("v1", "restaged")
    promote("v1")
    expect fetch("b", "d") == "restaged d"
    expect fetch("a", "d") == "error 0" and fetch("a", "new") == "error 0"
    expect fetch("a", "k") == "restaged k" and fetch("a", "d") == "restaged d"
  })
}

test "a boot isn't sent a file that is open for writing" {
  with_server(() => {
    expect fetch("a", "k") == "v1 k"
    promote("v2")
    _writer = main_host().run_function(() => io.open_to_write("boot/v1/d"))
    expect fetch("a", "d") == "error 0"
  })
}

test "the first file is the first that was asked for, even if it's slower to open" {
  with_server(() => {
    write_file("boot/v1/k", contents("v1", "k"))  // A request for a new file waits for 20 ms.
    files = tasks.all(
      () => fetch("a", "k"),
      () => {
        pause(10ms)
        write_file("boot/current", "v2\n")
        fetch("a", "d")
      },
    )

    expect files == ("v1 k", "v1 d")
    expect fetch("a", "d") == "v1 d" and fetch("a", "k") == "v2 k"
  })
}

test "devices that ask for all their files at once, among promotions, each get one release" {
  with_server("--boot-gap 60", () => simulate(only: [], () => {
    _ = tasks.all(
      () => for release in ["v2", "v1", "v2"] {
        main_host().run_function(() => io.save("boot/current", release))
      },
      () => tasks.map(["a", "b"], device => {
        files = tasks.map(["k", "d", "r"], name => fetch(device, name))
        expect files == ["v1 k", "v1 d", "v1 r"] or files == ["v2 k", "v2 d", "v2 r"]
      }),
    )
  }))
}

test "stopping the server forgets every boot" {
  with_server("--boot-gap 3600", () => {
    expect fetch("a", "k") == "v1 k"
    promote("v2")
    start([])
    expect fetch("a", "d") == "v2 d"
  })
}

test "a gap is a whole number from 1 to 3,600" {
  with_server("--boot-gap 1", () => {
    for gap in ["0", "3601", "-1", "1.5", "3s", ""] {
      expect run_command("{serve} --boot-gap {gap}").exit_code == 2
    }
  })
}

test "a device that restarts goes to the end of the list" {
  with_server(() => {
    for device in ["a", "b", "a"] { expect fetch(device, "k") == "v1 k" }
    expect fetch("b", "d") == "v1 d"
    expect status() == "10.0.0.3 v1\n10.0.0.2 v1\n"
  })
}

test "a silent device is listed until a gap after it's dropped" {
  with_server(() => {
    _download = ask("a", "k")
    pause(8s)
    expect status() == "10.0.0.2 v1\n"
    pause(4800ms)
    expect status() == "10.0.0.2 v1\n"
    pause(400ms)
    expect status() == ""
  })
}

test "a release that isn't listed can be removed, wherever a promotion comes in a boot's start" {
  with_server(() => {
    if each(false, true) { stage("v1", "v1") }  // A request for a new file waits for 20 ms.
    (name, in_v1) = each(("k", "v1 k"), ("new", "error 1"))
    step = each(1..=60)
    (first, promoted) = sim.pause_at_file_operation(
      step,
      1s,
      () => tasks.all(
        () => fetch("a", name),
        () => {
          pause(10ms)
          if scenarios.read_file("boot/current") == "v2\n" and not status().contains("v1") {
            remove("v1")
          }
        },
      ).0,
      _ => main_host().edit_disk(disk => disk.write_file("boot/current", "v2\n")),
    )

    files = [first, fetch("a", "d")]
    expect files == [in_v1, "v1 d"] or files == ["v2 {name}", "v2 d"]
    if step == 60 { expect promoted is none }  // So no step was left out.
  })
}

test "callers that send things, or do nothing, change no boot and hold nobody up" {
  with_server(() => {
    expect fetch("a", "k") == "v1 k"
    promote("v2")
    callers =
      main_host().run_function(() => List.filled_by(20, _ => net.connect("127.0.0.1", 7000)))
    for caller in callers[..10] { _ = Net.write(caller, read_request("k")) }
    expect fetch("a", "d") == "v1 d" and status() == "10.0.0.2 v1\n"
  })
}

test "no list is made for a caller that has already hung up or sent something" {
  with_server(() => {
    main_host().pause(1s)
    caller = net.connect("127.0.0.1", 7000)
    if each(true, false) { Net.shutdown(caller) } else { caller.add("x") }
    var answer = List<u8>()
    expect Net.read(caller, edit answer, 100) is not :ok(_)
    expect status() == ""
  })
}

test "a status port needs a gap, and has to be free" {
  with_server(() => {
    second = "serve --root boot --host 0.0.0.0 --port 7001"
    expect run_command("{second} --status-port 7002").exit_code == 2
    outcome = run_command("{second} --boot-gap 3 --status-port 7000")
    expect outcome.exit_code == 1 and outcome.stdout == ""
  })
}

test "the server stops cleanly in the middle of a boot, and status then fails" {
  with_server(() => {
    _download = ask("a", "k")
    since = scenarios.checkpoint()
    send_sigterm()
    expect since.exit_codes() == [0] and scenarios.checkpoint().at - since.at < 500
    outcome = run_command("status --port 7000")
    expect outcome.exit_code == 1 and outcome.stdout == "" and outcome.stderr != ""
  })
}
