// With a boot gap, each file of a boot comes from the release that was current when it began.
import io
import tasks
import server/scenarios { main_host, write_file }
import ../kit/client { begin, begin_with, fetch, new_client }
import ../kit/site {
  contents, long_gap, pause, promote, remove, short_gap, status, with_server, write_fresh,
}
import ../kit/wire { read_request }

with scenarios

test "a boot stays on its release through a promotion, until the device pauses for the gap" {
  with_server(short_gap, () => {
    expect fetch("a", "k") == "v1 k"
    promote("v2")
    pause(2s)
    expect fetch("a", "d") == "v1 d"
    pause(2s)
    expect fetch("a", "r") == "v1 r"
    expect fetch("b", "k") == "v2 k"
    expect status() == "10.0.0.2 v1\n10.0.0.3 v2\n"
    pause(4s)
    expect status() == ""
    expect fetch("a", "r") == "v2 r"
  })
}

test "without a gap, each file is from the current release" {
  with_server(() => {
    expect fetch("a", "k") == "v1 k"
    promote("v2")
    expect fetch("a", "d") == "v2 d"
  })
}

test "a slow transfer or a refusal keeps a boot going, but a forbidden name begins none" {
  with_server(short_gap, () => {
    write_fresh("v2", "new")
    _ = tasks.all(
      () => { expect begin("a", "k").finish(pace: 500ms) == "v1 k" },
      () => {
        pause(1s)
        expect fetch("b", "../new") == "error 2"
        promote("v2")
        expect fetch("b", "k") == "v2 k"
      },
    )

    pause(2s)
    expect fetch("a", "new") == "error 1"
    pause(2s)
    expect fetch("a", "r") == "v1 r"
  })
}

test "any refused read request keeps a boot going, but an upload doesn't" {
  with_server(short_gap, () => {
    (opcode, fields, refusal, next) = each(
      (1, "../v2/d\0octet\0", "error 2", "v1 r"),
      (1, "//k\0octet\0", "error 2", "v1 r"),
      (1, "k\0netascii\0", "error 4", "v1 r"),
      (1, "d", "error 4", "v1 r"),
      (2, "d\0octet\0", "error 2", "v2 r"),
    )
    expect fetch("a", "k") == "v1 k"
    promote("v2")
    pause(2s)
    expect begin_with("a", concat([[0, u8(opcode)], fields])).finish() == refusal
    pause(2s)
    expect fetch("a", "r") == next
  })
}

test "a device keeps its boot while it asks a server that has no socket to answer from" {
  with_server(short_gap, () => {
    expect fetch("a", "k") == "v1 k"
    promote("v2")
    since = scenarios.checkpoint()
    client = new_client("a")
    for _ in 0..3 {
      Udp.listen.answer_next(:failed(:too_many))
      client.send_request(read_request("d"))
      pause(2s)
    }

    expect since.log_lines().count(line => line.contains("no socket")) == 3
    expect fetch("a", "d") == "v1 d"
  })
}

test "a boot whose release was removed gets error 0, even once a new folder has its name" {
  with_server(short_gap, () => {
    write_fresh("v2", "new")
    expect fetch("a", "k") == "v1 k"
    download = begin("a", "r")
    promote("v2")
    remove("v1")
    expect download.finish() == "v1 r" and fetch("a", "d") == "error 0"
    for name in ["k", "d", "r"] { write_file("boot/v1/{name}", contents("restaged", name)) }
    promote("v1")
    expect fetch("b", "d") == "restaged d"
    expect fetch("a", "d") == "error 0" and fetch("a", "new") == "error 0"
    expect fetch("a", "k") == "restaged k" and fetch("a", "d") == "restaged d"
  })
}

test "a boot whose release was renamed gets error 0, and stays listed until the device restarts" {
  with_server(long_gap, () => {
    expect fetch("a", "k") == "v1 k"
    promote("v2")
    main_host().run_function(() => io.rename("boot/v1", "boot/old"))
    expect fetch("a", "d") == "error 0" and status() == "10.0.0.2 v1\n"
    expect fetch("a", "k") == "v2 k" and fetch("a", "d") == "v2 d"
  })
}

test "a boot isn't sent a file that is open for writing" {
  with_server(short_gap, () => {
    expect fetch("a", "k") == "v1 k"
    promote("v2")
    _writer = main_host().run_function(() => io.open_to_write("boot/v1/d"))
    expect fetch("a", "d") == "error 0"
  })
}

test "the first file is the first that was asked for, even if it's slower to open" {
  with_server(short_gap, () => {
    write_fresh("v1", "k")
    files = tasks.all(
      () => fetch("a", "k"),
      () => {
        pause(10ms)
        write_file("boot/current", "v2\n")
        fetch("a", "d")
      },
    )

    expect files == ("v1 k", "v1 d")
    expect fetch("a", "d") == "v1 d" and fetch("a", "k") == "v2 k"
  })
}

test "devices that ask for all their files at once, among promotions, each get one release" {
  with_server("--boot-gap 60", () => simulate(only: [], () => {
    _ = tasks.all(
      () => for release in ["v2", "v1", "v2"] {
        main_host().run_function(() => io.save("boot/current", release))
      },
      () => tasks.map(["a", "b"], device => {
        files = tasks.map(["k", "d", "r"], name => fetch(device, name))
        expect files == ["v1 k", "v1 d", "v1 r"] or files == ["v2 k", "v2 d", "v2 r"]
      }),
    )
  }))
}
