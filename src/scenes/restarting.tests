// A device that asks for its boot's first file again has restarted, and begins a new boot.
import file_details
import io
import net
import sim
import tasks
import server/scenarios { main_host, remove_file, write_file }
import ../kit/client { Client, begin, eventually, fetch, new_client }
import ../kit/site { long_gap, pause, promote, short_gap, status, with_server, write_fresh }
import ../kit/wire { ack, read_request, request_with }

with scenarios

test "asking for the first file again begins a new boot" {
  with_server(short_gap, () => {
    expect fetch("a", "k") == "v1 k" and fetch("a", "d") == "v1 d"
    promote("v2")
    expect fetch("a", "d") == "v1 d"
    expect fetch("a", "/k") == "v2 k" and fetch("a", "d") == "v2 d"
    promote("v1")
    expect fetch("a", "r") == "v2 r"
    expect fetch("a", "k") == "v1 k" and fetch("a", "r") == "v1 r"
    expect status() == "10.0.0.2 v1\n"
  })
}

test "a restart that gets error 1 begins a new boot" {
  with_server(short_gap, () => {
    write_fresh("v2", "new")
    promote("v2")
    expect fetch("a", "new") == "v2 new"
    promote("v1")
    expect fetch("a", "new") == "error 1" and status() == "10.0.0.2 v1\n"
    expect fetch("a", "d") == "v1 d"
  })
}

test "a restart that gets error 0 ends the boot, and begins none" {
  with_server(short_gap, () => {
    expect fetch("a", "k") == "v1 k"
    promote("v2")
    _writer = main_host().run_function(() => io.open_to_write("boot/v2/k"))
    expect fetch("a", "k") == "error 0" and status() == ""
    expect fetch("a", "d") == "v2 d"
  })
}

test "a restart that gets error 2 ends the boot, and begins none" {
  with_server(long_gap, () => {
    remove_file("boot/v2/k")
    main_host().run_function(() => file_details.make_symlink("../v1/k", "boot/v2/k"))
    expect fetch("a", "k") == "v1 k"
    promote("v2")
    expect fetch("a", "k") == "error 2" and status() == ""
    expect fetch("a", "d") == "v2 d" and status() == "10.0.0.2 v2\n"
  })
}

// Plays a loader that falls back on a default.
fn load() -> List<Text> {
  board = fetch("a", "board")
  if board != "error 1" { return [board, fetch("a", "k")] }
  [board, fetch("a", "default"), fetch("a", "k")]
}

test "a rollback reaches a device whose first choice only the bad release has" {
  with_server(long_gap, () => {
    for (release, name) in [("v1", "default"), ("v2", "default"), ("v2", "board")] {
      write_fresh(release, name)
    }

    expect load() == ["error 1", "v1 default", "v1 k"]
    promote("v2")
    for _ in 0..2 { expect load() == ["v2 board", "v2 k"] }
    promote("v1")
    expect load() == ["error 1", "v1 default", "v1 k"] and status() == "10.0.0.2 v1\n"
  })
}

test "a request for a missing file begins a boot, and only that name restarts it" {
  with_server(long_gap, () => {
    write_fresh("v2", "env")
    expect fetch("a", "../k") == "error 2" and status() == ""
    expect fetch("a", "env") == "error 1" and status() == "10.0.0.2 v1\n"
    promote("v2")
    expect ["k", "d", "k"].map(name => fetch("a", name)) == ["v1 k", "v1 d", "v1 k"]
    expect ["env", "k", "d"].map(name => fetch("a", name)) == ["v2 env", "v2 k", "v2 d"]
    promote("v1")
    expect ["env", "k", "d"].map(name => fetch("a", name)) == ["error 1", "v1 k", "v1 d"]
  })
}

test "a request that is ignored as a repeat isn't a restart" {
  with_server(short_gap, () => {
    download = begin("a", "k")
    promote("v2")
    download.send_request(read_request("k"))
    pause(100ms)
    expect download.finish() == "v1 k" and fetch("a", "d") == "v1 d"
  })
}

test "a transfer from before a restart stays on its release, and keeps no boot going" {
  with_server(short_gap, () => {
    expect fetch("a", "k") == "v1 k"
    earlier = begin("a", "r")
    promote("v2")
    expect fetch("a", "k") == "v2 k"
    promote("v1")
    pause(2s)
    expect earlier.finish() == "v1 r"
    pause(2s)
    expect fetch("a", "d") == "v1 d"
  })
}

test "a restart doesn't stop a transfer that has been acknowledged, or has yet to be answered" {
  with_server(short_gap, () => {
    expect fetch("a", "k") == "v1 k"
    running = begin("a", "r")
    lost = running.acknowledge(1)
    expect not lost.is_empty()

    write_fresh("v1", "d")
    files = tasks.all(
      () => fetch("a", "d"),
      () => {
        pause(10ms)
        fetch("a", "k")
      },
    )

    expect files == ("v1 d", "v1 k") and running.receive(5s) == lost
  })
}

test "a device that restarts on the same ports boots from one release" {
  with_server("--boot-gap 30", () => {
    has_window = each(false, true)
    var first = new_client("a"), second = new_client("a"), third = new_client("a")
    expect first.fetch(request_with(has_window, "k")) == "v1 k"
    expect not second.ask(request_with(has_window, "d")).is_empty()
    promote("v2")
    _ = second.listen(each(1ms, 5s))

    expect first.fetch(request_with(has_window, "k")) == "v2 k"
    pause(each(0s, 1500ms))
    expect second.fetch(request_with(has_window, "d")) == "v2 d"
    expect third.fetch(request_with(has_window, "r")) == "v2 r"
  })
}

type Release = v1 | v2
type PortNumber = Int where 0 <= it <= 2
type FileCount = Int where 1 <= it <= 3
type Tenths = Int where 0 <= it <= 25

// A promotion, and then one start of a device. It fetches some of its files, and crashes as the
// next one begins to arrive.
type Start {
  release: Release,
  downtime: Tenths,
  ports: [PortNumber; 3],
  files_fetched: FileCount,
  acknowledges_next: Bool,
}

// Asks, but discards what the port has been sent so far, and a block that's on its way.
fn ask_afresh(edit client: Client, request: [u8], edit senders: Set<net.Peer?>) {
  _ = client.listen(1ms)
  asked_at = Clock.monotonic()
  expect not client.ask(request, eventually).is_empty()
  while senders.has(client.transfer) and Clock.monotonic() < asked_at + 1ms {
    expect not client.take_answer(eventually).is_empty()
  }

  senders.add(client.transfer)
}

// What a release has under a name that the device asks for.
type Stock = file | nothing | folder | dangling_link

fn restock(path: Path, stock: Stock) {
  main_host().run_function(() => {
    if stock is not :file { io.remove(path) }
    if stock is :folder { io.make_folders(path) }
    if stock is :dangling_link { file_details.make_symlink("none", path) }
  })
}

test "each start of a device gets all its answers from the release that is current then" (
  stocks: [[Stock; 3]; 2],
  starts: List<Start>,
  has_window: Bool,
) {
  sim.set_max_delay(0ms)
  with_server("--boot-gap 30", () => {
    names = ["k", "d", "r"]
    for release in Release.all {
      for i, name in names {
        restock("boot/{release.name}/{name}", stocks[Int(release)][i])
      }
    }

    var clients = List.filled_by(3, _ => new_client("a")), senders = Set<net.Peer?>()
    for start in starts.first_items(6) {
      write_file("boot/current", start.release.name)
      pause(100ms * start.downtime)
      for i, name in names.first_items(start.files_fetched + 1) {
        edit client = clients[start.ports[i]]
        ask_afresh(edit client, request_with(has_window, name), edit senders)
        if stocks[Int(start.release)][i] is not :file {
          expect client.finish() == "error 1"
        } else if i < start.files_fetched {
          expect client.finish() == "{start.release.name} {name}"
        } else if start.acknowledges_next {
          client.send(ack(if has_window { 0 } else { 1 }))
        }
      }
    }
  })
}
