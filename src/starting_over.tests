// These tests run the real main against a device that asks again from a port that it has used.
import file_details
import io
import net
import sim
import tasks
import server/scenarios { host, main_host, write_file }
import ./main
import ./site {
  Download, ask, contents, pause, promote, read_request, receive, send_request, window_request,
}

with scenarios

// Starts a server on which v1 is current and v2 is staged. A release's `cfg` has one block.
fn with_server(options: Str = "", scene: fn()) {
  arguments = "serve --root boot --host 0.0.0.0 --port 8090 {options}"
  scenarios.run(
    main.main,
    settings: arguments.words().list(),
    files: [("boot/current", "v1\n")],
    () => {
      for release in ["v1", "v2"] {
        for name in ["k", "d", "r"] { write_file("boot/{release}/{name}", contents(release, name)) }
        write_file("boot/{release}/cfg", "{release} cfg")
      }

      pause(100ms)
      scene()
    },
  )
}

fn new_port() -> net.Socket { host("a").run_function(() => net.listen_udp("0.0.0.0", 0)) }

fn send(socket: net.Socket, request: [u8]) {
  host("a").run_function(() => send_request(socket, request))
}

// Returns the packets that have come by the end of this time, and who sent each.
fn listen(socket: net.Socket, time: Duration) -> List<(net.Peer, List<u8>)> {
  end = Clock.monotonic() + time
  var heard = List<(net.Peer, List<u8>)>()
  loop {
    var packet = List<u8>()
    :ok(_, sender) = tasks.limit_waits(
      end - Clock.monotonic(),
      () => Udp.receive(socket, edit packet, 516),
    ) else return heard
    heard.push((sender, packet))
  }
}

// Sends a request, and returns the next packet as the start of a download.
fn ask_from(take socket: net.Socket, request: [u8]) -> Download {
  send(socket, request)
  (server, packet) = receive(socket)
  Download { socket, server, packet }
}

fn acknowledge(socket: net.Socket, server: net.Peer, number: u8) {
  _ = Udp.reply(socket, server, [0, 4, 0, number])
}

test "a port isn't sent its previous file again while its next is being opened" {
  with_server(() => {
    Download { socket, .. } = ask("a", "cfg")
    pause(990ms)
    write_file("boot/v1/r", contents("v1", "r"))  // A request for a new file waits for 20 ms.
    expect ask_from(socket, read_request("r")).finish() == "v1 r"
  })
}

test "a port whose next request is refused is sent nothing more" {
  with_server(() => {
    Download { socket, .. } = ask("a", "cfg")
    refused = ask_from(socket, read_request("none"))
    expect refused.finish() == "error 1" and listen(refused.socket, 20s).is_empty()
  })
}

test "a port that asks for the same file again is sent nothing more of the first transfer" {
  with_server(() => {
    Download { socket, server, .. } = ask("a", "k")
    acknowledge(socket, server, 1)
    expect listen(socket, 500ms).size == 1
    second = ask_from(socket, read_request("k"))
    expect second.finish() == "v1 k" and listen(second.socket, 20s).is_empty()
  })
}

test "a device whose request the network repeats goes on with its transfer, even if it's slow" {
  with_server(() => {
    Download { socket, server, packet } = ask("a", "k")
    var received = copy packet[4..]
    pace = each(100ms, 2500ms)
    for number in 1..10 {
      acknowledge(socket, server, u8(number))
      if number == 1 {
        pause(10ms)
        send(socket, read_request("k"))
      }

      if number == 4 {
        _ = listen(socket, 10ms)  // Block 5 is lost.
        pause(1s)
      }

      (_, next) = listen(socket, pace).first_where(((sender, _)) => sender == server)
        else panic("the next block never came")
      expect next[3] == number + 1
      received.extend(next[4..])
    }

    expect received == contents("v1", "k").bytes
  })
}

test "a device that restarts on the same ports boots from one release" {
  with_server("--boot-gap 30", () => {
    has_window = each(false, true)
    requests = ["k", "d", "r"].map(name => if has_window {
      window_request(name)
    } else {
      read_request(name)
    })

    kernel = ask_from(new_port(), requests[0])
    expect kernel.finish() == "v1 k"
    unanswered = ask_from(new_port(), requests[1])
    promote("v2")
    _ = listen(unanswered.socket, each(1ms, 5s))

    expect ask_from(take kernel.socket, requests[0]).finish() == "v2 k"
    pause(each(0s, 1500ms))
    expect ask_from(take unanswered.socket, requests[1]).finish() == "v2 d"
    expect ask_from(new_port(), requests[2]).finish() == "v2 r"
  })
}

type Wish = cfg | k | k_by_windows | missing | forbidden | upload

fn request_for(wish: Wish) -> List<u8> {
  match wish {
    :cfg | :k | :missing => read_request(wish.name)
    :k_by_windows => window_request("k")
    :forbidden => read_request("../k")
    :upload => concat([[0, 2], "k\0octet\0"])
  }
}

type Tenths = Int where 0 <= it <= 25

type Action =
  | ask(Wish)
  | acknowledge  // the latest block
  | echo         // The network repeats every acknowledgment that the device has sent.
  | wait(Tenths)
  | promote
  | replace  // v1's `cfg` by a new file, which then takes 20 ms to open

// A device with one port, which takes whatever comes for the answer to its latest request.
type Device {
  socket: net.Socket,
  wish: Wish? = none,
  is_repeatable: Bool = false,
  latest: (net.Peer, u8)? = none,  // the last block that has come since it asked, and its sender
  acknowledged: List<(net.Peer, u8)> = [],
  senders: Set<net.Peer> = Set(),
  left: Set<net.Peer> = Set(),  // those from before it last asked anew
}

fn Device.ask(edit self, wish: Wish) {
  if wish != @wish or not @is_repeatable {
    @left.add_all(@senders)
    @latest = none
  }

  (@wish, @is_repeatable) = (wish, true)
  send(@socket, request_for(wish))

  // A block may have been on its way already.
  for (sender, packet) in listen(@socket, 1ms) {
    @senders.add(sender)
    if @expects(sender, packet) { @take_in(sender, packet) } else { @left.add(sender) }
  }
}

fn Device.listen(edit self, time: Duration) {
  for (sender, packet) in listen(@socket, time) {
    expect @expects(sender, packet)
    @senders.add(sender)
    @take_in(sender, packet)
  }
}

fn Device.expects(self, sender: net.Peer, packet: [u8]) -> Bool {
  not @left.has(sender) and match packet {
    [0, 6, ..] => @wish == :k_by_windows
    [0, 3, ..] if packet.contains("cfg") => @wish == :cfg
    [0, 3, ..] => @wish is some(:k | :k_by_windows)
    else => packet is [0, 5, 0, 1 | 2, ..]
  }
}

fn Device.take_in(edit self, sender: net.Peer, packet: [u8]) {
  if packet is [0, 6, ..] { @latest = (sender, 0) }
  if packet is [0, 3, 0, number, ..] { @latest = (sender, number) }
}

test "a port is only sent blocks for its latest request, and that one is answered" (
  actions: List<Action>,
  last_wish: Wish,
) {
  sim.set_max_delay(0ms)
  with_server(each("", "--boot-gap 30"), () => {
    var device = Device { socket: new_port() }
    var is_v1_current = true
    for action in actions.first_items(20) {
      match action {
        :ask(wish) => device.ask(wish)
        :acknowledge => if device.latest is some((sender, number)) {
          acknowledge(device.socket, sender, number)
          device.acknowledged.push((sender, number))
          device.is_repeatable = false
        }
        :echo => for (sender, number) in device.acknowledged {
          acknowledge(device.socket, sender, number)
        }
        :wait(tenths) => device.listen(100ms * tenths)
        :replace => main_host().run_function(() => io.save("boot/v1/cfg", "v1 cfg"))
        :promote => {
          is_v1_current = not is_v1_current
          write_file("boot/current", if is_v1_current { "v1\n" } else { "v2\n" })
        }
      }

      device.listen(3ms)
    }

    // A repeat may be ignored just as its transfer is dropped, so a device has to ask twice.
    for _ in 0..2 {
      device.ask(last_wish)
      device.listen(1200ms)
    }

    expect device.senders.size > device.left.size
    device.listen(20s)
  })
}

type Release = v1 | v2
type PortNumber = Int where 0 <= it <= 2
type FileCount = Int where 1 <= it <= 3

// A promotion, and then one start of a device. It fetches some of its files, and crashes as the
// next one begins to arrive.
type Start {
  release: Release,
  downtime: Tenths,
  ports: [PortNumber; 3],
  files_fetched: FileCount,
  acknowledges_next: Bool,
}

// Discards what the port has been sent, and a block that's on its way. Then it's as `ask_from`.
fn ask_afresh(take socket: net.Socket, request: [u8], edit senders: Set<net.Peer>) -> Download {
  _ = listen(socket, 1ms)
  asked_at = Clock.monotonic()
  var download = ask_from(socket, request)
  while senders.has(download.server) and Clock.monotonic() < asked_at + 1ms {
    (download.server, download.packet) = receive(download.socket)
  }

  senders.add(download.server)
  download
}

// What a release has under a name that the device asks for.
type Stock = file | nothing | folder | dangling_link

fn restock(path: Path, stock: Stock) {
  main_host().run_function(() => {
    if stock is not :file { io.remove(path) }
    if stock is :folder { io.make_folders(path) }
    if stock is :dangling_link { file_details.make_symlink("none", path) }
  })
}

test "each start of a device gets all its answers from the release that is current then" (
  stocks: [[Stock; 3]; 2],
  starts: List<Start>,
  has_window: Bool,
) {
  sim.set_max_delay(0ms)
  with_server("--boot-gap 30", () => {
    names = ["k", "d", "r"]
    for release in Release.all {
      for i, name in names {
        restock("boot/{release.name}/{name}", stocks[Int(release)][i])
      }
    }

    var ports = List.filled_by(3, _ => new_port()), senders = Set<net.Peer>()
    for start in starts.first_items(6) {
      write_file("boot/current", start.release.name)
      pause(100ms * start.downtime)
      for i, name in names.first_items(start.files_fetched + 1) {
        request = if has_window { window_request(name) } else { read_request(name) }
        download = ask_afresh(ports.remove(start.ports[i]), request, edit senders)
        if stocks[Int(start.release)][i] is not :file {
          expect download.finish() == "error 1"
        } else if i < start.files_fetched {
          expect download.finish() == "{start.release.name} {name}"
        } else if start.acknowledges_next {
          acknowledge(download.socket, download.server, if has_window { 0 } else { 1 })
        }

        ports.insert(start.ports[i], take download.socket)
      }
    }
  })
}
