// These tests run the real main against a device that asks again from a port that it has used.
import file_details
import io
import net
import sim
import tasks
import server/scenarios { main_host, write_file }
import ./kit/client { Client, begin, eventually, new_client }
import ./kit/site { contents, let_files_age, pause, promote, with_server, write_fresh }
import ./kit/wire { Datagram, ack, read_request, window_request }

with scenarios

// Gives each release a file of one block, so that one lost acknowledgment leaves its transfer
// running.
fn add_cfg() {
  for release in ["v1", "v2"] { write_file("boot/{release}/cfg", "{release} cfg") }
  let_files_age()
}

test "a port isn't sent its previous file again while its next is being opened" {
  with_server(() => {
    add_cfg()
    var client = begin("a", "cfg")
    pause(990ms)
    write_fresh("v1", "r")
    expect client.fetch(read_request("r")) == "v1 r"
  })
}

test "a port whose next request is refused is sent nothing more" {
  with_server(() => {
    add_cfg()
    var client = begin("a", "cfg")
    expect client.fetch(read_request("none")) == "error 1" and client.listen(20s).is_empty()
  })
}

test "a port that asks for the same file again is sent nothing more of the first transfer" {
  with_server(() => {
    var client = begin("a", "k")
    client.send(ack(1))
    expect client.listen(500ms).size == 1
    expect client.fetch(read_request("k")) == "v1 k" and client.listen(20s).is_empty()
  })
}

test "a device whose request the network repeats goes on with its transfer, even if it's slow" {
  with_server(() => {
    client = begin("a", "k")
    var received = copy client.answer[4..]
    pace = each(100ms, 2500ms)
    for number in 1..10 {
      client.send(ack(number))
      if number == 1 {
        pause(10ms)
        client.send_request(read_request("k"))
      }

      if number == 4 {
        _ = client.listen(10ms)  // Block 5 is lost.
        pause(1s)
      }

      next = client.listen(pace).first_where(heard => heard.sender == client.transfer)?.packet
        else panic("the next block never came")
      expect next[3] == number + 1
      received.extend(next[4..])
    }

    expect received == contents("v1", "k").bytes
  })
}

fn request_with(has_window: Bool, name: Str) -> List<u8> {
  if has_window { window_request(name, 4) } else { read_request(name) }
}

test "a device that restarts on the same ports boots from one release" {
  with_server("--boot-gap 30", () => {
    has_window = each(false, true)
    var first = new_client("a"), second = new_client("a"), third = new_client("a")
    expect first.fetch(request_with(has_window, "k")) == "v1 k"
    expect not second.ask(request_with(has_window, "d")).is_empty()
    promote("v2")
    _ = second.listen(each(1ms, 5s))

    expect first.fetch(request_with(has_window, "k")) == "v2 k"
    pause(each(0s, 1500ms))
    expect second.fetch(request_with(has_window, "d")) == "v2 d"
    expect third.fetch(request_with(has_window, "r")) == "v2 r"
  })
}

type Wish = cfg | k | k_by_windows | missing | forbidden | upload

fn request_for(wish: Wish) -> List<u8> {
  match wish {
    :cfg | :k | :missing => read_request(wish.name)
    :k_by_windows => window_request("k", 4)
    :forbidden => read_request("../k")
    :upload => concat([[0, 2], "k\0octet\0"])
  }
}

type Tenths = Int where 0 <= it <= 25

type Action =
  | ask(Wish)
  | acknowledge  // the latest block
  | echo         // The network repeats every acknowledgment that the device has sent.
  | wait(Tenths)
  | promote
  | replace  // v1's `cfg` by a new file, which then takes 20 ms to open

// A device with one port, which takes whatever comes for the answer to its latest request.
type Device {
  client: Client,
  wish: Wish? = none,
  is_repeatable: Bool = false,
  latest: (net.Peer, u8)? = none,  // the last block that has come since it asked, and its sender
  acknowledged: List<(net.Peer, u8)> = [],
  senders: Set<net.Peer> = Set(),
  left: Set<net.Peer> = Set(),  // those from before it last asked anew
}

fn Device.ask(edit self, wish: Wish) {
  if wish != @wish or not @is_repeatable {
    @left.add_all(@senders)
    @latest = none
  }

  (@wish, @is_repeatable) = (wish, true)
  @client.send_request(request_for(wish))

  // A block may have been on its way already.
  for Datagram { sender, packet } in @client.listen(1ms) {
    @senders.add(sender)
    if @expects(sender, packet) { @take_in(sender, packet) } else { @left.add(sender) }
  }
}

fn Device.listen(edit self, time: Duration) {
  for Datagram { sender, packet } in @client.listen(time) {
    expect @expects(sender, packet)
    @senders.add(sender)
    @take_in(sender, packet)
  }
}

fn Device.expects(self, sender: net.Peer, packet: [u8]) -> Bool {
  not @left.has(sender) and match packet {
    [0, 6, ..] => @wish == :k_by_windows
    [0, 3, ..] if packet.contains("cfg") => @wish == :cfg
    [0, 3, ..] => @wish is some(:k | :k_by_windows)
    else => packet is [0, 5, 0, 1 | 2, ..]
  }
}

fn Device.take_in(edit self, sender: net.Peer, packet: [u8]) {
  if packet is [0, 6, ..] { @latest = (sender, 0) }
  if packet is [0, 3, 0, number, ..] { @latest = (sender, number) }
}

test "a port is only sent blocks for its latest request, and that one is answered" (
  actions: List<Action>,
  last_wish: Wish,
) {
  sim.set_max_delay(0ms)
  with_server(each("", "--boot-gap 30"), () => {
    add_cfg()
    var device = Device { client: new_client("a") }
    var is_v1_current = true
    for action in actions.first_items(20) {
      match action {
        :ask(wish) => device.ask(wish)
        :acknowledge => if device.latest is some((sender, number)) {
          _ = Udp.reply(device.client.socket, sender, ack(number))
          device.acknowledged.push((sender, number))
          device.is_repeatable = false
        }
        :echo => for (sender, number) in device.acknowledged {
          _ = Udp.reply(device.client.socket, sender, ack(number))
        }
        :wait(tenths) => device.listen(100ms * tenths)
        :replace => main_host().run_function(() => io.save("boot/v1/cfg", "v1 cfg"))
        :promote => {
          is_v1_current = not is_v1_current
          write_file("boot/current", if is_v1_current { "v1\n" } else { "v2\n" })
        }
      }

      device.listen(3ms)
    }

    // A repeat may be ignored just as its transfer is dropped, so a device has to ask twice.
    for _ in 0..2 {
      device.ask(last_wish)
      device.listen(1200ms)
    }

    expect device.senders.size > device.left.size
    device.listen(20s)
  })
}

type Release = v1 | v2
type PortNumber = Int where 0 <= it <= 2
type FileCount = Int where 1 <= it <= 3

// A promotion, and then one start of a device. It fetches some of its files, and crashes as the
// next one begins to arrive.
type Start {
  release: Release,
  downtime: Tenths,
  ports: [PortNumber; 3],
  files_fetched: FileCount,
  acknowledges_next: Bool,
}

// Asks, but discards what the port has been sent so far, and a block that's on its way.
fn ask_afresh(edit client: Client, request: [u8], edit senders: Set<net.Peer?>) {
  _ = client.listen(1ms)
  asked_at = Clock.monotonic()
  expect not client.ask(request, eventually).is_empty()
  while senders.has(client.transfer) and Clock.monotonic() < asked_at + 1ms {
    expect not client.take_answer(eventually).is_empty()
  }

  senders.add(client.transfer)
}

// What a release has under a name that the device asks for.
type Stock = file | nothing | folder | dangling_link

fn restock(path: Path, stock: Stock) {
  main_host().run_function(() => {
    if stock is not :file { io.remove(path) }
    if stock is :folder { io.make_folders(path) }
    if stock is :dangling_link { file_details.make_symlink("none", path) }
  })
}

test "each start of a device gets all its answers from the release that is current then" (
  stocks: [[Stock; 3]; 2],
  starts: List<Start>,
  has_window: Bool,
) {
  sim.set_max_delay(0ms)
  with_server("--boot-gap 30", () => {
    names = ["k", "d", "r"]
    for release in Release.all {
      for i, name in names {
        restock("boot/{release.name}/{name}", stocks[Int(release)][i])
      }
    }

    var clients = List.filled_by(3, _ => new_client("a")), senders = Set<net.Peer?>()
    for start in starts.first_items(6) {
      write_file("boot/current", start.release.name)
      pause(100ms * start.downtime)
      for i, name in names.first_items(start.files_fetched + 1) {
        edit client = clients[start.ports[i]]
        ask_afresh(edit client, request_with(has_window, name), edit senders)
        if stocks[Int(start.release)][i] is not :file {
          expect client.finish() == "error 1"
        } else if i < start.files_fetched {
          expect client.finish() == "{start.release.name} {name}"
        } else if start.acknowledges_next {
          client.send(ack(if has_window { 0 } else { 1 }))
        }
      }
    }
  })
}
