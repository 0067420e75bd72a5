// A port that asks again is sent one file at a time, and nothing of a transfer that it has
// abandoned.
import io
import net
import sim
import tasks
import server/scenarios { main_host, write_file }
import ../kit/client { Client, begin, block, new_client, one_timeout }
import ../kit/site { contents, let_files_age, pause, promote, with_server, write_fresh }
import ../kit/wire { Datagram, ack, read_request, window_request }

with scenarios

// Gives each release a file of one block, so that one lost acknowledgment leaves its transfer
// running.
fn add_cfg() {
  for release in ["v1", "v2"] { write_file("boot/{release}/cfg", "{release} cfg") }
  let_files_age()
}

test "a repeated request doesn't start a second transfer, of another release" {
  with_server(() => {
    var client = begin("a", "k")
    promote("v2")
    expect client.ask(read_request("k")).is_empty()
    expect client.burst(one_timeout) == [block("v1", 1)]
    client.expect_rest("v1", 1)
  })
}

test "a device that starts over is served at once" {
  with_server(() => {
    var client = begin("a", "k")
    abandoned = client.transfer
    expect client.acknowledge(1) == block("v1", 2)
    expect client.ask(read_request("k")) == block("v1", 1) and client.transfer != abandoned
  })
}

test "a device that starts over after a promotion isn't sent both releases at once" {
  with_server(() => {
    var client = begin("a", "k")
    expect client.acknowledge(1) == block("v1", 2)
    promote("v2")
    expect client.ask(read_request("k")).is_empty()
    for _ in 0..10 { expect client.receive(one_timeout) == block("v2", 1) }
    expect client.receive(20s).is_empty()
  })
}

test "a device that starts over doesn't wait behind another that did so first" {
  with_server(() => {
    var clients = List<Client>()
    for i in 0..2 {
      clients.push(begin("a", "k"))
      expect clients[i].acknowledge(1) == block("v1", 2)
      pause(200ms)
    }

    // The first one's old transfer is the first to end, whichever of them has waited longer.
    promote("v2")
    if each(true, false) { clients.reverse() }
    tasks.each(edit clients, (i, client) => {
      pause(50ms * i)
      expect client.ask(read_request("k"), limit: 1500ms) == block("v2", 1)
      for _ in 1..10 { expect client.receive(1100ms) == block("v2", 1) }
      expect client.receive(20s).is_empty()
    })
  })
}

test "a request that the network repeats after a promotion leaves the running transfer alone" {
  with_server(() => {
    var client = begin("a", "k")
    expect client.acknowledge(1) == block("v1", 2)
    promote("v2")
    expect client.ask(read_request("k")).is_empty()
    for number in 2..10 { expect client.acknowledge(number) == block("v1", number + 1) }
  })
}

test "a device whose last acknowledgment is lost doesn't get that file in place of its next" {
  with_server(() => {
    var client = new_client("a")
    write_file("boot/v1/menu", "x")
    expect client.ask(read_request("menu")) == [0, 3, 0, 1, 'x']
    expect client.ask(read_request("k")).is_empty()
    for _ in 0..10 { expect client.receive(one_timeout) == block("v1", 1) }
    expect client.receive(20s).is_empty()
  })
}

test "a device that has finished one file is sent its next at once" {
  with_server(() => {
    write_file("boot/v1/menu", "x")
    var client = begin("a", "menu")
    expect client.acknowledge(1).is_empty()
    expect client.ask(read_request("k")) == block("v1", 1)
  })
}

test "a device that was dropped can ask again" {
  with_server(() => {
    var client = begin("a", "k")
    for _ in 1..10 { expect client.receive(one_timeout) == block("v1", 1) }
    expect client.receive(2s).is_empty()
    expect client.ask(read_request("k")) == block("v1", 1)
  })
}

test "a port isn't sent its previous file again while its next is being opened" {
  with_server(() => {
    add_cfg()
    var client = begin("a", "cfg")
    pause(990ms)
    write_fresh("v1", "r")
    expect client.fetch(read_request("r")) == "v1 r"
  })
}

test "a port whose next request is refused is sent nothing more" {
  with_server(() => {
    add_cfg()
    var client = begin("a", "cfg")
    expect client.fetch(read_request("none")) == "error 1" and client.listen(20s).is_empty()
  })
}

test "a port that asks for the same file again is sent nothing more of the first transfer" {
  with_server(() => {
    var client = begin("a", "k")
    client.send(ack(1))
    expect client.listen(500ms).size == 1
    expect client.fetch(read_request("k")) == "v1 k" and client.listen(20s).is_empty()
  })
}

test "a device whose request the network repeats goes on with its transfer, even if it's slow" {
  with_server(() => {
    client = begin("a", "k")
    var received = copy client.answer[4..]
    pace = each(100ms, 2500ms)
    for number in 1..10 {
      client.send(ack(number))
      if number == 1 {
        pause(10ms)
        client.send_request(read_request("k"))
      }

      if number == 4 {
        _ = client.listen(10ms)  // Block 5 is lost.
        pause(1s)
      }

      next = client.listen(pace).first_where(heard => heard.sender == client.transfer)?.packet
        else panic("the next block never came")
      expect next[3] == number + 1
      received.extend(next[4..])
    }

    expect received == contents("v1", "k").bytes
  })
}

type Wish = cfg | k | k_by_windows | missing | forbidden | upload

fn request_for(wish: Wish) -> List<u8> {
  match wish {
    :cfg | :k | :missing => read_request(wish.name)
    :k_by_windows => window_request("k", 4)
    :forbidden => read_request("../k")
    :upload => concat([[0, 2], "k\0octet\0"])
  }
}

type Tenths = Int where 0 <= it <= 25

type Action =
  | ask(Wish)
  | acknowledge  // the latest block
  | echo         // The network repeats every acknowledgment that the device has sent.
  | wait(Tenths)
  | promote
  | replace  // v1's `cfg` by a new file, which then takes 20 ms to open

// A device with one port, which takes whatever comes for the answer to its latest request.
type Device {
  client: Client,
  wish: Wish? = none,
  is_repeatable: Bool = false,
  latest: (net.Peer, u8)? = none,  // the last block that has come since it asked, and its sender
  acknowledged: List<(net.Peer, u8)> = [],
  senders: Set<net.Peer> = Set(),
  abandoned: Set<net.Peer> = Set(),  // those from before it last asked anew
}

fn Device.ask(edit self, wish: Wish) {
  if wish != @wish or not @is_repeatable {
    @abandoned.add_all(@senders)
    @latest = none
  }

  (@wish, @is_repeatable) = (wish, true)
  @client.send_request(request_for(wish))

  // A block may have been on its way already.
  for Datagram { sender, packet } in @client.listen(1ms) {
    @senders.add(sender)
    if @expects(sender, packet) { @take_in(sender, packet) } else { @abandoned.add(sender) }
  }
}

fn Device.listen(edit self, time: Duration) {
  for Datagram { sender, packet } in @client.listen(time) {
    expect @expects(sender, packet)
    @senders.add(sender)
    @take_in(sender, packet)
  }
}

fn Device.expects(self, sender: net.Peer, packet: [u8]) -> Bool {
  not @abandoned.has(sender) and match packet {
    [0, 6, ..] => @wish == :k_by_windows
    [0, 3, ..] if packet.contains("cfg") => @wish == :cfg
    [0, 3, ..] => @wish is some(:k | :k_by_windows)
    else => packet is [0, 5, 0, 1 | 2, ..]
  }
}

fn Device.take_in(edit self, sender: net.Peer, packet: [u8]) {
  if packet is [0, 6, ..] { @latest = (sender, 0) }
  if packet is [0, 3, 0, number, ..] { @latest = (sender, number) }
}

test "a port is only sent blocks for its latest request, and that one is answered" (
  actions: List<Action>,
  last_wish: Wish,
) {
  sim.set_max_delay(0ms)
  with_server(each("", "--boot-gap 30"), () => {
    add_cfg()
    var device = Device { client: new_client("a") }
    var is_v1_current = true
    for action in actions.first_items(20) {
      match action {
        :ask(wish) => device.ask(wish)
        :acknowledge => if device.latest is some((sender, number)) {
          _ = Udp.reply(device.client.socket, sender, ack(number))
          device.acknowledged.push((sender, number))
          device.is_repeatable = false
        }
        :echo => for (sender, number) in device.acknowledged {
          _ = Udp.reply(device.client.socket, sender, ack(number))
        }
        :wait(tenths) => device.listen(100ms * tenths)
        :replace => main_host().run_function(() => io.save("boot/v1/cfg", "v1 cfg"))
        :promote => {
          is_v1_current = not is_v1_current
          write_file("boot/current", if is_v1_current { "v1\n" } else { "v2\n" })
        }
      }

      device.listen(3ms)
    }

    // A repeat may be ignored just as its transfer is dropped, so a device has to ask twice.
    for _ in 0..2 {
      device.ask(last_wish)
      device.listen(1200ms)
    }

    expect device.senders.size > device.abandoned.size
    device.listen(20s)
  })
}
