// The devices and the operator of a simulated site. Each device has a machine of its own.
import io
import net
import tasks
import server/scenarios { host, main_host, run_command }

// Each block of a file's 5,000 bytes tells its release.
pub fn contents(release: Str, name: Str) -> Text {
  "{release} {name}".pad_end(512).repeat(10).first_bytes(5000)
}

pub fn pause(time: Duration) { _ = tasks.sleep(time) }

pub fn promote(release: Str) {
  expect run_command("promote {release} --root boot").exit_code == 0
}

pub fn remove(release: Str) {
  main_host().run_function(() => io.remove_tree("boot/{release}"))
}

// One port of a device, and the last packet that it was sent.
pub data Download { socket: net.Socket, server: net.Peer, packet: List<u8> }

pub fn read_request(name: Str) -> List<u8> { concat([[0, 1], "{name}\0octet\0"]) }

pub fn window_request(name: Str) -> List<u8> { concat([read_request(name), "windowsize\04\0"]) }

pub fn send_request(socket: net.Socket, packet: [u8]) {
  _ = Udp.send(socket, "10.0.0.1", 8090, packet)
}

pub fn receive(socket: net.Socket) -> (net.Peer, List<u8>) {
  var packet = List<u8>()
  :ok(_, sender) =
    tasks.limit_waits(5s, () => Udp.receive(socket, edit packet, 516)) else panic("no answer")
  (sender, packet)
}

// Sends a request from a new port.
pub fn ask_with(device: Str, request: [u8]) -> Download {
  host(device).run_function(() => {
    socket = net.listen_udp("0.0.0.0", 0)
    send_request(socket, request)
    (server, packet) = receive(socket)
    Download { socket, server, packet }
  })
}

pub fn ask(device: Str, name: Str) -> Download { ask_with(device, read_request(name)) }

// Returns the release and the name of the whole file that came, or else the error's code.
pub fn Download.finish(self, pace: Duration = 0s) -> Text {
  var received = List<u8>(), packet = @packet
  loop {
    if packet[..] is [0, 5, 0, code, ..] { return "error {code}" }
    if packet[1] == 6 {
      _ = Udp.reply(@socket, @server, [0, 4, 0, 0])
    } else if packet[3] == received.size / 512 + 1 {
      received.extend(packet[4..])
      pause(pace)
      _ = Udp.reply(@socket, @server, [0, 4, 0, packet[3]])
      if packet.size < 516 { break }
    }

    packet = receive(@socket).1
  }

  text = received.utf8_lossy()
  words = text.words().list()
  expect text == contents(words[0], words[1])
  "{words[0]} {words[1]}"
}

pub fn fetch(device: Str, name: Str) -> Text { ask(device, name).finish() }
