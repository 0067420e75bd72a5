// The packets that a device sends and receives. They're spelled out by hand, so that the tests
// share no mistake with the server.
import net
import tasks

pub fn read_request(name: Str) -> List<u8> { concat([[0, 1], "{name}\0octet\0"]) }

pub fn window_request(name: Str, size: Int) -> List<u8> {
  concat([read_request(name), "windowsize\0{size}\0"])
}

// For a test that tries both kinds of request.
pub fn request_with(has_window: Bool, name: Str) -> List<u8> {
  if has_window { window_request(name, 4) } else { read_request(name) }
}

pub fn option_ack(size: Int) -> List<u8> { concat([[0, 6], "windowsize\0{size}\0"]) }

pub fn ack(block: Int) -> List<u8> { concat([[0, 4], u16.wrap(block).be_bytes()]) }

pub fn error_code(packet: [u8]) -> u16? {
  if packet.be16(0) == 5 { packet.be16(2) } else { none }
}

pub data Datagram { sender: net.Peer, packet: List<u8> }

pub fn receive_within(socket: net.Socket, limit: Duration) -> Datagram? {
  var packet = List<u8>()
  :ok(_, sender) =
    tasks.limit_waits(limit, () => Udp.receive(socket, edit packet, 516)) else return none
  Datagram { sender, packet }
}

// Returns the next burst, which is empty if none begins within the limit.
pub fn receive_burst(socket: net.Socket, limit: Duration) -> List<Datagram> {
  var burst = List<Datagram>()
  while receive_within(socket, if burst.is_empty() { limit } else { 1ms }) is some(next) {
    burst.push(next)
  }

  burst
}
