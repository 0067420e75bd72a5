// The devices of a simulated site. Each has a machine of its own, and a client is one of its ports.
import net
import server/scenarios { host }
import ./site { contents, pause }
import ./wire { Datagram, ack, error_code, read_request, receive_within }

// An answer that takes longer than this doesn't count as coming at once.
const promptly = 50ms

// For a test that doesn't mind when an answer comes.
pub const eventually = 5s

// `answer` is the first packet that followed its latest answered request, and `transfer` sent it.
pub data Client {
  device: Text,
  socket: net.Socket,
  transfer: net.Peer? = none,
  answer: List<u8> = [],
}

pub fn new_client(device: Str) -> Client {
  Client { device, socket: host(device).run_function(() => net.listen_udp("0.0.0.0", 0)) }
}

// Sends a packet to the server's own port.
pub fn Client.send_request(self, request: [u8]) {
  host(@device).run_function(() => { _ = Udp.send(@socket, "10.0.0.1", 8090, request) })
}

// Sends a packet to the transfer's port.
pub fn Client.send(self, packet: [u8]) {
  _ = Udp.reply(@socket, @transfer else panic("no request was answered"), packet)
}

// Returns the next packet from any sender, which is empty if none comes in time.
pub fn Client.receive(self, limit: Duration = promptly) -> List<u8> {
  receive_within(@socket, limit)?.packet else []
}

// Returns all that has come by the end of this time.
pub fn Client.listen(self, time: Duration) -> List<Datagram> {
  end = Clock.monotonic() + time
  var heard = List<Datagram>()
  while receive_within(@socket, end - Clock.monotonic()) is some(next) { heard.push(next) }
  heard
}

// Like `receive`, but takes the packet for the answer to a request.
pub fn Client.take_answer(edit self, limit: Duration = promptly) -> List<u8> {
  Datagram { sender, packet } = receive_within(@socket, limit) else return []
  (@transfer, @answer) = (sender, packet)
  @answer
}

pub fn Client.ask(edit self, request: [u8], limit: Duration = promptly) -> List<u8> {
  @send_request(request)
  @take_answer(limit)
}

// Returns the packet that follows.
pub fn Client.acknowledge(self, number: Int, limit: Duration = promptly) -> List<u8> {
  @send(ack(number))
  @receive(limit)
}

// Goes on from the answer. Returns the release and the name of the whole file that came, or else
// the error's code.
pub fn Client.finish(self, pace: Duration = 0s) -> Text {
  var received = List<u8>(), packet = @answer
  loop {
    if error_code(packet) is some(code) { return "error {code}" }
    if packet[1] == 6 {
      @send(ack(0))
    } else if packet[3] == received.size / 512 + 1 {
      received.extend(packet[4..])
      pause(pace)
      @send(ack(packet[3]))
      if packet.size < 516 { break }
    }

    packet = receive_within(@socket, eventually)?.packet else panic("the next block never came")
  }

  text = received.utf8_lossy()
  words = text.words().list()
  expect text == contents(words[0], words[1])
  "{words[0]} {words[1]}"
}

// Sends a request from a new port, and expects an answer.
pub fn begin_with(device: Str, request: [u8], limit: Duration = promptly) -> Client {
  var client = new_client(device)
  expect not client.ask(request, limit).is_empty()
  client
}

pub fn begin(device: Str, name: Str, limit: Duration = promptly) -> Client {
  begin_with(device, read_request(name), limit)
}

pub fn fetch(device: Str, name: Str) -> Text { begin(device, name, eventually).finish() }

// Like `fetch`, with any request, and from this port.
pub fn Client.fetch(edit self, request: [u8]) -> Text {
  expect not @ask(request, eventually).is_empty()
  @finish()
}
