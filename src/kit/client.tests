// The devices of a simulated site. Each has a machine of its own, and a client is one of its ports.
import net
import server/scenarios { host }
import ./site { contents, pause }
import ./wire {
  Datagram, ack, error_code, option_ack, read_request, receive_burst, receive_within,
  window_request,
}

// An answer that takes longer than this doesn't count as coming at once.
const promptly = 50ms

// The time until a resend. That's a second, and the server's simulated sending takes 2 ms.
pub const one_timeout = 1003ms

// For a test that doesn't mind when an answer comes.
pub const eventually = 5s

// `answer` is the first packet that followed its latest answered request, and `transfer` sent it.
pub data Client {
  device: Text,
  socket: net.Socket,
  transfer: net.Peer? = none,
  answer: List<u8> = [],
}

pub fn new_client(device: Str) -> Client {
  Client { device, socket: host(device).run_function(() => net.listen_udp("0.0.0.0", 0)) }
}

// Sends a packet to the server's own port.
pub fn Client.send_request(self, request: [u8]) {
  host(@device).run_function(() => { _ = Udp.send(@socket, "10.0.0.1", 8090, request) })
}

// Sends a packet to the transfer's port.
pub fn Client.send(self, packet: [u8]) {
  _ = Udp.reply(@socket, @transfer else panic("no request was answered"), packet)
}

// Returns the next packet from any sender, which is empty if none comes in time.
pub fn Client.receive(self, limit: Duration = promptly) -> List<u8> {
  receive_within(@socket, limit)?.packet else []
}

// Returns all that has come by the end of this time.
pub fn Client.listen(self, time: Duration) -> List<Datagram> {
  end = Clock.monotonic() + time
  var heard = List<Datagram>()
  while receive_within(@socket, end - Clock.monotonic()) is some(next) { heard.push(next) }
  heard
}

// Like `receive`, but takes the packet for the answer to a request.
pub fn Client.take_answer(edit self, limit: Duration = promptly) -> List<u8> {
  Datagram { sender, packet } = receive_within(@socket, limit) else return []
  (@transfer, @answer) = (sender, packet)
  @answer
}

pub fn Client.ask(edit self, request: [u8], limit: Duration = promptly) -> List<u8> {
  @send_request(request)
  @take_answer(limit)
}

// Returns the packet that follows.
pub fn Client.acknowledge(self, number: Int, limit: Duration = promptly) -> List<u8> {
  @send(ack(number))
  @receive(limit)
}

// Goes on from the answer. Returns the release and the name of the whole file that came, or else
// the error's code.
pub fn Client.finish(self, pace: Duration = 0s) -> Text {
  var received = List<u8>(), packet = @answer
  loop {
    if error_code(packet) is some(code) { return "error {code}" }
    if packet[1] == 6 {
      @send(ack(0))
    } else if packet[3] == received.size / 512 + 1 {
      received.extend(packet[4..])
      pause(pace)
      @send(ack(packet[3]))
      if packet.size < 516 { break }
    }

    packet = receive_within(@socket, eventually)?.packet else panic("the next block never came")
  }

  text = received.utf8_lossy()
  words = text.words().list()
  expect text == contents(words[0], words[1])
  "{words[0]} {words[1]}"
}

// Sends a request from a new port, and expects an answer.
pub fn begin_with(device: Str, request: [u8], limit: Duration = promptly) -> Client {
  var client = new_client(device)
  expect not client.ask(request, limit).is_empty()
  client
}

pub fn begin(device: Str, name: Str, limit: Duration = promptly) -> Client {
  begin_with(device, read_request(name), limit)
}

pub fn fetch(device: Str, name: Str) -> Text { begin(device, name, eventually).finish() }

// Like `fetch`, with any request, and from this port.
pub fn Client.fetch(edit self, request: [u8]) -> Text {
  expect not @ask(request, eventually).is_empty()
  @finish()
}

// A data packet of the release's `k`.
pub fn block(release: Str, number: Int) -> List<u8> {
  concat([[0, 3, 0, u8(number)], contents(release, "k")[(number - 1) * 512..].first_bytes(512)])
}

pub fn blocks(release: Str, first: Int, last: Int) -> List<List<u8>> {
  List.filled_by(last - first + 1, i => block(release, first + i))
}

pub fn Client.burst(self, limit: Duration = promptly) -> List<List<u8>> {
  receive_burst(@socket, limit).map(datagram => datagram.packet)
}

pub fn Client.burst_after(self, acknowledged: Int, limit: Duration = promptly) -> List<List<u8>> {
  @send(ack(acknowledged))
  @burst(limit)
}

// Asks for `k` with a window of four blocks, and expects the release's first four.
pub fn begin_window(device: Str, release: Str) -> Client {
  client = begin_with(device, window_request("k", 4))
  expect client.answer == option_ack(4) and client.burst_after(0) == blocks(release, 1, 4)
  client
}

// Acknowledges this block and each one after it, and expects just the rest of the release's `k`.
pub fn Client.expect_rest(self, release: Str, acknowledged: Int, limit: Duration = promptly) {
  for number in acknowledged..10 {
    expect @acknowledge(number, limit) == block(release, number + 1)
  }

  expect @acknowledge(10, limit).is_empty()
}
