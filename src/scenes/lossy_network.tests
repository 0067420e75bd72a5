// These tests run the server's own loop against a model of a device, over a network that loses,
// repeats and delays packets. The device is written from RFC 7440, in each of the ways that clients
// read it.
import fake_net
import net
import sim
import system { FakeDisk, FakeLog }
import tasks
import ../boots { Boots }
import ../kit/wire { Datagram, ack, receive_burst, receive_within, window_request }
import ../server

with Boots = boots.Devices.new(none)
with fake_net
with Fs, Disk, FileInfo, FileControl = FakeDisk.new(), Log = FakeLog {}

const latency = 1ms
const device_timeout = 900ms

// What a device does about a block that it didn't expect.
type Habit =
  | reports_gaps  // It acknowledges once at a gap, and otherwise only after its timeout.
  | reports_all   // It acknowledges every time.
  | acks_all      // It does that, and acknowledges each expected block too.
  | acks_pairs    // The same, but it skips the odd blocks if its window's size is even.

type Delay = Int where 1 <= it <= 1500
type Fault = lose | repeat(ms: Delay) | delay(ms: Delay)
type Position = Int where 0 <= it < 100
type OfferedSize = Int where 1 <= it <= 64
type PauseLength = Int where 0 <= it <= 900
type PacketTime = Int where 0 <= it <= 150
type Stride = Int where 1 <= it <= 20

// A slow device pauses before it answers each block whose number is a multiple of `stride`, as if
// to write a page of flash. Meanwhile other packets wait their turn.
type Slowness { ms: PauseLength = 0, stride: Stride = 1, pauses_for_repeats: Bool = false }

type Device {
  habit: Habit,
  window_size: Int,
  last_block: Int,
  slowness: Slowness,
  busy_until: MonotonicTime = MonotonicTime.distant_past(),
  received: Int = 0,
  unacknowledged: Int = 0,
  has_reported_gap: Bool = false,
  answered_at: MonotonicTime = MonotonicTime.distant_past(),
}

// Returns when the device answers, if it does, which is by acknowledging all that it has received.
fn Device.receive(edit self, block: Int, arrival: MonotonicTime) -> MonotonicTime? {
  pauses =
    block % @slowness.stride == 0 and (block == @received + 1 or @slowness.pauses_for_repeats)
  now = max(arrival, @busy_until) + if pauses { 1ms * @slowness.ms } else { 0s }
  @busy_until = now

  var answers = true
  if block == @received + 1 {
    @received += 1
    @unacknowledged += 1
    @has_reported_gap = false
    count = if @habit is :acks_pairs { block } else { @unacknowledged }
    answers = count % blocks_per_answer(@habit, @window_size) == 0 or block == @last_block
  } else if @habit is :reports_gaps {
    is_new_gap = block > @received and not @has_reported_gap
    if is_new_gap { @has_reported_gap = true }
    answers = is_new_gap or now - @answered_at >= device_timeout
  }

  if not answers { return none }
  (@unacknowledged, @answered_at) = (0, now)
  now
}

fn blocks_per_answer(habit: Habit, window_size: Int) -> Int {
  match habit {
    :reports_gaps | :reports_all => window_size
    :acks_all => 1
    :acks_pairs => if window_size % 2 == 0 { 2 } else { 1 }
  }
}

type Packet = block(Int) | ack(Int)

// A fault strikes the packet at its position, counting those of both directions.
type Network {
  faults: Map<Int, Fault>,
  count: Int = 0,
  in_flight: List<(MonotonicTime, Packet)> = [],
}

fn Network.send(edit self, packet: Packet, now: MonotonicTime) {
  delays: List<Int> = match @faults.get(@count) {
    none => [0]
    some(:lose) => []
    some(:repeat(ms)) => [0, ms]
    some(:delay(ms)) => [ms]
  }

  @count += 1
  for ms in delays { @in_flight.push((now + latency + 1ms * ms, packet)) }
}

fn Network.next_arrival(self) -> MonotonicTime? { @in_flight.map(entry => entry.0).min() }

// Removes the next packet that has arrived by now.
fn Network.next(edit self, now: MonotonicTime) -> Packet? {
  at = try @in_flight.find_min_by(entry => entry.0)
  if @in_flight[at].0 > now { return none }
  @in_flight.remove(at).1
}

// Each block's contents tell its place in the file, even where its number has wrapped around.
fn contents_of(block: Int, last_block: Int) -> List<u8> {
  var contents = List<u8>()
  contents.put_be32(u32(block))
  if block < last_block { contents.grow_to(512, 0) }
  contents
}

// Returns the block that a packet holds. The answer to the options counts as block 0.
fn block_in(packet: [u8], last_block: Int) -> Int {
  if packet.be16(0) == 6 { return 0 }
  block = Int(packet.be32(4) else panic("neither options nor a block"))
  expect packet == concat([[0, 3], u16.wrap(block).be_bytes(), contents_of(block, last_block)])
  block
}

// Plays the device and its network until the server falls silent. Returns how many blocks it sent.
fn download(edit device: Device, edit network: Network) -> Int {
  socket = net.listen_udp("127.0.0.1", 0)
  _ = Udp.send(socket, "127.0.0.1", 69, window_request("fw", device.window_size))

  var transfer: net.Peer? = none, blocks_sent = 0
  loop {
    now = Clock.monotonic()
    match network.next(now) {
      some(:block(block)) => if device.receive(block, now) is some(answered_at) {
        network.send(:ack(device.received), answered_at)
      }
      some(:ack(block)) => {
        _ = Udp.reply(socket, transfer else panic("an answer to nothing"), ack(block))
      }
      none => {
        limit = network.next_arrival().map(arrival => arrival - now) else 20s
        Datagram { sender, packet } = receive_within(socket, limit) else {
          if network.in_flight.is_empty() { return blocks_sent }
          continue
        }

        transfer = sender
        block = block_in(packet, device.last_block)
        if block > 0 { blocks_sent += 1 }
        network.send(:block(block), Clock.monotonic())
      }
    }
  }
}

// Runs the server, with a file of this many blocks, until the device has finished with it.
fn serve_firmware<R: Owned>(last_block: Int, play_device: fn() -> R) -> R {
  var firmware = List<u8>()
  for block in 1..=last_block { firmware.append(contents_of(block, last_block)) }
  Fs.write_file("boot/current", "v1\n")
  Fs.write_file("boot/v1/fw", firmware)

  socket = net.listen_udp("127.0.0.1", 69)
  tasks.cancel_when(play_device, () => server.serve(socket, "127.0.0.1", "boot"))
}

// Runs a transfer to its end, and returns how many blocks were sent more than once.
fn resends(
  habit: Habit,
  size: OfferedSize,
  last_block: Int,
  faults: [(Position, Fault)],
  slowness: Slowness = Slowness {},
) -> Int {
  var device = Device { habit, window_size: size, last_block, slowness }
  var network = Network { faults: Map.of(faults, ((at, fault)) => (Int(at), fault)) }
  blocks_sent = serve_firmware(last_block, () => download(edit device, edit network))

  expect device.received == last_block and Log.lines.last()?.ends_with(": sent") == true
  blocks_sent - last_block
}

test "with no faults, nothing is sent twice, even where block numbers wrap around" {
  set_time_limit(120s)
  expect resends(each(Habit.all), each(1, 7, 16), each(1, 16, 66_000), []) == 0
}

// The file is far longer than the stretch in which faults strike, so an echo would show.
test "the whole file arrives, and each fault costs at most three windows of resends" (
  habit: Habit,
  size: OfferedSize,
  faults: List<(Position, Fault)>,
) {
  few_faults = faults.first_items(8)  // Ten in a row would rightly end the transfer.
  expect resends(habit, size, 500, few_faults) <= 3 * size * few_faults.size
}

test "one reordered block doesn't double the traffic for the rest of the file" {
  expect resends(:reports_all, 2, 500, [(2, :delay(1))]) == 3
}

test "a device that takes 25 ms over each block is sent each block once" {
  slowness = Slowness { ms: each(15, 25), pauses_for_repeats: each(false, true) }
  expect resends(:acks_all, 64, 201, [], slowness) == 0
}

test "a device that takes 25 ms over each packet gets its file, with a window of 64" {
  slowness = Slowness { ms: 25, pauses_for_repeats: true }
  expect resends(:reports_gaps, 64, 500, [], slowness) <= 3 * 64
}

test "one lost block doesn't end the transfer of a device that takes 40 ms over each packet" {
  slowness = Slowness { ms: 40, pauses_for_repeats: true }
  expect resends(:acks_all, 64, 500, [(6, :lose)], slowness) <= 6 * 64
}

test "a device that acknowledges each block at a steady pace is sent nothing twice" (
  size: OfferedSize,
  ms: PauseLength,
  pauses_for_repeats: Bool,
) {
  expect resends(:acks_all, size, 201, [], Slowness { ms, pauses_for_repeats }) == 0
}

// The file has 50 windows, so repeats that never died down would show.
test "a device that is slow over every packet gets its file, and the repeats die down" (
  habit: Habit,
  size: OfferedSize,
  ms: PacketTime,
) {
  expect resends(habit, size, 50 * size, [], Slowness { ms, pauses_for_repeats: true }) <= 20 * size
}

test "a slow device that acknowledges pairs isn't sent a window for each pair" {
  slowness = Slowness { ms: each(125, 150), pauses_for_repeats: true }
  expect resends(:acks_pairs, 8, 400, [], slowness) <= 3 * 8
}

test "an answer to an earlier burst doesn't make a slow device look quick" {
  slowness = Slowness { ms: 75, pauses_for_repeats: true }
  expect resends(:reports_gaps, 64, 500, [(51, :delay(576))], slowness) <= 20 * 64
}

test "a slow device isn't taken for a quick one because its answers follow resends by chance" {
  sim.set_max_delay(0ms)
  cases: List<(Habit, OfferedSize, PauseLength, (Position, Fault))> = [
    (:reports_gaps, 62, 75, (42, :lose)),
    (:reports_all, 42, 72, (15, :delay(300))),
    (:reports_all, 64, 68, (50, :delay(419))),
  ]
  (habit, size, ms, fault) = cases[each(0..3)]
  expect resends(habit, size, 500, [fault], Slowness { ms, pauses_for_repeats: true }) <= 20 * size
}

// A fault in the first window can double its time, so these devices are at least twice as quick.
test "the repeats die down after a slow device's faults too" (
  habit: Habit,
  size: OfferedSize,
  ms: PacketTime,
  fault: (Position, Fault),
) {
  slowness = Slowness { ms: PauseLength(ms / 2), pauses_for_repeats: true }
  expect resends(habit, size, 50 * size, [fault], slowness) <= 20 * size
}

test "a device that pauses now and then is sent at most three windows twice" (
  habit: Habit,
  size: OfferedSize,
  ms: PauseLength,
  stride: Stride,
) {
  // A whole second without an answer is a timeout, so share the time among one answer's blocks.
  slowness = Slowness { ms: PauseLength(ms / blocks_per_answer(habit, size)), stride }
  expect resends(habit, size, 500, [], slowness) <= 3 * size
}

test "a slow device's faults each cost at most three windows more" (
  size: OfferedSize,
  ms: PauseLength,
  faults: List<(Position, Fault)>,
) {
  few_faults = faults.first_items(8)
  expect resends(:acks_all, size, 500, few_faults, Slowness { ms })
    <= 3 * size * (few_faults.size + 1)
}

test "a device that pauses in only some of its windows isn't sent a window again for each pause" {
  expect resends(:acks_all, 3, 500, [], Slowness { ms: 25, stride: 4 }) <= 9
}

// Returns the blocks of the next burst, and who sent them. There are none after 5 seconds' silence.
fn next_burst(socket: net.Socket, last_block: Int) -> List<(Int, net.Peer)> {
  receive_burst(socket, 5s).map(heard => (block_in(heard.packet, last_block), heard.sender))
}

// Plays a quick device that keeps only the first packets of each burst. It acknowledges a whole
// window, a burst's first unexpected block, or 5 seconds' silence. Returns how long it needed.
fn time_with_buffer(size: Int, buffer: Int, answer_time: Duration, last_block: Int) -> Duration {
  sim.set_max_delay(0ms)
  serve_firmware(last_block, () => {
    began = Clock.monotonic()
    socket = net.listen_udp("127.0.0.1", 0)
    _ = Udp.send(socket, "127.0.0.1", 69, window_request("fw", size))
    (_, transfer) = next_burst(socket, last_block)[0]
    var received = 0, acknowledged = 0, answers = true
    while received < last_block {
      if answers {
        _ = tasks.sleep(answer_time)
        _ = Udp.reply(socket, transfer, ack(received))
        acknowledged = received
      }

      burst = next_burst(socket, last_block)
      answers = burst.is_empty()
      for (block, _) in burst.first_items(buffer) {
        if block == received + 1 { received += 1 } else { answers = true }
      }

      if received == acknowledged + size { answers = true }
      expect Clock.monotonic() - began < 1h
    }

    Clock.monotonic() - began
  })
}

test "a quick device that keeps half of each window needs about a second for each" {
  expect time_with_buffer(64, 32, each(5ms, 10ms), 391) < 15s
}

type AnswerTime = Int where 0 <= it <= 90

// The file takes 30 bursts, so a wait that kept growing would show.
test "a quick device needs about a timeout for each bufferful, whatever its window and buffer" (
  size: OfferedSize,
  buffer: OfferedSize,
  ms: AnswerTime,
) {
  round = 1s + 1ms * (ms + 25)
  expect time_with_buffer(size, buffer, 1ms * ms, 30 * min(size, buffer)) <= round * 35
}
