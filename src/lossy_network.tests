// These tests run a Window against a model of a device, over a network that loses, repeats and
// delays packets. The device is written from RFC 7440, in each of the ways that clients read it.
import ./window { Window }

const latency = 1ms
const device_timeout = 900ms

// What a device does about a block that it didn't expect.
type Habit =
  | reports_gaps  // It acknowledges once at a gap, and otherwise only after its timeout.
  | reports_all   // It acknowledges every time.
  | acks_all      // It does that, and acknowledges each expected block too.

type Delay = Int where 1 <= it <= 1500
type Fault = lose | repeat(ms: Delay) | delay(ms: Delay)
type Position = Int where 0 <= it < 100
type OfferedSize = Int where 1 <= it <= 16

type Device {
  habit: Habit,
  window_size: Int,
  last_block: Int,
  received: Int = 0,
  unacknowledged: Int = 0,
  has_reported_gap: Bool = false,
  answered_at: MonotonicTime = MonotonicTime.distant_past(),
}

// Returns true if the device answers, which it does by acknowledging all that it has received.
fn Device.receive(edit self, block: Int, now: MonotonicTime) -> Bool {
  var answers = true
  if block == @received + 1 {
    @received += 1
    @unacknowledged += 1
    @has_reported_gap = false
    answers = @habit is :acks_all or @unacknowledged == @window_size or block == @last_block
  } else if @habit is :reports_gaps {
    is_new_gap = block > @received and not @has_reported_gap
    if is_new_gap { @has_reported_gap = true }
    answers = is_new_gap or now - @answered_at >= device_timeout
  }

  if answers { (@unacknowledged, @answered_at) = (0, now) }
  answers
}

type Packet = block(Int) | ack(Int)

// A fault strikes the packet at its position, counting those of both directions.
type Network {
  faults: Map<Int, Fault>,
  count: Int = 0,
  in_flight: List<(MonotonicTime, Packet)> = [],
}

fn Network.send(edit self, packet: Packet, now: MonotonicTime) {
  delays: List<Int> = match @faults.get(@count) {
    none => [0]
    some(:lose) => []
    some(:repeat(ms)) => [0, ms]
    some(:delay(ms)) => [ms]
  }

  @count += 1
  for ms in delays { @in_flight.push((now + latency + 1ms * ms, packet)) }
}

// Removes the next packet to arrive, if that's by the deadline.
fn Network.next(edit self, deadline: MonotonicTime) -> (MonotonicTime, Packet)? {
  at = try @in_flight.find_min_by(entry => entry.0)
  if @in_flight[at].0 > deadline { return none }
  @in_flight.remove(at)
}

// Runs a transfer to its end, and returns how many blocks were sent more than once.
fn resends(habit: Habit, size: OfferedSize, last_block: Int, faults: [(Position, Fault)]) -> Int {
  var window = Window.new(size, last_block)
  var device = Device { habit, window_size: size, last_block }
  var network = Network { faults: Map.of(faults, ((at, fault)) => (Int(at), fault)) }
  var now = Clock.monotonic(), blocks_sent = 0
  loop {
    match window.next_step(now) {
      :send_options => {
        network.send(:block(0), now)
        window.mark_sent(now)
      }
      :send(burst) => {
        for block in burst.first..=burst.last { network.send(:block(block), now) }
        blocks_sent += burst.last - burst.first + 1
        window.mark_sent(now)
      }
      :wait(limit) => {
        (arrival, packet) = network.next(now + limit) else {
          now += limit
          continue
        }

        now = arrival
        match packet {
          :ack(block) => window.acknowledge(u16.wrap(block), now)
          :block(block) => if device.receive(block, now) {
            network.send(:ack(device.received), now)
          }
        }
      }
      :finish => {
        expect device.received == last_block
        return blocks_sent - last_block
      }
      :give_up => panic("the server gave up on a device that was still there")
    }
  }
}

test "with no faults, nothing is sent twice, even where block numbers wrap around" {
  expect resends(each(Habit.all), each(1, 7, 16), each(1, 16, 66_000), []) == 0
}

// The file is far longer than the stretch in which faults strike, so an echo would show.
test "the whole file arrives, and each fault costs at most three windows of resends" (
  habit: Habit,
  size: OfferedSize,
  faults: List<(Position, Fault)>,
) {
  few_faults = faults.first_items(8)  // Ten in a row would rightly end the transfer.
  expect resends(habit, size, 500, few_faults) <= 3 * size * few_faults.size
}

test "one reordered block doesn't double the traffic for the rest of the file" {
  expect resends(:reports_all, 2, 500, [(2, :delay(1))]) == 3
}
