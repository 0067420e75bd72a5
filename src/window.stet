// Decides which blocks of a transfer go out and when, by RFC 7440. It does no input or output.
// Blocks are counted from 1 with no upper limit, and only their numbers on the wire wrap around.

// This keeps a burst to 33 KB, which a switch's buffer can be expected to hold.
pub const max_size = 64

const resend_timeout = 1s
const max_attempts = 10

// An acknowledgment from the middle of a window may have others right behind it, as when a device
// acknowledges every block. Waiting for a pause lets one burst answer them all.
const settle_time = 20ms

pub type WindowSize = Int where 1 <= it <= max_size

// The blocks from `first` to `last`, which are sent back to back.
pub data Burst { first: Int, last: Int }

pub type Step = send(Burst) | wait(Duration) | finish | give_up

pub type Window {
  size: WindowSize,
  last_block: Int,
  acknowledged: Int = 0,  // The device has every block up to this one.
  sent: Int = 0,  // No later block has been sent.
  attempts: Int = 0,  // how many bursts have gone out since `acknowledged` last moved
  due: MonotonicTime = MonotonicTime.distant_past(),  // when the next burst goes out
}

pub fn Window.new(size: WindowSize, last_block: Int) -> Window {
  require last_block >= 1

  Window { size, last_block }
}

pub fn Window.next_step(self, now: MonotonicTime) -> Step {
  if @acknowledged == @last_block { return :finish }
  if now < @due { return :wait(@due - now) }
  if @attempts == max_attempts { return :give_up }
  :send(Burst { first: @acknowledged + 1, last: @window_end() })
}

fn Window.window_end(self) -> Int { min(@acknowledged + @size, @last_block) }

// Records that the burst from `next_step` has gone out. `now` is when the sending ended, so that a
// slow disk doesn't use up the device's time to answer.
pub fn Window.mark_sent(edit self, now: MonotonicTime) {
  @sent = @window_end()
  @attempts += 1
  @due = now + resend_timeout
}

// Takes in an acknowledgment. One that isn't for a block in flight changes nothing, not even a
// timer: answering duplicates would double the traffic for the rest of the file (RFC 1123,
// 4.2.3.1).
pub fn Window.acknowledge(edit self, number: u16, now: MonotonicTime) {
  block = @block_in_flight(number) else return
  @acknowledged = block
  @attempts = 0
  @due = if block == @sent { now } else { now + settle_time }
}

// Finds the block with this number on the wire, among those that are sent and not acknowledged.
fn Window.block_in_flight(self, number: u16) -> Int? {
  distance = (Int(number) - @acknowledged).floor_mod(1 << 16)
  if 1 <= distance <= @sent - @acknowledged { @acknowledged + distance } else { none }
}
