// Decides which blocks of a transfer go out and when, by RFC 7440. It does no input or output.
// Blocks are counted from 1 with no upper limit, and only their numbers on the wire wrap around.
// The answer to a device's options is acknowledged as block 0, so it's treated as that block here.
must only panic explicitly

import ./pace { Attempt, Pace, Progress }
import ./packets { OfferedSize }

// This keeps a burst to 33 KB, which a switch's buffer can be expected to hold.
const max_size = 64

const max_attempts = 10

type WindowSize = Int where 1 <= it <= max_size

// The blocks from `first` to `last`, which are sent back to back.
pub data Burst { first: Int, last: Int }

pub type Step = send_options | send(Burst) | wait(Duration) | finish | give_up

pub type Window {
  pub readonly size: WindowSize,
  last_block: Int,
  pub readonly acknowledged: Int = 0,  // The device has every block up to this one.
  sent: Int = 0,  // No later block has been sent.
  last_resent: Int? = none,  // the last block that the latest burst repeated, if it repeated any
  attempts: Int = 0,  // how many bursts have been due since `acknowledged` last moved
  due: MonotonicTime = MonotonicTime.distant_past(),  // when the next burst goes out
  pace: Pace = Pace.new(),
}
  claim 1s <= @pace.timeout <= max(1s, 300ms * @size)
  claim 1 <= @last_block <= Size.max_items() and 0 <= @attempts <= max_attempts
  claim -1 <= @acknowledged <= @sent <= @window_end()
  claim if @attempts > 0 { not @is_echo() }
  claim every method { @last_block == old @last_block and @size == old @size }
  claim every method { @pace.longest_pause >= old @pace.longest_pause }

// `offered_size` is the device's window size option, if it sent one. It may be granted less.
pub fn Window.new(offered_size: OfferedSize?, last_block: Int) -> Window {
  require 1 <= last_block <= Size.max_items()
  claim result.last_block == last_block and result.sent == result.acknowledged <= 0
  claim result.size == min(offered_size else 1, 64)
    and result.attempts == 0
    and result.pace.timeout == 1s
  claim result.acknowledged == if offered_size is none { 0 } else { -1 }

  size = offered_size else return Window { size: 1, last_block }
  Window { size: min(size, max_size), last_block, acknowledged: -1, sent: -1 }
}

pub fn Window.next_step(self, now: MonotonicTime) -> Step {
  claim (result is :finish) == (@acknowledged == @last_block)
  claim (result is :wait(_)) == (@acknowledged < @last_block and now < @due)
  claim (result is :give_up) == (@acknowledged < @last_block and now >= @due and @attempts == 10)
  claim if result is :send_options { @acknowledged == -1 }
  claim if result is :wait(limit) { now + limit == @due }

  // A burst leaves no gap, and stays inside the window and the file.
  claim if result is :send(burst) {
    1 <= burst.first <= @sent + 1
      and @acknowledged < burst.first <= burst.last
      and burst.last == min(@acknowledged + @size, @last_block)
  }

  // One that repeats anything, or follows a timeout, starts just past the last acknowledged block.
  claim if result is :send(burst) and (burst.first <= @sent or @attempts > 0) {
    burst.first == @acknowledged + 1
  }

  if @acknowledged == @last_block { return :finish }
  if now < @due { return :wait(@due - now) }
  if @attempts == max_attempts { return :give_up }
  if @acknowledged < 0 { return :send_options }
  :send(Burst {
    first: if @is_echo() { @sent + 1 } else { @acknowledged + 1 },
    last: @window_end(),
  })
}

// Some devices answer a repeated block by acknowledging what they already had. Taking that for a
// loss would repeat more blocks, and so on to the end of the file. So when an acknowledgment stops
// just where the repeats did, only new blocks are sent. If it was a loss, the timeout mends it.
fn Window.is_echo(self) -> Bool { @last_resent == @acknowledged and @sent < @window_end() }

fn Window.window_end(self) -> Int {
  if @acknowledged < 0 { 0 } else { min(@acknowledged + @size, @last_block) }
}

// Records that what `next_step` asked for has gone out. `now` is when the sending ended, so that a
// slow disk doesn't use up the device's time to answer.
pub fn Window.mark_sent(edit self, now: MonotonicTime) {
  proved require @attempts < max_attempts
  claim @acknowledged == old @acknowledged and @attempts == old @attempts + 1
  claim @pace.timeout == old @pace.timeout and @due == now + @pace.timeout
  claim @pace.sent_at == now
  claim if old @attempts == 0 {
    @pace.busy_since == now or @pace.busy_since == @pace.progress_at
  } else {
    @pace.busy_since == old @pace.busy_since
  }

  claim every earlier: MonotonicTime {
    if (old self).next_step(earlier) is :send(burst) { @sent == burst.last }
  }

  claim every earlier: MonotonicTime {
    if (old self).next_step(earlier) is :send_options { @sent == 0 }
  }

  // Each burst that cuts in on a window counts toward the next long wait.
  claim if old @attempts == 0
      and @acknowledged < old @sent
      and old @pace.hasty_bursts < old @pace.max_hasty_bursts {
    @pace.hasty_bursts == old @pace.hasty_bursts + 1
      and @pace.max_hasty_bursts == old @pace.max_hasty_bursts
  }

  if @attempts > 0 {
    @pace.note_resend(now)
  } else if @acknowledged < @sent {
    @pace.note_hasty_burst(now)
  } else {
    @pace.note_fresh_burst(now)
  }

  @last_resent = if @acknowledged < @sent and not @is_echo() { @sent } else { none }
  @sent = @window_end()
  @attempts += 1
  @due = now + @pace.timeout
}

// Records that what `next_step` asked for was held back. That uses up an attempt, as a loss would.
pub fn Window.mark_withheld(edit self, now: MonotonicTime) {
  proved require @attempts < max_attempts
  claim @acknowledged == old @acknowledged and @sent == old @sent and @attempts == old @attempts + 1
  claim @pace.timeout == old @pace.timeout and @due == now + @pace.timeout

  @last_resent = none
  @attempts += 1
  @due = now + @pace.timeout
}

// Takes in an acknowledgment. One that isn't for a block in flight changes nothing, not even a
// timer: answering duplicates would double the traffic for the rest of the file (RFC 1123,
// 4.2.3.1).
pub fn Window.acknowledge(edit self, number: u16, now: MonotonicTime) {
  claim if (old self).is_in_flight(number) {
    old @acknowledged < @acknowledged and @acknowledged % 65_536 == number and @sent == old @sent
  } else {
    identical(self, old self)
  }

  // Whichever block the device meant, however stale, no later one is taken to have arrived.
  claim every meant: Int {
    if meant >= 0 and meant % 65_536 == number and meant > @sent - 65_536 {
      @acknowledged <= max(old @acknowledged, meant)
    }
  }

  // Progress starts the count of attempts again. The next burst follows at once if nothing is in
  // flight, and otherwise after the wait that suits the device.
  claim if @acknowledged > old @acknowledged {
    @attempts == 0
      and @pace.progress_at == now
      and @due == if @acknowledged == @sent { now } else { now + @pace.wait_after(@acknowledged) }
  }

  // That wait only goes by the time that an answer took if there was just one burst to answer.
  claim if @acknowledged > old @acknowledged {
    @pace.answer_time == if old @attempts == 1 { now - old @pace.sent_at } else { 0s }
  }

  // Within its window's limit, a device is given twice as long as it has just needed. One that was
  // quick goes back to a second, and so does one that has again lost the end of a window.
  claim if @acknowledged > old @acknowledged {
    needed = now - old @pace.busy_since
    lost_end = (old self).has_just_resent_once(now) and @acknowledged < @sent
    @pace.busy_since == old @pace.busy_since
      and @pace.has_lost_window_end == (old @pace.has_lost_window_end or lost_end)
      and if lost_end and old @pace.has_lost_window_end {
        @pace.timeout == 1s
      } else {
        min(needed * 2, 300ms * @size) <= @pace.timeout <= max(needed * 2, 1s)
      }
  }

  // Only a pause that the device ends with no prompting makes the server slower to answer it.
  claim @pace.longest_pause
    == if @acknowledged > old @acknowledged and old @attempts == 0 {
      max(old @pace.longest_pause, now - old @pace.progress_at)
    } else {
      old @pace.longest_pause
    }

  // A device that has just made progress is never given up on, nor left waiting past the timeout.
  claim every later: MonotonicTime {
    if @acknowledged > old @acknowledged {
      @next_step(later) is not :give_up
        and (later < now + @pace.timeout or @next_step(later) is not :wait(_))
    }
  }

  block = @block_in_flight(number) else return
  prove has_number(block, number)
  progress = Progress {
    follows: latest_attempt(@attempts),
    stops_short: block < @sent,
    is_whole_window: block == @acknowledged + @size,
  }

  @pace.note_progress(progress, @size, now)
  @acknowledged = block
  @attempts = 0
  @due = if progress.stops_short { now + @pace.wait_after(block) } else { now }
}

table latest_attempt(attempts: Int) -> Attempt {
  0    => :none_yet
  1    => :first_burst
  2    => :first_resend
  else => :later_resend
}

// Finds the block with this number on the wire, among those that are sent and not acknowledged.
fn Window.block_in_flight(self, number: u16) -> Int? {
  distance = (Int(number) - @acknowledged).floor_mod(1 << 16)
  if 1 <= distance <= @sent - @acknowledged { @acknowledged + distance } else { none }
}

spec fn Window.is_in_flight(self, number: u16) -> Bool {
  any block in @acknowledged + 1..@sent + 1 { has_number(block, number) }
}

// A burst and its first resend have gone out with no progress, the second under 100 ms ago.
spec fn Window.has_just_resent_once(self, now: MonotonicTime) -> Bool {
  @attempts == 2 and now - @pace.sent_at < 100ms
}

spec fn has_number(block: Int, number: u16) -> Bool { block % 65_536 == number }
