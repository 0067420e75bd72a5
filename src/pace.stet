// What's known of a device's speed, and the two waits that follow from it. One is the timeout. The
// other comes after an acknowledgment from the middle of a window, which may report a loss, or come
// from a slow device that has more to acknowledge. Only waiting tells those apart, so now and then
// that wait is a long one, and the device's pauses are remembered.
must only panic explicitly

// Waiting for a pause lets one burst answer a run of acknowledgments.
const shortest_wait = 20ms

// A slow device has to work through the repeats too. If they come faster than it can, it falls ever
// further behind. So the timeout follows the device, up to a limit that depends on its window.
const shortest_timeout = 1s
const longest_timeout_per_block = 300ms

// An answer that comes this soon after a burst is a quick device's.
const quick_answer_time = 100ms

// The latest attempt to send, of those since the device last made progress.
pub type Attempt = none_yet | first_burst | first_resend | later_resend

// An acknowledgment of a block that was in flight.
pub data Progress {
  follows: Attempt,
  stops_short: Bool,  // Later blocks are still in flight.
  is_whole_window: Bool,
}

pub type Pace {
  pub readonly timeout: Duration = shortest_timeout,

  // The longest time between two acknowledgments that made progress with no burst between them.
  pub readonly longest_pause: Duration = 0s,

  // How long the latest progress took, if it answered a first burst.
  pub readonly answer_time: Duration = 0s,

  // Whether the device has ever shown that it lost the end of a window.
  pub readonly has_lost_window_end: Bool = false,

  // The hasty bursts since the last whole window or long wait, and how many bring the next such
  // wait.
  pub readonly hasty_bursts: Size = 0,
  pub readonly max_hasty_bursts: Size = 3,

  // When the latest burst went out, when the device began that window, and when it last made
  // progress.
  pub readonly sent_at: MonotonicTime = MonotonicTime.distant_past(),
  pub readonly busy_since: MonotonicTime = MonotonicTime.distant_past(),
  pub readonly progress_at: MonotonicTime = MonotonicTime.distant_past(),
}
  claim @hasty_bursts <= @max_hasty_bursts and @max_hasty_bursts >= 3
  claim every method { @longest_pause >= old @longest_pause }

pub fn Pace.new() -> Pace {
  claim result.longest_pause == 0s and result.hasty_bursts == 0 and result.max_hasty_bursts == 3

  Pace {}
}

// Returns how long to wait for more, after progress that stopped short at this block.
pub fn Pace.wait_after(self, block: Int) -> Duration {
  proved require @timeout >= 1s
  claim 20ms <= result <= @timeout
  claim result >= @longest_pause * 2 or result == @timeout
  claim if @hasty_bursts > 0 { result >= @answer_time * 2 or result == @timeout }
  claim if block == 1 or @hasty_bursts == @max_hasty_bursts {
    result == @timeout
  } else {
    result == 20ms
      or result <= @longest_pause * 2
      or (@hasty_bursts > 0 and result <= @answer_time * 2)
  }

  // A device that begins with block 1 alone has either lost block 2 or acknowledges every block.
  if block == 1 or @hasty_bursts == @max_hasty_bursts { return @timeout }

  // One that stops short again may be slow, and then its next answer takes as long as this one.
  pause = if @hasty_bursts > 0 { max(@longest_pause, @answer_time) } else { @longest_pause }
  min(max(pause * 2, shortest_wait), @timeout)
}

pub fn Pace.note_progress(edit self, progress: Progress, window_size: Int, now: MonotonicTime) {
  if progress.follows is :none_yet { @longest_pause = max(@longest_pause, now - @progress_at) }

  // Such a device only stops short to report a loss.
  if progress.is_whole_window { @hasty_bursts = 0 }

  // After a timeout, there's no telling which burst is being answered.
  @answer_time = if progress.follows is :first_burst { now - @sent_at } else { 0s }

  // The time that a device spent waiting for a resend isn't its own slowness. But a slow one may
  // seem to have done that by chance, so the first time doesn't count.
  lost_end = @shows_lost_window_end(progress, now)
  began = if lost_end and @has_lost_window_end { @sent_at } else { @busy_since }
  @timeout = max(min((now - began) * 2, longest_timeout_per_block * window_size), shortest_timeout)
  if lost_end { @has_lost_window_end = true }
  @progress_at = now
}

// A device that loses the end of a window says nothing until it's sent again, so it looks as slow
// as the timeout is long. It shows itself by answering the first resend quickly, and stopping
// short.
fn Pace.shows_lost_window_end(self, progress: Progress, now: MonotonicTime) -> Bool {
  progress.follows is :first_resend and progress.stops_short and now - @sent_at < quick_answer_time
}

// Records a burst that began with nothing in flight.
pub fn Pace.note_fresh_burst(edit self, now: MonotonicTime) { (@sent_at, @busy_since) = (now, now) }

// Records a burst that followed a timeout.
pub fn Pace.note_resend(edit self, now: MonotonicTime) { @sent_at = now }

// Records a burst that answered an acknowledgment from the middle of a window.
pub fn Pace.note_hasty_burst(edit self, now: MonotonicTime) {
  @sent_at = now
  @busy_since = @progress_at  // A quick answer may be to the blocks that were still in flight.
  if @hasty_bursts < @max_hasty_bursts {
    @hasty_bursts += 1
  } else {
    // The long wait brought nothing, so the losses are real, and the next such wait can come later.
    @hasty_bursts = 0
    @max_hasty_bursts = Size.of(@max_hasty_bursts * 4) else @max_hasty_bursts
  }
}
