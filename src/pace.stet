// Decides how long to wait after an acknowledgment from the middle of a window. It may report a
// loss, or it may come from a slow device that has more to acknowledge. Only waiting tells those
// apart, so now and then the wait is a long one, and the device's pauses are remembered.
must only panic explicitly

// Waiting for a pause lets one burst answer a run of acknowledgments.
const shortest_wait = 20ms

pub type Pace {
  pub readonly longest_pause: Duration = 0s,  // of those that the device ended with no prompting
  pub readonly hasty_bursts: Size = 0,        // those since the last whole window or long wait
  pub readonly max_hasty_bursts: Size = 3,
}
  claim @hasty_bursts <= @max_hasty_bursts and @max_hasty_bursts >= 3
  claim every method { @longest_pause >= old @longest_pause }

pub fn Pace.new() -> Pace {
  claim result.longest_pause == 0s and result.hasty_bursts == 0 and result.max_hasty_bursts == 3

  Pace {}
}

// `block` is the one that was acknowledged. If that was the first answer to a burst, `answer_time`
// is how long it took.
pub fn Pace.wait_after(
  self,
  block: Int,
  answer_time: Duration,
  longest_wait: Duration,
) -> Duration {
  proved require longest_wait >= 1s
  claim 20ms <= result <= longest_wait
  claim result >= @longest_pause * 2 or result == longest_wait
  claim if @hasty_bursts > 0 { result >= answer_time * 2 or result == longest_wait }
  claim if block == 1 or @hasty_bursts == @max_hasty_bursts {
    result == longest_wait
  } else {
    result == 20ms
      or result <= @longest_pause * 2
      or (@hasty_bursts > 0 and result <= answer_time * 2)
  }

  // A device that begins with block 1 alone has either lost block 2 or acknowledges every block.
  if block == 1 or @hasty_bursts == @max_hasty_bursts { return longest_wait }

  // One that stops short again may be slow, and then its next answer takes as long as this one.
  pause = if @hasty_bursts > 0 { max(@longest_pause, answer_time) } else { @longest_pause }
  min(max(pause * 2, shortest_wait), longest_wait)
}

// Records the time between two acknowledgments that made progress with no burst between them.
pub fn Pace.note_pause(edit self, pause: Duration) { @longest_pause = max(@longest_pause, pause) }

// Records one acknowledgment for a whole window. Such a device only stops short to report a loss.
pub fn Pace.note_whole_window(edit self) { @hasty_bursts = 0 }

// Records a burst that answered an acknowledgment from the middle of a window.
pub fn Pace.note_hasty_burst(edit self) {
  if @hasty_bursts < @max_hasty_bursts {
    @hasty_bursts += 1
  } else {
    // The long wait brought nothing, so the losses are real, and the next such wait can come later.
    @hasty_bursts = 0
    @max_hasty_bursts = Size.of(@max_hasty_bursts * 4) else @max_hasty_bursts
  }
}
