fn at(elapsed: Duration) -> MonotonicTime { MonotonicTime.distant_past() + 1h + elapsed }

// Takes the next step at this time, and returns the first and last block if it sends any.
fn Window.send_at(edit self, elapsed: Duration) -> (Int, Int)? {
  :send(burst) = @next_step(at(elapsed)) else return none
  @mark_sent(at(elapsed))
  (burst.first, burst.last)
}

// A window whose options the device has acknowledged.
fn negotiated(size: OfferedSize, last_block: Int) -> Window {
  var window = Window.new(size, last_block)
  window.mark_sent(at(0s))
  window.acknowledge(0, at(0s))
  window
}

test "no data goes out until the options are acknowledged" {
  var window = Window.new(4, 100)
  expect window.next_step(at(0s)) == :send_options
  window.mark_sent(at(0s))
  window.acknowledge(1, at(0s))
  expect window.next_step(at(1s)) == :send_options
  window.acknowledge(0, at(1s))
  expect window.send_at(1s) == (1, 4)
}

test "each window follows the acknowledgment of the one before" {
  var window = negotiated(4, 6)
  expect window.send_at(0s) == (1, 4)
  expect window.next_step(at(1ms)) == :wait(999ms)
  window.acknowledge(4, at(1ms))
  expect window.send_at(1ms) == (5, 6)
  window.acknowledge(6, at(2ms))
  expect window.next_step(at(2ms)) == :finish
}

test "after a loss, sending resumes just past the last acknowledged block" {
  var window = negotiated(4, 100)
  expect window.send_at(0s) == (1, 4)
  window.acknowledge(2, at(0s))
  expect window.send_at(20ms) == (3, 6)
  expect window.send_at(1020ms) == (3, 6)
}

test "an acknowledgment of just the repeated blocks brings only new ones, until the timeout" {
  var window = negotiated(4, 100)
  expect window.send_at(0s) == (1, 4)
  window.acknowledge(2, at(0s))
  expect window.send_at(20ms) == (3, 6)
  window.acknowledge(4, at(20ms))
  expect window.send_at(40ms) == (7, 8)
  expect window.send_at(1040ms) == (5, 8)
}

test "a run of acknowledgments is answered by one burst" {
  var window = negotiated(8, 100)
  expect window.send_at(0s) == (1, 8)
  for number in 1..=5 {
    window.acknowledge(u16(number), at(10ms * number))
    expect window.send_at(10ms * number + 9ms) is none
  }

  expect window.send_at(70ms) == (6, 13)
}

test "a duplicate, stale or premature acknowledgment changes nothing" {
  var window = negotiated(4, 100)
  _ = window.send_at(0s)
  window.acknowledge(4, at(0s))
  expect window.send_at(0s) == (5, 8)

  before = window
  for number in [4, 3, 0, 9, 100, 65_535] { window.acknowledge(u16(number), at(500ms)) }
  expect window == before
}

test "a silent device is given up on after ten attempts, and progress starts the count again" {
  var window = negotiated(4, 100)
  for second in 0..10 { expect window.send_at(1s * second) == (1, 4) }
  window.acknowledge(4, at(9.5s))
  for attempt in 0..10 { expect window.send_at(10s + 1.2s * attempt) == (5, 8) }
  expect window.next_step(at(21.5s)) == :wait(500ms)
  expect window.next_step(at(22s)) == :give_up
}

test "a withheld burst uses up an attempt, and its blocks can't be acknowledged" {
  var window = negotiated(4, 100)
  _ = window.send_at(0s)
  window.acknowledge(2, at(0s))
  for second in 1..=10 { window.mark_withheld(at(1s * second)) }
  window.acknowledge(6, at(10s))
  expect window.next_step(at(11s)) == :give_up
  window.acknowledge(4, at(10.5s))
  expect window.send_at(10.5s) == (5, 8)
}

test "the timeout is twice what the last window took, within the limits for its size" {
  for (size, took, timeout) in [(64, 400ms, 1s), (64, 1.6s, 3.2s), (64, 9.9s, 19.2s), (1, 5s, 1s)] {
    var window = negotiated(OfferedSize(size), 1000)
    _ = window.send_at(0s)
    window.acknowledge(u16(size), at(took))
    _ = window.send_at(took)
    expect window.next_step(at(took)) == :wait(timeout)

    window.acknowledge(u16(2 * size), at(took))
    _ = window.send_at(took)
    expect window.next_step(at(took)) == :wait(1s)
  }
}

test "a device that keeps needing a resend to prompt it goes back to a second, even after a loss" {
  var window = negotiated(8, 1000), elapsed = 0s, timeouts = List<Duration>()
  for round, resends in [1, 1, 1, 2, 1] {
    elapsed += 10s
    _ = window.send_at(elapsed)
    for _ in 0..resends {
      elapsed += window.pace.timeout
      expect window.send_at(elapsed) is not none
    }

    window.acknowledge(u16(3 * round + 3), at(elapsed))
    timeouts.push(window.pace.timeout)
  }

  expect timeouts == [2s, 1s, 1s, 2.4s, 1s]
}

test "block numbers go on from 65,535 to 0" {
  var window = Window { size: 4, last_block: 70_000, acknowledged: 65_533, sent: 65_533 }
  expect window.send_at(0s) == (65_534, 65_537)
  window.acknowledge(0, at(0s))
  expect window.send_at(20ms) == (65_537, 65_540)
  window.acknowledge(65_535, at(20ms))
  expect window.send_at(1020ms) == (65_537, 65_540)
}

// Acknowledges a block, sends the burst that follows, and returns how long that had to wait.
fn Window.wait_after(edit self, number: Int, edit elapsed: Duration) -> Duration {
  @acknowledge(u16(number), at(elapsed))
  wait = if @next_step(at(elapsed)) is :wait(limit) { limit } else { 0s }
  elapsed += wait
  expect @send_at(elapsed) is not none
  wait
}

test "a device that loses the end of every window is seldom kept waiting" {
  var window = negotiated(8, 1000), elapsed = 0s, long_waits = List<Int>()
  _ = window.send_at(0s)
  for round in 1..=100 {
    wait = window.wait_after(3 * round, edit elapsed)
    if wait == 1s { long_waits.push(round) } else { expect wait == 20ms }
  }

  expect long_waits == [4, 17, 66]
}

test "losses between whole windows are each answered in 20 ms" {
  var window = negotiated(8, 1000), elapsed = 0s
  _ = window.send_at(0s)
  for done in 0..500 by 10 {
    expect window.wait_after(done + 2, edit elapsed) == 20ms
    expect window.wait_after(done + 10, edit elapsed) == 0s
  }
}

test "a device that has paused is given twice as long from then on" {
  var window = negotiated(8, 100)
  _ = window.send_at(0s)
  window.acknowledge(1, at(0s))
  expect window.next_step(at(0s)) == :wait(1s)
  window.acknowledge(2, at(100ms))
  expect window.next_step(at(100ms)) == :wait(200ms)
  window.acknowledge(3, at(101ms))
  expect window.send_at(300ms) is none
  expect window.send_at(301ms) == (4, 11)
}
