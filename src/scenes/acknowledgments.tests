// What's sent after acknowledgments that are lost, repeated, stale or a stranger's, or after none.
import server/scenarios { checkpoint }
import ../kit/client { begin, begin_window, begin_with, block, blocks, new_client, one_timeout }
import ../kit/site { with_server }
import ../kit/wire { error_code, option_ack, window_request }

with scenarios

test "lost options are sent again" {
  with_server(() => {
    client = begin_with("a", window_request("k", 4))
    expect client.burst(one_timeout) == [option_ack(4)]
    expect client.burst_after(0) == blocks("v1", 1, 4)
  })
}

test "after a loss, sending resumes just past the last acknowledged block" {
  with_server(() => {
    client = begin_window("a", "v1")
    expect client.burst_after(2) == blocks("v1", 3, 6)
    expect client.burst(one_timeout) == blocks("v1", 3, 6)
  })
}

test "duplicate, stale and premature acknowledgments get no answer, and skip nothing" {
  with_server(() => {
    client = begin_window("a", "v1")
    expect client.burst_after(4) == blocks("v1", 5, 8)
    for number in [4, 4, 4, 2, 0, 9, 10] { expect client.acknowledge(number).is_empty() }
    expect client.burst(one_timeout) == blocks("v1", 5, 8)
  })
}

test "duplicate acknowledgments don't keep a transfer alive" {
  with_server(() => {
    since = checkpoint()
    client = begin_window("a", "v1")
    while checkpoint().at - since.at < 11_000 { _ = client.acknowledge(0) }
    expect since.was_logged("went silent")
  })
}

test "a silent device gets ten attempts and is dropped, while another is served" {
  with_server(() => {
    since = checkpoint()
    silent = begin("a", "k")
    expect silent.answer == block("v1", 1)
    other = begin("a", "k")
    expect other.answer == block("v1", 1)
    other.expect_rest("v1", 1)

    for _ in 1..10 { expect silent.receive(one_timeout) == block("v1", 1) }
    expect silent.receive(20s).is_empty()
    expect since.was_logged("went silent")
  })
}

test "a stranger can neither advance a transfer nor end it" {
  with_server(() => {
    client = begin("a", "k")
    var stranger = new_client("a")
    stranger.transfer = client.transfer
    expect error_code(stranger.acknowledge(1)) == 5
    stranger.send([0, 5, 0, 0, 0])
    expect stranger.receive().is_empty()
    expect client.receive(one_timeout) == block("v1", 1)
    client.expect_rest("v1", 1)
  })
}

test "an error from the device ends its transfer" {
  with_server(() => {
    client = begin("a", "k")
    client.send([0, 5, 0, 3, 0])
    expect client.receive(20s).is_empty()
  })
}
