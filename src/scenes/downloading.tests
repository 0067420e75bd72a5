// A file arrives whole, a block or a window at a time.
import server/scenarios { checkpoint, write_file }
import ../kit/client { begin, begin_window, begin_with, block, blocks }
import ../kit/site { contents, with_server }
import ../kit/wire { option_ack, read_request, window_request }

with scenarios

test "a file arrives one block at a time" {
  with_server(() => {
    since = checkpoint()
    client = begin("a", each("k", "/k"))
    expect client.answer == block("v1", 1)
    client.expect_rest("v1", 1)
    expect client.receive(20s).is_empty()
    expect since.was_logged("k of v1: sent")
  })
}

test "a file that fills its last block ends with an empty one" {
  with_server(() => {
    write_file("boot/v1/board/empty", "")
    expect begin("a", "board/empty").answer == [0, 3, 0, 1]

    write_file("boot/v1/full", contents("v1", "k")[..512])
    client = begin("a", "full")
    expect client.answer == block("v1", 1) and client.acknowledge(1) == [0, 3, 0, 2]
  })
}

test "a file arrives a window at a time" {
  with_server(() => {
    client = begin_window("a", "v1")
    expect client.burst_after(4) == blocks("v1", 5, 8)
    expect client.burst_after(8) == blocks("v1", 9, 10)
    expect client.burst_after(10, limit: 20s).is_empty()
  })
}

test "the window is at most 64 blocks, and other options are declined" {
  with_server(() => {
    clients = [
      window_request("k", 1),
      window_request("k", 65_535),
      concat([window_request("k", 8), "blksize\01428\0"]),
      concat([read_request("k"), "tsize\00\0"]),
      window_request("k", 0),
    ].map(request => begin_with("a", request))

    expect clients.map(client => client.answer)
      == [option_ack(1), option_ack(64), option_ack(8), block("v1", 1), block("v1", 1)]
  })
}
