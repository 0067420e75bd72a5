// These tests run the real main on a simulated network, disk and clock.
import tasks
import server/scenarios { checkpoint, power_loss, send_sigterm, start, write_file }
import ./kit/client { Client, begin, block, new_client, one_timeout }
import ./kit/site { pause, promote, with_server }
import ./kit/wire { read_request }

with scenarios

test "a repeated request doesn't start a second transfer, of another release" {
  with_server(() => {
    var client = begin("a", "k")
    promote("v2")
    expect client.ask(read_request("k")).is_empty()
    expect client.burst(one_timeout) == [block("v1", 1)]
    client.expect_rest("v1", 1)
  })
}

test "a device that starts over is served at once" {
  with_server(() => {
    var client = begin("a", "k")
    abandoned = client.transfer
    expect client.acknowledge(1) == block("v1", 2)
    expect client.ask(read_request("k")) == block("v1", 1) and client.transfer != abandoned
  })
}

test "a device that starts over after a promotion isn't sent both releases at once" {
  with_server(() => {
    var client = begin("a", "k")
    expect client.acknowledge(1) == block("v1", 2)
    promote("v2")
    expect client.ask(read_request("k")).is_empty()
    for _ in 0..10 { expect client.receive(one_timeout) == block("v2", 1) }
    expect client.receive(20s).is_empty()
  })
}

test "a device that starts over doesn't wait behind another that did so first" {
  with_server(() => {
    var clients = List<Client>()
    for i in 0..2 {
      clients.push(begin("a", "k"))
      expect clients[i].acknowledge(1) == block("v1", 2)
      pause(200ms)
    }

    // The first one's old transfer is the first to end, whichever of them has waited longer.
    promote("v2")
    if each(true, false) { clients.reverse() }
    tasks.each(edit clients, (i, client) => {
      pause(50ms * i)
      expect client.ask(read_request("k"), limit: 1500ms) == block("v2", 1)
      for _ in 1..10 { expect client.receive(1100ms) == block("v2", 1) }
      expect client.receive(20s).is_empty()
    })
  })
}

test "a request that the network repeats after a promotion leaves the running transfer alone" {
  with_server(() => {
    var client = begin("a", "k")
    expect client.acknowledge(1) == block("v1", 2)
    promote("v2")
    expect client.ask(read_request("k")).is_empty()
    for number in 2..10 { expect client.acknowledge(number) == block("v1", number + 1) }
  })
}

test "a device whose last acknowledgment is lost doesn't get that file in place of its next" {
  with_server(() => {
    var client = new_client("a")
    write_file("boot/v1/menu", "x")
    expect client.ask(read_request("menu")) == [0, 3, 0, 1, 'x']
    expect client.ask(read_request("k")).is_empty()
    for _ in 0..10 { expect client.receive(one_timeout) == block("v1", 1) }
    expect client.receive(20s).is_empty()
  })
}

test "a device that has finished one file is sent its next at once" {
  with_server(() => {
    write_file("boot/v1/menu", "x")
    var client = begin("a", "menu")
    expect client.acknowledge(1).is_empty()
    expect client.ask(read_request("k")) == block("v1", 1)
  })
}

test "a device that was dropped can ask again" {
  with_server(() => {
    var client = begin("a", "k")
    for _ in 1..10 { expect client.receive(one_timeout) == block("v1", 1) }
    expect client.receive(2s).is_empty()
    expect client.ask(read_request("k")) == block("v1", 1)
  })
}

test "a promotion outlasts a power cut" {
  with_server(() => {
    promote("v2")
    power_loss()
    start([])
    expect begin("a", "k").answer == block("v2", 1)
  })
}

test "the server stops cleanly, without waiting for a transfer" {
  with_server(() => {
    _client = begin("a", "k")
    since = checkpoint()
    send_sigterm()
    expect since.exit_codes() == [0] and checkpoint().at - since.at < 500
  })
}
