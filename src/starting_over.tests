// These tests run the real main against a device that asks again from a port that it has used.
import net
import tasks
import server/scenarios { host, write_file }
import ./main
import ./site { Download, ask, contents, pause, read_request, receive, send_request }

with scenarios

// Starts a server on which v1 is current and v2 is staged. A release's `cfg` has one block.
fn with_server(options: Str = "", scene: fn()) {
  arguments = "serve --root boot --host 0.0.0.0 --port 8090 {options}"
  scenarios.run(
    main.main,
    settings: arguments.words().list(),
    files: [("boot/current", "v1\n")],
    () => {
      for release in ["v1", "v2"] {
        for name in ["k", "d", "r"] { write_file("boot/{release}/{name}", contents(release, name)) }
        write_file("boot/{release}/cfg", "{release} cfg")
      }

      pause(100ms)
      scene()
    },
  )
}

fn send(socket: net.Socket, request: [u8]) {
  host("a").run_function(() => send_request(socket, request))
}

// Returns the packets that have come by the end of this time, and who sent each.
fn listen(socket: net.Socket, time: Duration) -> List<(net.Peer, List<u8>)> {
  end = Clock.monotonic() + time
  var heard = List<(net.Peer, List<u8>)>()
  loop {
    var packet = List<u8>()
    :ok(_, sender) = tasks.limit_waits(
      end - Clock.monotonic(),
      () => Udp.receive(socket, edit packet, 516),
    ) else return heard
    heard.push((sender, packet))
  }
}

// Sends a request, and returns the next packet as the start of a download.
fn ask_from(take socket: net.Socket, request: [u8]) -> Download {
  send(socket, request)
  (server, packet) = receive(socket)
  Download { socket, server, packet }
}

fn acknowledge(socket: net.Socket, server: net.Peer, number: u8) {
  _ = Udp.reply(socket, server, [0, 4, 0, number])
}

test "a port isn't sent its previous file again while its next is being opened" {
  with_server(() => {
    Download { socket, .. } = ask("a", "cfg")
    pause(990ms)
    write_file("boot/v1/r", contents("v1", "r"))  // A request for a new file waits for 20 ms.
    expect ask_from(socket, read_request("r")).finish() == "v1 r"
  })
}

test "a port whose next request is refused is sent nothing more" {
  with_server(() => {
    Download { socket, .. } = ask("a", "cfg")
    refused = ask_from(socket, read_request("none"))
    expect refused.finish() == "error 1" and listen(refused.socket, 20s).is_empty()
  })
}

test "a port that asks for the same file again is sent nothing more of the first transfer" {
  with_server(() => {
    Download { socket, server, .. } = ask("a", "k")
    acknowledge(socket, server, 1)
    expect listen(socket, 500ms).size == 1
    second = ask_from(socket, read_request("k"))
    expect second.finish() == "v1 k" and listen(second.socket, 20s).is_empty()
  })
}

test "a device whose request the network repeats goes on with its transfer, even if it's slow" {
  with_server(() => {
    Download { socket, server, packet } = ask("a", "k")
    var received = copy packet[4..]
    pace = each(100ms, 2500ms)
    for number in 1..10 {
      acknowledge(socket, server, u8(number))
      if number == 1 {
        pause(10ms)
        send(socket, read_request("k"))
      }

      if number == 4 {
        _ = listen(socket, 10ms)  // Block 5 is lost.
        pause(1s)
      }

      (_, next) = listen(socket, pace).first_where(((sender, _)) => sender == server)
        else panic("the next block never came")
      expect next[3] == number + 1
      received.extend(next[4..])
    }

    expect received == contents("v1", "k").bytes
  })
}
