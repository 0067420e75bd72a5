// These tests run the real main on a simulated network, disk and clock. They spell packets out by
// hand, so that they share no mistake with the server.
import server/scenarios { checkpoint, send_sigterm, udp_connect_to, write_bytes }

with scenarios

const server_port: net.Port = 8090

fn with_server(scene: fn()) {
  scenarios.run(main, settings: ["serve", "--host", "127.0.0.1", "--port", "8090"], scene)
}

fn read_request(name: Str) -> List<u8> { concat([[0, 1], "{name}\0octet\0"]) }

// Sends a packet to the server's port, and returns the first reply, which is empty if none came.
fn ask(device: Str, packet: [u8]) -> List<u8> {
  udp_connect_to(device, server_port)
  write_bytes(device, packet, 100ms).bytes()
}

fn error_code(packet: [u8]) -> u16? {
  if packet.be16(0) == 5 { packet.be16(2) } else { none }
}

test "a request that can't be served is refused with the protocol's code" {
  with_server(() => {
    expect error_code(ask("a", read_request("missing"))) == 1
    expect error_code(ask("a", concat([[0, 2], "fw\0octet\0"]))) == 2
    expect error_code(ask("a", concat([[0, 1], "fw\0netascii\0"]))) == 4
    expect error_code(ask("a", concat([[0, 1], "fw"]))) == 4
  })
}

test "a packet that isn't a request gets no reply" {
  with_server(() => {
    expect ask("a", [0, 5, 0, 0, 0]).is_empty()
    expect ask("a", [0, 4, 0, 1]).is_empty()
    expect ask("a", [0]).is_empty()
  })
}

test "the server stops cleanly when it's told to" {
  with_server(() => {
    since = checkpoint()
    send_sigterm()
    expect since.exit_codes() == [0]
  })
}
