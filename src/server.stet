// Takes requests at the server's port, and answers each in a task and from a socket of its own.
import net
import tasks
import ./packets { Refusal }

data Request { device: net.Peer, packet: List<u8> }

// Returns when it's canceled, or if the socket fails.
pub fn serve(socket: net.Socket, host: Host) {
  tasks.workers<Request>(
    limits: tasks.request_limits,
    () => next_request(socket),
    request => answer(request, host),
  )
}

fn next_request(socket: net.Socket) -> tasks.Next<Request> {
  var packet = List<u8>()
  match Udp.receive(socket, edit packet, packets.max_incoming_size) {
    :ok(_, device) if packets.is_request(packet) => :ok(Request { device, packet })
    :ok(_, _) | :refused | :timed_out => :not_yet
    :closed | :canceled | :malformed => :done
  }
}

fn answer(request: Request, host: Host) {
  socket = net.listen_udp(host, 0) catch e {
    // The device will ask again.
    return Log.line("no socket for a transfer: {e}")
  }

  _ = packets.parse_request(request.packet) catch refusal {
    _ = Udp.reply(socket, request.device, packets.error(refusal))
    return
  }

  _ = Udp.reply(socket, request.device, packets.error(:not_found))
}
