// Takes requests at the server's port, and answers each in a task and from a socket of its own.
import io
import net
import system
import tasks
import ./admission { Admission, Ticket, Transfers }
import ./boots { Boots }
import ./checksums { Checksums }
import ./image { Image }
import ./links { BadLink }
import ./packets { Refusal }
import ./releases { NoRelease }
import ./transfer { Link }

data Datagram { device: net.Peer, packet: List<u8> }

// Returns when it's canceled, or if the socket fails.
pub fn serve(socket: net.Socket, host: Host, root: Path) {
  claim never uses files except [files.read]

  // Nothing is sent but by `answer`, and only in the way that its claims describe.
  claim never uses Udp except [Udp.receive, answer]
  claim before answer(_, _, served) { served == root }

  with Admission = Transfers.new(), Checksums = checksums.Lists.new() {
    tasks.workers<Datagram>(
      limits: tasks.request_limits,
      () => next_request(socket),
      datagram => answer(datagram, host, root),
    )
  }
}

fn next_request(socket: net.Socket) -> tasks.Next<Datagram> {
  var packet = List<u8>()
  match Udp.receive(socket, edit packet, packets.max_incoming_size) {
    :ok(_, device) if packets.is_request(packet) => :ok(Datagram { device, packet })
    :ok(_, _) | :refused | :timed_out => :not_yet
    :closed | :canceled | :malformed => :done
  }
}

fn answer(datagram: Datagram, host: Host, root: Path) {
  claim open_image.calls.size <= 1 and transfer.run.calls.size <= 1
  claim never uses Udp except [Udp.listen, Udp.receive, Udp.reply]

  // All the data that answers a request is from the file that was opened under its name.
  claim before Udp.reply(_, to, packet) {
    if packet.be16(0) == 3 {
      to == datagram.device and any open_image(_, _, in_root, name) returned image {
        in_root == root
          and packets.asks_for(datagram.packet, name)
          and any block in 1..=image.last_block() { transfer.carries(packet, image, block) }
      }
    }
  }

  // Whether it's part of a boot, and of which, goes by the sender's own visit.
  claim before open_image(_, own, _, _) {
    any Boots.arrive(address) returned arrived {
      address == datagram.device.endpoint()?.address and identical(arrived, own)
    }
  }

  // It isn't sent until the table of transfers agrees that no other file is going to that port.
  claim before transfer.run(_, image, _, _) { Admission.take_turn(_, image.file_id) returned :send }

  device = datagram.device.endpoint() else panic("a UDP sender has an address")
  ticket =
    Admission.admit(admission.Request { sender: device, packet: datagram.packet }) else return

  // This comes before the socket, so that a device keeps its boot while it asks a full server.
  visit = if packets.is_read_request(datagram.packet) { Boots.arrive(device.address) } else { none }
  socket = net.listen_udp(host, 0) catch e {
    return Log.line("{device}: no socket to answer from: {e}")  // The device will ask again.
  }

  link = Link { socket, device: datagram.device }
  request = packets.parse_request(datagram.packet) catch refusal {
    link.refuse(refusal)
    return Log.line("{device}: {refusal.message}")
  }

  subject: LogLine = "{device}: {request.file_name}"
  image = open_image(ticket, visit, root, request.file_name) catch e {
    (is_full, refusal) = match e {
      NoRelease(error) => (error.cause.reason is :too_many, Refusal.no_release)
      BadLink(_) => (false, Refusal.forbidden)
      io.Error(error) => (error.reason is :too_many, refusal_for(error.reason))
    }

    // A boot loader goes on to its next choice, and will ask for this one first when it restarts.
    if refusal is :not_found and visit is some(own) { Boots.confirm(own) }

    // A refusal would end the device's boot. If the server is only full, let the device ask again.
    if not is_full { link.refuse(refusal) }
    return Log.line("{subject}: {e}")
  }

  if not admission.wait_for_turn(ticket, image.file_id) {
    return Log.line("{subject} of {image.release}: ended before its turn")
  }

  outcome = transfer.run(link, image, request.window_size, ticket) catch e {
    link.refuse(:read_failed)
    return Log.line("{subject} of {image.release}: {e}")
  }

  Log.line("{subject} of {image.release}: {outcome.description}")
}

fn open_image(ticket: Ticket, visit: boots.Visit?, root: Path, file_name: Str) -> Image {
  claim releases.open_current.calls.size + boots.open.calls.size <= 1
  claim if succeeds and visit is none {
    any releases.open_current(in_root, name) returned image {
      in_root == root and name == file_name and identical(image, result)
    }
  }

  claim if succeeds and visit is some(own) {
    any boots.open(in_boot, in_root, name, _) returned image {
      identical(in_boot, own) and in_root == root and name == file_name and identical(image, result)
    }
  }

  match visit {
    some(in_boot) => boots.open(in_boot, root, file_name, () => Admission.begin_boot(ticket))
    none => releases.open_current(root, file_name)
  }
}

// What a device is told when its file can't be opened. A boot loader takes "not found" as a reason
// to try its next choice, so a failing disk must not be reported that way.
table refusal_for(reason: system.FsError) -> Refusal {
  :missing or :not_folder or :is_folder or :not_file => :not_found
  :invalid or :link or :denied => :forbidden
  else                         => :read_failed
}
