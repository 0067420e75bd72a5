// Takes requests at the server's port, and answers each in a task and from a socket of its own.
import addr
import io
import net
import tasks
import ./admission { Admission, Ticket, Transfers }
import ./boots { Boots }
import ./checksums { Checksums }
import ./image { Image }
import ./links { BadLink }
import ./packets { OfferedSize, Refusal }
import ./refusals
import ./releases { NoRelease }
import ./transfer { Link }

data Datagram { device: net.Peer, packet: List<u8> }

// A request's places in the tables of transfers and of boots, which it keeps until it's answered.
type Caller { device: addr.Endpoint, ticket: Ticket, visit: boots.Visit? }

// Returns when it's canceled, or if the socket fails.
pub fn serve(socket: net.Socket, host: Host, root: Path) {
  claim never uses files except [files.read]

  // Nothing is sent but by `answer`, and only in the way that its claims describe.
  claim never uses Udp except [Udp.receive, answer]
  claim before answer(_, _, served) { served == root }

  with Admission = Transfers.new(), Checksums = checksums.Lists.new() {
    tasks.workers<Datagram>(
      limits: tasks.request_limits,
      () => next_request(socket),
      datagram => answer(datagram, host, root),
    )
  }
}

fn next_request(socket: net.Socket) -> tasks.Next<Datagram> {
  var packet = List<u8>()
  match Udp.receive(socket, edit packet, packets.max_incoming_size) {
    :ok(_, device) if packets.is_request(packet) => :ok(Datagram { device, packet })
    :ok(_, _) | :refused | :timed_out => :not_yet
    :closed | :canceled | :malformed => :done
  }
}

fn answer(datagram: Datagram, host: Host, root: Path) {
  claim Caller.open_image.calls.size <= 1 and transfer.run.calls.size <= 1
  claim never uses Udp except [Udp.listen, Udp.receive, Udp.reply]

  // All the data that answers a request is from the file that was opened under its name.
  claim before Udp.reply(_, to, packet) {
    if packet.be16(0) == 3 {
      to == datagram.device
        and any Caller.open_image(_, in_root, name) returned image {
          in_root == root
            and packets.asks_for(datagram.packet, name)
            and any block in 1..=image.last_block() { transfer.carries(packet, image, block) }
        }
    }
  }

  // Whether it's part of a boot, and of which, goes by the sender's own visit.
  claim before Caller.open_image(caller, _, _) {
    any Boots.arrive(address) returned arrived {
      address == datagram.device.endpoint()?.address and identical(arrived, caller.visit)
    }
  }

  // It isn't sent until the table of transfers agrees that no other file is going to that port.
  claim before transfer.run(_, image, _, _) { Admission.take_turn(_, image.file_id) returned :send }

  caller = admit(datagram) else return
  Log.line(caller.respond(datagram, host, root))
}

// Returns none for a request that should be ignored.
fn admit(datagram: Datagram) -> Caller? {
  device = datagram.device.endpoint() else panic("a UDP sender has an address")
  ticket = try Admission.admit(admission.Request { sender: device, packet: datagram.packet })

  // This comes before the socket, so that a device keeps its boot while it asks a full server.
  visit = if packets.is_read_request(datagram.packet) { Boots.arrive(device.address) } else { none }
  Caller { device, ticket, visit }
}

// Sends the file or a refusal, and returns the request's line for the log.
fn Caller.respond(self, datagram: Datagram, host: Host, root: Path) -> LogLine {
  socket = net.listen_udp(host, 0) catch e {
    return "{@device}: no socket to answer from: {e}"  // The device will ask again.
  }

  link = Link { socket, device: datagram.device }
  request = packets.parse_request(datagram.packet) catch refusal {
    link.refuse(refusal)
    return "{@device}: {refusal.message}"
  }

  image = @open_image(root, request.file_name) catch e {
    refusal = match e {
      NoRelease(error) => refusals.for_release(error.cause.reason)
      BadLink(_) => some(Refusal.forbidden)
      io.Error(error) => refusals.for_file(error.reason)
    }

    if refusal is some(told) { link.refuse(told) }
    return "{@device}: {request.file_name}: {e}"
  }

  ending = @send(link, image, request.window_size)
  "{@device}: {request.file_name} of {image.release}: {ending}"
}

fn Caller.open_image(self, root: Path, file_name: Str) -> Image {
  claim releases.open_current.calls.size + boots.wait_for_turn.calls.size <= 1
  claim if succeeds and @visit is none {
    any releases.open_current(in_root, name) returned image {
      in_root == root and name == file_name and identical(image, result)
    }
  }

  claim if succeeds and @visit is not none {
    any releases.open_pinned(in_root, _, name) returned image {
      in_root == root and name == file_name and identical(image, result)
    }
  }

  claim before Boots.begin(_, _, _, _) {
    @visit is some(own) and Boots.take_turn(own, _, _) returned :begin
  }

  // The release is the one that the table gave, or a new boot's. That boot is in the table, and so
  // is listed, before the pointer is read for the last time.
  claim before releases.open_pinned(_, release, _) {
    (@visit is some(own) and Boots.take_turn(own, _, _) returned :join(release))
      or (last Boots.begin(_, _, begun, _) returned _
        and begun == release
        and after Boots.begin(_, _, _, _) returned _ { io.Folder.read_text returned _ })
  }

  visit = @visit else return releases.open_current(root, file_name)
  match boots.wait_for_turn(visit, file_name) {
    :join(release) => releases.open_pinned(root, release, file_name)
    :begin => {
      Admission.begin_boot(@ticket)
      boots.open_first_file(visit, root, file_name)
    }
    :wait => fail io.error(root, :canceled)
  }
}

// Returns how the transfer ended.
fn Caller.send(self, link: Link, image: Image, offered_size: OfferedSize?) -> LogLine {
  if not admission.wait_for_turn(@ticket, image.file_id) { return "ended before its turn" }
  outcome = transfer.run(link, image, offered_size, @ticket) catch e {
    link.refuse(:read_failed)
    return "{e}"
  }

  "{outcome.description}"
}
