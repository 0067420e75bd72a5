// Sends one image to one device, as the window directs.
import net
import tasks
import ./admission { Admission, Ticket }
import ./image { Image }
import ./packets { OfferedSize, Refusal }
import ./window { Burst, Window }

// A transfer's own socket, and the device at the other end.
pub data Link { socket: net.Socket, device: net.Peer }

pub table Outcome | description: Literal {
  finished        | "sent"
  device_silent   | "dropped, since the device went silent"
  device_aborted  | "aborted by the device"
  superseded      | "dropped, since the device asked for another file"
  interrupted     | "interrupted"
}

type Event = ack(u16) | ended(Outcome) | nothing

// A transfer that its device has abandoned sends nothing, but it still listens, since the network
// may just have repeated a request. For the same reason, it only makes way for another file when a
// wait brings nothing. Fails if the image can't be read.
pub fn run(link: Link, image: Image, offered_size: OfferedSize?, ticket: Ticket) -> Outcome {
  // Nothing is opened once a transfer has begun, so it can't come to read another release.
  claim never uses files except [Image.read_blocks]

  // Data goes only to the device, and only as a block of the burst that the window asked for.
  claim before Udp.reply(_, to, packet) {
    if packet.be16(0) == 3 {
      to == link.device
        and last Window.next_step returned :send(burst)
        and any block in burst.first..=burst.last { carries(packet, image, block) }
    }
  }

  // No burst goes out unless the table has just said that the device hasn't abandoned this
  // transfer.
  claim before Udp.reply(_, _, packet) {
    if packet.be16(0) == 3 or packet.be16(0) == 6 {
      after Window.next_step(_, _) returned _ { Admission.is_abandoned(ticket) returned false }
    }
  }

  // The window fits the file and what the device is granted, and is told of each sending.
  claim Window.new.calls.size <= 1
  claim before Window.new(offered, last_block) {
    offered == offered_size and last_block == image.last_block()
  }

  claim before packets.option_ack(granted) { granted == min(offered_size else 1, 64) }
  claim before Window.next_step(_, _) {
    Window.mark_sent.calls.size == Link.send_burst.calls.size + packets.option_ack.calls.size
  }

  // It hears of nothing but the device's own acknowledgments, and it alone says when that's enough.
  claim before Window.acknowledge(_, number, _) { last Link.next_event returned :ack(number) }
  claim if succeeds and result is :finished { last Window.next_step returned :finish }
  claim if succeeds and result is :device_silent { last Window.next_step returned :give_up }

  var window = Window.new(offered_size, image.last_block())
  while not tasks.is_canceled() {
    match window.next_step(Clock.monotonic()) {
      :send_options | :send(_) if Admission.is_abandoned(ticket) =>
        window.mark_withheld(Clock.monotonic())
      :send_options => {
        link.send(packets.option_ack(window.size))
        window.mark_sent(Clock.monotonic())
      }
      :send(burst) => {
        link.send_burst(image, burst)
        window.mark_sent(Clock.monotonic())
      }
      :wait(limit) => match link.next_event(limit) {
        :ack(number) => {
          acknowledged = window.acknowledged
          window.acknowledge(number, Clock.monotonic())
          Admission.mark_heard(ticket, is_progress: window.acknowledged > acknowledged)
        }
        :ended(outcome) => return outcome
        :nothing => if Admission.is_superseded(ticket) { return :superseded }
      }
      :finish => return :finished
      :give_up => return :device_silent
    }
  }

  :interrupted
}

// A packet that can't be sent is treated like one that the network lost.
fn Link.send(self, packet: [u8]) { _ = Udp.reply(@socket, @device, packet) }

pub fn Link.refuse(self, refusal: Refusal) { @send(packets.error(refusal)) }

fn Link.send_burst(self, image: Image, burst: Burst) {
  // The burst's blocks go to the device in order, each under its own number, and none is left out.
  claim before Udp.reply(_, to, packet) {
    block = burst.first + Udp.reply.calls.size
    to == @device and block <= burst.last and carries(packet, image, block)
  }

  claim if succeeds { Udp.reply.calls.size == burst.last - burst.first + 1 }

  for i, contents in image.read_blocks(burst.first, burst.last) {
    @send(packets.data(burst.first + i, contents))
  }
}

fn Link.next_event(self, limit: Duration) -> Event {
  claim if result is :ack(number) {
    any Udp.receive(_, packet, _) returned :ok(_, sender) {
      sender == @device and packet.be16(0) == 4 and packet.be16(2) == number
    }
  }

  var packet = List<u8>()
  received =
    tasks.limit_waits(limit, () => Udp.receive(@socket, edit packet, packets.max_incoming_size))
  sender = match received {
    :ok(_, peer) => peer
    :timed_out | :canceled | :refused => return :nothing
    :closed | :malformed => return :ended(:interrupted)
  }

  match packets.parse_response(packet) {
    :ack(number) if sender == @device => :ack(number)
    :error if sender == @device => :ended(:device_aborted)
    :ack(_) => {
      _ = Udp.reply(@socket, sender, packets.error(:unknown_transfer))
      :nothing
    }
    :error | :other => :nothing
  }
}

pub spec fn carries(packet: [u8], image: Image, block: Int) -> Bool {
  packet.be16(0) == 3
    and packet.be16(2) is some(number)
    and number == block % 65_536
    and image.has_block(block, packet[4..])
}
