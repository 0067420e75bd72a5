// These tests run the server's own loop against a device that always uses one port, and keeps
// starting over while its files change. Such a device may not look at who sent a block.
import fake_net
import io
import net
import system { FakeDisk, FakeLog }
import tasks
import ../boots { Boots }
import ../kit/wire { Datagram, ack, receive_within, request_with }
import ../server

with fake_net
with Fs, Disk, FileInfo, FileControl = FakeDisk.new(), Log = FakeLog {}
with Boots = boots.Devices.new(none)

// Each call of a fake takes 2 ms, and a request needs a few dozen of them.
const reply_time = 100ms

type Part = kernel | rootfs
type Pause = Int where 0 <= it <= 3000

type Action =
  | ask(Part, offers_window: Bool, blocks_taken: u8)
  | abort
  | wait(ms: Pause)
  | promote        // a release with a new name
  | replace(Part)  // by renaming a new file over it

// Each block tells its part, its release, and how many replacements had been made before it.
fn stage(part: Part, release: u8, edition: u8) {
  var contents = List<u8>()
  for _ in 0..10 {
    contents.extend(concat([[u8(Int(part)), release, edition], [0; 509]]))
  }

  io.make_folders("boot/v{release}")
  io.save("boot/v{release}/{part.name}", contents[..5000])
}

fn promote(release: u8, edition: u8) {
  for part in Part.all { stage(part, release, edition) }
  io.save("boot/current", "v{release}\n")
}

// What the device has been sent so far.
type Device {
  socket: net.Socket,
  latest: (net.Peer, u16)? = none,
  release: u8 = 0,
  editions: [u8; 2] = [0, 0],
  file: [u8; 3] = [0, 0, 0],
  senders: Set<net.Peer> = Set(),          // those of that file
  earlier_senders: Set<net.Peer> = Set(),  // those of the files before it
}

// Takes in packets until none has come for this long.
fn Device.listen(edit self, limit: Duration) {
  while receive_within(@socket, limit) is some(Datagram { sender, packet }) {
    match packet[..] {
      [0, 6, ..] => @latest = (sender, 0)
      [0, 3, 0, number, part, release, edition, ..] => {
        expect release >= @release and edition >= @editions[part]
        (@latest, @release) = ((sender, number), release)
        @editions[part] = edition

        if [part, release, edition] != @file {
          @earlier_senders.add_all(replace(edit @senders, Set()))
          @file = [part, release, edition]
        }

        expect not @earlier_senders.has(sender)
        @senders.add(sender)
      }
      else => panic("neither options nor a block")
    }
  }
}

fn Device.ask(edit self, part: Part, offers_window: Bool) {
  _ = Udp.send(@socket, "127.0.0.1", 69, request_with(offers_window, part.name))
  @listen(reply_time)
}

fn Device.acknowledge(edit self) {
  (sender, number) = @latest else return
  _ = Udp.reply(@socket, sender, ack(number))
  @listen(reply_time)
}

fn play(actions: [Action]) {
  var device = Device { socket: net.listen_udp("127.0.0.1", 0) }
  var release = u8(0), edition = u8(0)
  for action in actions {
    match action {
      :ask(part, offers_window, blocks_taken) => {
        device.ask(part, offers_window)
        for _ in 0..blocks_taken % 12 { device.acknowledge() }
      }
      :abort => if device.latest is some((sender, _)) {
        _ = Udp.reply(device.socket, sender, [0, 5, 0, 0, 0])
      }
      :wait(ms) => {
        _ = tasks.sleep(1ms * ms)
        device.listen(reply_time)
      }
      :promote => {
        release += 1
        promote(release, edition)
      }
      :replace(part) => {
        edition += 1
        stage(part, release, edition)
      }
    }
  }

  // Once its old transfers have ended, nothing keeps the device from the current release.
  device.listen(60s)
  promote(release + 1, edition)
  device.ask(:kernel, false)
  expect device.release == release + 1
}

test "a port is sent one file at a time, and never older firmware after newer" (
  actions: List<Action>,
) {
  promote(0, 0)
  socket = net.listen_udp("127.0.0.1", 69)
  tasks.cancel_when(
    () => play(actions.first_items(30)),
    () => server.serve(socket, "127.0.0.1", "boot"),
  )
}
