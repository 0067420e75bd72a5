// The command line.
import cli
import io
import net
import serving
import tasks
import ./boots { Boots }
import ./promotion
import ./server
import ./status

type GapSeconds = Int where 1 <= it <= 3600

data ServeOptions {
  root: cli.File,          // the folder that holds the releases
  host: net.Host,          // the address to listen at
  port: net.Port = 69,     // the port to listen at
  boot_gap: GapSeconds?,   // keep each boot on one release, and end it after these seconds
  status_port: net.Port?,  // list the boots at this port of 127.0.0.1
}

data PromoteOptions {
  root: cli.File,  // the folder that holds the releases
}

data StatusOptions {
  port: net.Port,  // the server's status port
}

// A TFTP server for firmware.
type Command =
  | serve(ServeOptions)                     // answer devices until stopped
  | promote(release: Text, PromoteOptions)  // make a staged release the current one
  | status(StatusOptions)                   // list the devices that are booting, and their releases

Command is cli.Cli

fn main() -> u8 {
  command = cli.read<Command>("bootserver") catch e { return cli.report(e) }
  match command {
    :serve(options) => serve(options)
    :promote(release, options) => promote(options.root.path(), without_end_slashes(release))
    :status(options) => print_status(options.port)
  }
}

fn serve(options: ServeOptions) -> u8 {
  ServeOptions { host, port, .. } = options
  root = options.root.path()
  gap = options.boot_gap.map(seconds => 1s * seconds)
  if options.status_port is not none and gap is none {
    return cli.report(cli.invalid("bootserver", "--status-port needs --boot-gap"))
  }

  // A mistyped root is reported now, and not when the first device boots.
  _ = io.Folder.open_to_read(root) catch e { return io.report(1, "bootserver: {e}") }
  _serving = serving.begin()
  socket = net.listen_udp(host, port) catch e { return io.report(1, "bootserver: {e}") }
  status_listener = options.status_port.map(number => net.listen("127.0.0.1", number)) catch e {
    return io.report(1, "bootserver: {e}")
  }

  bound_port = net.LocalPort.of_socket(socket) else panic("an open UDP socket has a port")
  Console.line("listening on port {bound_port}")
  if status_listener is some(listener) {
    status_port = net.LocalPort.of_conn(listener) else panic("an open listener has a port")
    Console.line("status is at port {status_port}")
  }

  with Boots = boots.Devices.new(gap) {
    (was_told_to_stop, _, _) = tasks.race(
      () => {
        server.serve(socket, host, root)
        tasks.is_canceled()
      },
      () => { _ = Signal.wait_for_term() },
      () => tasks.all(
        () => boots.keep_forgetting(gap),
        () => if status_listener is some(listener) { status.serve(listener) },
      ),
    )
    if was_told_to_stop { 0 } else { io.report(1, "bootserver: the socket failed") }
  }
}

fn promote(root: Path, release: Str) -> u8 {
  promotion.promote(root, release) catch e { return io.report(1, "bootserver: {e}") }
  Console.line("promoted {release}")
  0
}

fn print_status(port: net.Port) -> u8 {
  lines = status.ask(port) catch e { return io.report(1, "bootserver: {e}") }
  Stdout.write(lines)
  0
}

// A shell completes a folder's name with a slash. A name that has nothing else stays "/".
fn without_end_slashes(name: Str) -> Str {
  bare = name.trim_end_chars("/")
  if bare.is_empty() { name.first_bytes(1) } else { bare }
}
