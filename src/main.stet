// The command line.
import cli
import io
import net
import serving
import tasks
import ./server

data ServeOptions {
  host: net.Host,       // the address to listen at
  port: net.Port = 69,  // the port to listen at
}

// A TFTP server for firmware.
type Command =
  | serve(ServeOptions)  // answer devices until stopped

Command is cli.Cli

fn main() -> u8 {
  command = cli.read<Command>("bootserver") catch e { return cli.report(e) }
  match command {
    :serve(options) => serve(options.host, options.port)
  }
}

fn serve(host: Host, port: net.Port) -> u8 {
  _serving = serving.begin()
  socket = net.listen_udp(host, port) catch e { return io.report(1, "bootserver: {e}") }
  bound_port = net.LocalPort.of_socket(socket) else panic("an open UDP socket has a port")
  Console.line("listening on port {bound_port}")
  was_told_to_stop = tasks.cancel_when(
    () => {
      server.serve(socket, host)
      tasks.is_canceled()
    },
    () => { _ = Signal.wait_for_term() },
  )
  if was_told_to_stop { 0 } else { io.report(1, "bootserver: the socket failed") }
}
