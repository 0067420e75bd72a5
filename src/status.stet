// The status port. A caller is sent a header, a line for each boot and a trailer. An
// operator removes what isn't listed, so nothing but a whole answer may pass for a list.
import net
import tasks
import ./boots { Boots }

const header = "bootserver status\n"
const trailer = "end\n"  // A boot's line has a space, so this can't be one.

const time_limit = 5s

// Further callers wait in the system's queue, where they take no file descriptor from a device.
const max_callers = 8

pub table NoStatus | description: Literal {
  late             | "no whole answer came in time"
  cut_off          | "the answer was cut off"
  other_service    | "that isn't a boot server's status port"
}

NoStatus is Shown {
  fn text(self) -> LogLine { "{@description}" }
}

// Returns when it's canceled.
pub fn serve(listener: net.Conn) {
  claim never uses Boots except [Boots.list]
  claim never uses Net except [Net.accept, Net.peek, Net.write]
  claim never uses files

  tasks.workers<(net.Conn, Text)>(
    max_tasks: max_callers,
    () => next_caller(listener),
    ((caller, answer)) => {
      _ = tasks.limit_waits(time_limit, () => Net.write(caller, answer))
    },
  )
}

// The pool calls this from one task at a time. It rests after each answer, so that however often
// the port is called, most of the processor's time is left for devices.
fn next_caller(listener: net.Conn) -> tasks.Next<(net.Conn, Text)> {
  caller = accept_waiting(listener) else return :done
  began = Clock.monotonic()
  answer = format_answer(Boots.list(began)) else return :done
  _ = tasks.sleep((Clock.monotonic() - began) * 3)
  :ok((caller, answer))
}

// `ask` neither sends nor hangs up, and shouldn't wait while a crowd that did is answered.
fn accept_waiting(listener: net.Conn) -> net.Conn? {
  while tasks.yield_now() {
    :ok(caller) = Net.accept(listener) else return none
    if Net.peek(caller) is :quiet { return caller }
  }

  none
}

// Returns none if it's canceled.
fn format_answer(take listed: List<boots.Listed>) -> Text? {
  listed.sort_by_int(boot => boot.id)
  var answer: Text = header
  for boot in listed {
    if not tasks.yield_now() { return none }
    answer.add("{boot.address} {boot.release}\n")
  }

  answer + trailer
}

// Returns a line for each boot of the server that has this status port, oldest first.
pub fn ask(port: net.Port) -> List<u8> {
  answer = tasks.limit_waits(time_limit, () => read_answer(net.connect("127.0.0.1", port)))
  if not answer.ends_with("\n{trailer}") { fail NoStatus.cut_off }
  answer[header.size..answer.size - trailer.size]
}

fn read_answer(server: net.Conn) -> List<u8> {
  var answer = List<u8>()
  loop {
    match Net.read(server, edit answer, 64 << 10) {
      :ok(_) => if not header.bytes.starts_with(answer.first_items(header.size)) {
        fail NoStatus.other_service
      }
      :closed => return answer
      :timed_out | :canceled => fail NoStatus.late
      :malformed => fail NoStatus.cut_off
    }
  }
}
