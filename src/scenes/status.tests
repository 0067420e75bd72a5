// What the status port lists, what its callers can't do, and what the status command prints.
import net
import tasks
import server/scenarios { CommandResult, main_host, run_command }
import ../kit/client { begin, fetch }
import ../kit/site {
  interrupt_each_step, let_files_age, pause, promote, remove, short_gap, status, with_server,
  without_server, write_fresh,
}
import ../kit/wire { read_request }

with scenarios

test "a device that restarts goes to the end of the list" {
  with_server(short_gap, () => {
    for device in ["a", "b", "a"] { expect fetch(device, "k") == "v1 k" }
    expect fetch("b", "d") == "v1 d"
    expect status() == "10.0.0.3 v1\n10.0.0.2 v1\n"
  })
}

test "a silent device is listed until a gap after it's dropped" {
  with_server(short_gap, () => {
    _download = begin("a", "k")
    pause(8s)
    expect status() == "10.0.0.2 v1\n"
    pause(4800ms)
    expect status() == "10.0.0.2 v1\n"
    pause(400ms)
    expect status() == ""
  })
}

test "a release that isn't listed can be removed, wherever a promotion comes in a boot's start" {
  with_server(short_gap, () => {
    write_fresh("v2", "new")
    let_files_age()
    if each(false, true) { write_fresh("v1", "k") }
    (name, in_v1) = each(("k", "v1 k"), ("new", "error 1"))
    (first, _) = interrupt_each_step(
      () => tasks.all(
        () => fetch("a", name),
        () => {
          pause(10ms)
          if scenarios.read_file("boot/current") == "v2\n" and not status().contains("v1") {
            remove("v1")
          }
        },
      ).0,
      () => main_host().edit_disk(disk => disk.write_file("boot/current", "v2\n")),
    )

    files = [first, fetch("a", "d")]
    expect files == [in_v1, "v1 d"] or files == ["v2 {name}", "v2 d"]
  })
}

test "callers that send things, or do nothing, change no boot and hold nobody up" {
  with_server(short_gap, () => {
    expect fetch("a", "k") == "v1 k"
    promote("v2")
    callers =
      main_host().run_function(() => List.filled_by(20, _ => net.connect("127.0.0.1", 7000)))
    for caller in callers[..10] { _ = Net.write(caller, read_request("k")) }
    expect fetch("a", "d") == "v1 d" and status() == "10.0.0.2 v1\n"
  })
}

test "no list is made for a caller that has already hung up or sent something" {
  with_server(short_gap, () => {
    main_host().pause(1s)
    caller = net.connect("127.0.0.1", 7000)
    if each(true, false) { Net.shutdown(caller) } else { caller.add("x") }
    var answer = List<u8>()
    expect Net.read(caller, edit answer, 100) is not :ok(_)
    expect status() == ""
  })
}

const whole_answer = "bootserver status\n10.0.0.2 end\n10.0.0.3 v1\nend\n"

// The server sends a byte at a time, and then closes the connection.
fn status_from(answer: Str, pace: Duration = 0s) -> CommandResult {
  listener = main_host().run_function(() => net.listen("127.0.0.1", 7000))
  tasks.all(
    () => run_command("status --port 7000"),
    () => main_host().run_function(() => {
      :ok(caller) = Net.accept(listener) else panic("nobody called")
      for byte in answer.bytes {
        _ = tasks.sleep(pace)
        _ = Net.write(caller, [byte])
      }
    }),
  ).0
}

fn failure(reason: Str) -> CommandResult {
  CommandResult { exit_code: 1, stderr: "bootserver: {reason}\n" }
}

test "nothing is printed of an answer that's cut off, wherever that is" {
  without_server(() => {
    part = whole_answer.first_bytes(each(0..whole_answer.size))
    expect status_from(part) == failure("the answer was cut off")
  })
}

test "the whole answer has to come within 5 seconds" {
  without_server(() => {
    expect status_from(whole_answer, pace: 4800ms / whole_answer.size)
      == CommandResult { stdout: "10.0.0.2 end\n10.0.0.3 v1\n" }
    expect status_from(whole_answer, pace: 5200ms / whole_answer.size)
      == failure("no whole answer came in time")
  })
}

test "another service's answer isn't taken for a list" {
  without_server(() => {
    expect status_from(each("end\n", "\nend\n", "220 a mail server is ready\nend\n"))
      == failure("that isn't a boot server's status port")
  })
}
