// These tests run the status command against a scripted server.
import server/scenarios { CommandResult, main_host, run_command }
import ./kit/site { without_server }

with scenarios

const whole_answer = "bootserver status\n10.0.0.2 end\n10.0.0.3 v1\nend\n"

// The server sends a byte at a time, and then closes the connection.
fn status_from(answer: Str, pace: Duration = 0s) -> CommandResult {
  listener = main_host().run_function(() => net.listen("127.0.0.1", 7000))
  tasks.all(
    () => run_command("status --port 7000"),
    () => main_host().run_function(() => {
      :ok(caller) = Net.accept(listener) else panic("nobody called")
      for byte in answer.bytes {
        _ = tasks.sleep(pace)
        _ = Net.write(caller, [byte])
      }
    }),
  ).0
}

fn failure(reason: Str) -> CommandResult {
  CommandResult { exit_code: 1, stderr: "bootserver: {reason}\n" }
}

test "nothing is printed of an answer that's cut off, wherever that is" {
  without_server(() => {
    part = whole_answer.first_bytes(each(0..whole_answer.size))
    expect status_from(part) == failure("the answer was cut off")
  })
}

test "the whole answer has to come within 5 seconds" {
  without_server(() => {
    expect status_from(whole_answer, pace: 4800ms / whole_answer.size)
      == CommandResult { stdout: "10.0.0.2 end\n10.0.0.3 v1\n" }
    expect status_from(whole_answer, pace: 5200ms / whole_answer.size)
      == failure("no whole answer came in time")
  })
}

test "another service's answer isn't taken for a list" {
  without_server(() => {
    expect status_from(each("end\n", "\nend\n", "220 a mail server is ready\nend\n"))
      == failure("that isn't a boot server's status port")
  })
}
