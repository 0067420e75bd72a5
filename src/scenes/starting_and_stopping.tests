// The options that the server refuses to start with, and how it stops.
import server/scenarios { checkpoint, run_command, send_sigterm, start, start_command }
import ../kit/client { begin, block, fetch }
import ../kit/site { pause, promote, serve_command, short_gap, with_server, without_server }

with scenarios

test "a gap is a whole number from 1 to 3,600" {
  with_server("--boot-gap 1", () => {
    for gap in ["0", "3601", "-1", "1.5", "3s", ""] {
      expect run_command("{serve_command} --boot-gap {gap}").exit_code == 2
    }
  })
}

test "a status port needs a gap, and has to be free" {
  with_server(short_gap, () => {
    second = "serve --root boot --host 0.0.0.0 --port 7001"
    expect run_command("{second} --status-port 7002").exit_code == 2
    outcome = run_command("{second} --boot-gap 3 --status-port 7000")
    expect outcome.exit_code == 1 and outcome.stdout == ""
  })
}

test "the root has to be a folder" {
  without_server(() => {
    root = each("nowhere", "boot/current")
    outcome = run_command("serve --root {root} --host 0.0.0.0 --port 8090")
    expect outcome.exit_code == 1 and outcome.stdout == "" and outcome.stderr.contains(root)
  })
}

test "the server stops cleanly, without waiting for a transfer" {
  with_server(() => {
    _client = begin("a", "k")
    since = checkpoint()
    send_sigterm()
    expect since.exit_codes() == [0] and checkpoint().at - since.at < 500
  })
}

test "SIGINT stops the server too, in the middle of a transfer" {
  without_server(() => {
    server = start_command(serve_command)
    pause(100ms)
    client = begin("a", "k")
    expect client.answer == block("v1", 1)
    server.signal(:int)
    expect server.wait_for_exit(1s) == 0
  })
}

test "the server stops cleanly in the middle of a boot, and status then fails" {
  with_server(short_gap, () => {
    _download = begin("a", "k")
    since = scenarios.checkpoint()
    send_sigterm()
    expect since.exit_codes() == [0] and scenarios.checkpoint().at - since.at < 500
    outcome = run_command("status --port 7000")
    expect outcome.exit_code == 1 and outcome.stdout == "" and outcome.stderr != ""
  })
}

test "stopping the server forgets every boot" {
  with_server("--boot-gap 3600", () => {
    expect fetch("a", "k") == "v1 k"
    promote("v2")
    start([])
    expect fetch("a", "d") == "v2 d"
  })
}
