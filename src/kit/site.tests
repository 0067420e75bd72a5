// A simulated site: the real main on a simulated network, disk and clock, and its operator.
import io
import sim
import tasks
import server/scenarios { host, main_host, run_command, write_file }
import ../main

pub const serve_command = "serve --root boot --host 0.0.0.0 --port 8090"

pub const short_gap = "--boot-gap 3 --status-port 7000"
pub const long_gap = "--boot-gap 30 --status-port 7000"

// A file has nine full blocks and a short one. Each tells its release, its file and its number.
pub fn contents(release: Str, name: Str) -> Text {
  List.filled_by(10, i => "{release} {name} {i + 1}".pad_end(512)).join("").first_bytes(5000)
}

// v1 is current and v2 is staged. Each has its own `k`, `d` and `r`. Devices "a" and "b" are at
// 10.0.0.2 and 10.0.0.3.
fn with_site(autostart: Bool, options: Str, scene: fn()) {
  var files: List<(Text, Text)> = [("boot/current", "v1\n")]
  for release in ["v1", "v2"] {
    for name in ["k", "d", "r"] {
      files.push(("boot/{release}/{name}", contents(release, name)))
    }
  }

  arguments = "{serve_command} {options}"
  scenarios.run(
    main.main,
    autostart: autostart,
    settings: arguments.words().list(),
    files: files.map(((path, text)) => (path[..], text.bytes)),
    () => {
      expect host("a").address() == "10.0.0.2" and host("b").address() == "10.0.0.3"
      let_files_age()
      scene()
    },
  )
}

pub fn with_server(options: Str = "", scene: fn()) { with_site(true, options, scene) }

pub fn without_server(scene: fn()) { with_site(false, "", scene) }

// Writes a file of a release. Since its time is now, a request for it waits for 20 ms.
pub fn write_fresh(release: Str, name: Str) {
  write_file("boot/{release}/{name}", contents(release, name))
}

pub fn let_files_age() { pause(100ms) }

pub fn pause(time: Duration) { _ = tasks.sleep(time) }

pub fn promote(release: Str) {
  expect run_command("promote {release} --root boot").exit_code == 0
}

pub fn remove(release: Str) {
  main_host().run_function(() => io.remove_tree("boot/{release}"))
}

// Asks a server that was started with `short_gap` or `long_gap`.
pub fn status() -> Text {
  outcome = run_command("status --port 7000")
  expect outcome.exit_code == 0 and outcome.stderr == ""
  outcome.stdout
}

// Runs the test once for each file operation of `request`, with the server paused just before that
// one while `change` runs. Returns both results, of which the second is none if `request` ended
// first.
pub fn interrupt_each_step<A, B>(
  request: concurrent fn() -> A,
  change: concurrent fn() -> B,
) -> (A, B?) {
  step = each(1..=60)
  (outcome, changed) = sim.pause_at_file_operation(step, 1s, request, _ => change())
  if step == 60 { expect changed is none }  // So no step was left out.
  (outcome, changed)
}
