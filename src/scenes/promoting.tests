// Which names can be promoted, and that a promotion is all or nothing.
import file_details
import io
import server/scenarios {
  CommandResult, check_all_or_nothing, main_host, power_loss, read_file, run_command, start,
  write_file,
}
import ../kit/client { begin, block, fetch }
import ../kit/site { contents, long_gap, promote, status, with_server, without_server, write_fresh }

with scenarios

// v2 also has a folder.
fn with_releases(scene: fn()) {
  without_server(() => {
    write_fresh("v2", "board/k")
    scene()
  })
}

test "a promotion names the release in the pointer file" {
  with_releases(() => {
    expect run_command("promote v2 --root boot") == CommandResult { stdout: "promoted v2\n" }
    expect read_file("boot/current") == "v2\n"
  })
}

test "a name may end with a slash, as a shell completes it" {
  with_releases(() => {
    expect run_command("promote v2/ --root boot") == CommandResult { stdout: "promoted v2\n" }
    expect read_file("boot/current") == "v2\n"
  })
}

test "only a folder that is directly in the root can be promoted" {
  with_releases(() => {
    main_host().run_function(() => file_details.make_symlink("v2", "boot/link"))
    for name in ["v3", "current", ".", "..", "v2/board", "../boot/v2", "link", "/", "/v2"] {
      expect run_command("promote {name} --root boot") == CommandResult {
        exit_code: 1,
        stderr: "bootserver: the root has no folder named {name}\n",
      }

      expect read_file("boot/current") == "v1\n"
    }
  })
}

test "a release's name may have a space, which status doesn't quote, but no line break" {
  with_server(long_gap, () => {
    write_file("boot/v\n4/k", contents("broken", "k"))
    write_file("boot/v 3/k", contents("spaced", "k"))
    refusal = run_command("promote 'v\n4' --root boot")
    expect refusal.exit_code == 1 and refusal.stdout == "" and fetch("a", "k") == "v1 k"
    promote("'v 3'")
    expect fetch("a", "k") == "spaced k" and status() == "10.0.0.2 v 3\n"
  })
}

test "slashes at the end of a name change nothing, whether it's promoted or refused" {
  with_releases(() => {
    main_host().run_function(() => file_details.make_symlink("v2", "boot/link"))
    name = each("v2", "v3", "current", ".", "..", "v2/board", "/v2", "link", "/")
    slashes = "/".repeat(each(1..=3))
    outcome = run_command("promote {name}{slashes} --root boot")
    pointer = read_file("boot/current")

    write_file("boot/current", "v1\n")
    expect outcome == run_command("promote {name} --root boot")
    expect pointer == read_file("boot/current")
  })
}

test "a promotion is all or nothing, whatever fails" {
  with_releases(() => check_all_or_nothing("promote v2 --root boot"))
}

test "a promoted release outlasts a power cut, even if whoever staged it didn't sync it" {
  with_releases(() => {
    main_host().run_function(() => {
      io.make_folders("boot/v3", durable: false)
      io.save("boot/v3/k", "three", durable: false)
    })

    expect run_command("promote v3 --root boot").exit_code == 0
    power_loss()
    expect read_file("boot/current") == "v3\n" and read_file("boot/v3/k") == "three"
  })
}

test "a promotion outlasts a power cut" {
  with_server(() => {
    promote("v2")
    power_loss()
    start([])
    expect begin("a", "k").answer == block("v2", 1)
  })
}
