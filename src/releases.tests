// These tests run the promote command on a simulated disk.
import file_details
import server/scenarios { CommandResult, check_all_or_nothing, main_host, power_loss, read_file }
import server/scenarios { run_command, write_file }
import ./checksums { Checksums }
import ./kit/site { contents, without_server, write_fresh }

with scenarios
with Checksums = checksums.Lists.new()

// v2 also has a folder.
fn with_releases(scene: fn()) {
  without_server(() => {
    write_fresh("v2", "board/k")
    scene()
  })
}

test "a promotion names the release in the pointer file" {
  with_releases(() => {
    expect run_command("promote v2 --root boot") == CommandResult { stdout: "promoted v2\n" }
    expect read_file("boot/current") == "v2\n"
  })
}

test "a name may end with a slash, as a shell completes it" {
  with_releases(() => {
    expect run_command("promote v2/ --root boot") == CommandResult { stdout: "promoted v2\n" }
    expect read_file("boot/current") == "v2\n"
  })
}

test "only a folder that is directly in the root can be promoted" {
  with_releases(() => {
    main_host().run_function(() => file_details.make_symlink("v2", "boot/link"))
    for name in ["v3", "current", ".", "..", "v2/board", "../boot/v2", "link", "/", "/v2"] {
      expect run_command("promote {name} --root boot") == CommandResult {
        exit_code: 1,
        stderr: "bootserver: the root has no folder named {name}\n",
      }

      expect read_file("boot/current") == "v1\n"
    }
  })
}

test "slashes at the end of a name change nothing, whether it's promoted or refused" {
  with_releases(() => {
    main_host().run_function(() => file_details.make_symlink("v2", "boot/link"))
    name = each("v2", "v3", "current", ".", "..", "v2/board", "/v2", "link", "/")
    slashes = "/".repeat(each(1..=3))
    outcome = run_command("promote {name}{slashes} --root boot")
    pointer = read_file("boot/current")

    write_file("boot/current", "v1\n")
    expect outcome == run_command("promote {name} --root boot")
    expect pointer == read_file("boot/current")
  })
}

test "a promotion is all or nothing, whatever fails" {
  with_releases(() => check_all_or_nothing("promote v2 --root boot"))
}

test "a promoted release outlasts a power cut, even if whoever staged it didn't sync it" {
  with_releases(() => {
    main_host().run_function(() => {
      io.make_folders("boot/v3", durable: false)
      io.save("boot/v3/k", "three", durable: false)
    })

    expect run_command("promote v3 --root boot").exit_code == 0
    power_loss()
    expect read_file("boot/current") == "v3\n" and read_file("boot/v3/k") == "three"
  })
}

// Runs the scene on the machine that has the releases.
fn with_open_releases(scene: fn()) { with_releases(() => main_host().run_function(scene)) }

fn pin_current() -> (Release, io.Folder) {
  var pinned: (Release, io.Folder)? = none
  _ = open_and_pin("boot", "k", (release, folder) => pinned = (release, folder))
  pinned else panic("nothing was pinned")
}

fn Image.text(self) -> Text { @read_blocks(1, 1)[0].utf8_lossy() }

test "a pinned release is read whatever the pointer says, even once its folder has changed" {
  with_open_releases(() => {
    (release, _folder) = pin_current()
    io.save("boot/current", each("v2\n", ""))
    io.save("boot/v1/added", "more")
    expect open_pinned("boot", release, "k").text() == contents("v1", "k")[..512]
    expect open_pinned("boot", release, "/added").text() == "more"
    expect open_pinned("boot", release, "board/k") fails io.Error { reason: :missing, .. }
  })
}

test "a pinned release that was removed isn't mistaken for what takes its name" {
  with_open_releases(() => {
    (release, _folder) = pin_current()
    io.remove_tree("boot/v1")
    match each("nothing", "folder", "other release", "link") {
      "folder" => write_file("boot/v1/k", "new")
      "other release" => io.rename("boot/v2", "boot/v1")
      "link" => file_details.make_symlink("v2", "boot/v1")
      else => {}
    }

    expect open_pinned("boot", release, each("k", "missing")) fails NoRelease { .. }
  })
}

test "a release that is replaced as it's being pinned gives way to the new one" {
  with_open_releases(() => {
    var pinned = List<Text>()
    image = open_and_pin("boot", "k", (release, _) => {
      io.save("boot/current", "v2\n")
      pinned.push(release.name)
    })

    expect pinned == ["v1", "v2"] and image.text() == contents("v2", "k")[..512]
  })
}
