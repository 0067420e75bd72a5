// These tests open the files of a pinned release on a simulated disk.
import file_details
import server/scenarios { main_host, write_file }
import ./checksums { Checksums }
import ./kit/site { contents, without_server }

with scenarios
with Checksums = checksums.Lists.new()

// Runs the scene on the machine that has the releases.
fn with_open_releases(scene: fn()) { without_server(() => main_host().run_function(scene)) }

fn pin_current() -> (Release, io.Folder) {
  var pinned: (Release, io.Folder)? = none
  _ = open_and_pin("boot", "k", (release, folder) => pinned = (release, folder))
  pinned else panic("nothing was pinned")
}

fn Image.text(self) -> Text { @read_blocks(1, 1)[0].utf8_lossy() }

test "a pinned release is read whatever the pointer says, even once its folder has changed" {
  with_open_releases(() => {
    (release, _folder) = pin_current()
    io.save("boot/current", each("v2\n", ""))
    io.save("boot/v1/added", "more")
    expect open_pinned("boot", release, "k").text() == contents("v1", "k")[..512]
    expect open_pinned("boot", release, "/added").text() == "more"
    expect open_pinned("boot", release, "board/k") fails io.Error { reason: :missing, .. }
  })
}

test "a pinned release that was removed isn't mistaken for what takes its name" {
  with_open_releases(() => {
    (release, _folder) = pin_current()
    io.remove_tree("boot/v1")
    match each("nothing", "folder", "other release", "link") {
      "folder" => write_file("boot/v1/k", "new")
      "other release" => io.rename("boot/v2", "boot/v1")
      "link" => file_details.make_symlink("v2", "boot/v1")
      else => {}
    }

    expect open_pinned("boot", release, each("k", "missing")) fails NoRelease { .. }
  })
}

test "a release that is replaced as it's being pinned gives way to the new one" {
  with_open_releases(() => {
    var pinned = List<Text>()
    image = open_and_pin("boot", "k", (release, _) => {
      io.save("boot/current", "v2\n")
      pinned.push(release.name)
    })

    expect pinned == ["v1", "v2"] and image.text() == contents("v2", "k")[..512]
  })
}
