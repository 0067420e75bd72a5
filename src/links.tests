// These tests follow links on a simulated disk.
import system { FakeDisk }

with Fs, Disk, FileInfo, FileControl = disk_with_releases()

// Each file holds its own path.
fn disk_with_releases() -> FakeDisk {
  var disk = FakeDisk.new()
  for path in ["boot/v1/f", "boot/v1/a/f", "boot/v1/a/a/f", "boot/v10/f", "boot/f", "f"] {
    disk.write_file(path, path)
  }

  disk
}

fn v1() -> io.Folder { io.Folder.open_to_read("boot").subfolder("v1") }

fn link(name: Str, target: Str) {
  file_details.make_symlink(system.any_path(target), system.any_path("boot/v1/{name}"))
}

// Returns the path in v1 of the file that was opened, or else the reason.
fn follow(name: Str) -> Text {
  (file, place) = open(v1(), name) catch e {
    return match e {
      BadLink(bad) => "({bad.fault.name})"
      io.Error(error) => "({error.reason.name})"
    }
  }

  contents = file.read_all()
  expect contents == place.folder().read(place.path)
  contents.utf8_lossy().strip_prefix("boot/v1/") else panic("a file outside the release was opened")
}

test "a target is taken from the folder that really holds its link" {
  link("deep", each("a/a", "./a//a/", "a/../a/a/."))
  link("a/a/up", "../f")
  link("beside", "deep/../f")
  expect follow("deep/f") == "a/a/f" and follow("deep/up") == "a/f" and follow("beside") == "a/f"
}

test "the name itself can't have an empty, . or .. part, even past a link" {
  link("l", "a")
  expect follow(each("l/../f", "l/./f", "l//f", "./l/f", "/l/f", "l/f/", "l/")) == "(invalid)"
}

test "a link may lead to nothing or to a folder" {
  (target, outcome) = each(
    ("none", "(missing)"),
    ("none/../f", "(missing)"),
    ("f/", "(not_folder)"),
    ("f/.", "(not_folder)"),
    ("f/../f", "(not_folder)"),
    ("a", "(is_folder)"),
    (".", "(is_folder)"),
    ("a/..", "(is_folder)"),
  )
  link("l", target)
  expect follow("l") == outcome
}

test "a link counts each time that it's met" {
  link("here", ".")
  link("twice", "here/here")
  expect follow("here/".repeat(8) + "f") == "f" and follow("here/".repeat(9) + "f") == "(too_many)"
  expect follow("twice/twice/here/here/f") == "f" and follow("twice/twice/twice/f") == "(too_many)"
}

test "a link can't lead out of its release, whatever is there" {
  link(
    "l",
    each(
      "../f",
      "../v10/f",
      "a/../../f",
      "/here/f",
      "/here/boot/v10/f",
      "/f",
      "..",
      "/",
      "../none",
    ),
  )
  expect follow("l") == "(leads_out)" and follow("l/f") == "(leads_out)"
}

test "a target may go out of its release and straight back in" {
  link(
    "a/l",
    each(
      "../../v1/f",
      "../../../boot/./v1//f",
      "/here/boot/v1/f",
      "/../here/../here/boot/v1/a/../f",
    ),
  )
  link("up", "..")
  expect follow("a/l") == "f" and follow("up/v1/up/v1/a/f") == "a/f"
}

test "a target can't come back by way of anything else that's outside" {
  link("../alias", "v1")
  link("l", each("../alias/f", "../v10/../v1/f", "../none/../v1/f", "/v1/f", "../v1/../f"))
  expect follow("l") == "(leads_out)"
}

test "an absolute target may spell the root as the operator did" {
  file_details.make_symlink("boot", "tftp")
  link("a/l", each("/here/tftp/v1/f", "/here/boot/v1/f"))
  link("out", each("/here/tftp/v10/f", "/here/tftp/v1/../f"))
  root = io.Folder.open_to_read(system.any_path(each("/here/tftp", "/here/tftp/")))
  expect open(root.subfolder("v1"), "a/l").1.path == "f"
  expect open(root.subfolder("v1"), "out") fails BadLink { fault: :leads_out, .. }
}

test "a target can go down past folders that are kept open, and back up any part of the way" {
  step = "w".repeat(200) + "/"
  for depth in 1..=7 {
    Fs.write_file("boot/v1/{step.repeat(depth)}f", "boot/v1/{step.repeat(depth)}f")
  }

  back = each(0..=8)
  link("l", step.repeat(7) + "../".repeat(back))
  expect follow("l/f") == if back == 8 { "(leads_out)" } else { "{step.repeat(7 - back)}f" }
}

test "a pipe is refused as a link only if its name meets one" {
  file_details.make_pipe("boot/v1/a/pipe", 0o644)
  link("p", "a/pipe")
  link("l", "a")
  expect follow("p") == "(special_file)" and follow("l/pipe") == "(special_file)"
  expect follow("a/pipe") == "(not_file)"
}

table Part | spelling: Str {
  file     | "f"
  folder   | "a"
  x        | "x"
  y        | "y"
  up       | ".."
  same     | "."
  release  | "v1"
}

type Parts = List<Part> where 1 <= it.size <= 3

// Counts the links in a path that the system can follow.
fn count_links(folder: Str, path: Str) -> Int {
  var at: Text = folder, count = 0
  for part in path.split('/').filter(part => part != ".") {
    next = system.any_path("{at}/{part}")
    if file_details.metadata(next, follow: false)?.kind == :link {
      count += 1 + count_links(at, file_details.link_target(next).utf8_lossy())
    }

    at += "/{part}"
  }

  count
}

test "a file of the release is opened just when the system would follow its name there" (
  targets: [Parts; 4],
) {
  for i, name in ["x", "y", "a/x", "a/y"] {
    link(name, targets[i].map(part => part.spelling).join("/"))
  }

  for start in ["x", "y", "a/x", "a/y"] {
    for rest in ["", "/f", "/x", "/a/f", "/y/f", "/x/x/x/x/x/x/x/x/f"] {
      contents = io.read_text(system.any_path("boot/v1/{start}{rest}")) catch _ { "" }
      outcome = follow("{start}{rest}")
      match contents.strip_prefix("boot/v1/") {
        some(_) if count_links("boot/v1", "{start}{rest}") > 8 => expect outcome == "(too_many)"
        some(path) => expect outcome == path
        none => expect outcome.starts_with("(")
      }
    }
  }
}

test "a failing disk is never taken for a missing file or a bad link" {
  link("deep", "a/a")
  link("a/a/up", "../f")
  release = v1()
  step = each(0..=40)
  Disk.failing_calls = [step]
  outcome = open(release, "deep/up").1.path catch io.Error(e) { "({e.reason.name})" }
  expect outcome == "a/f" or (outcome == "(other)" and step < 40)
}

test "a name that meets no link is answered as a plain open is, whatever the modes" {
  file_details.make_pipe("boot/v1/a/pipe", each(0o644, 0))
  file_details.chmod(
    system.any_path("boot/v1/{each("f", "a", "a/f", "a/a")}"),
    each(0, 0o100, 0o400, 0o700),
  )
  for name in ["f", "f/x", "a", "a/f", "a/a", "a/a/f", "a/pipe", "a/none", "none/f", "a/../f", ""] {
    plain: Text = {
      _ = v1().open(name)
      name
    } catch e {
      "({e.reason.name})"
    }

    expect follow(name) == plain
  }
}
