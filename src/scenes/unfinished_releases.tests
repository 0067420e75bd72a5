// A release isn't promoted while it's empty or being written, or unless it matches its list.
import codec
import file_details
import io
import sha256
import tasks
import server/scenarios {
  CommandResult, main_host, read_file, remove_file, run_command, set_disk_fault, write_file,
}
import ../kit/client { begin, block }
import ../kit/site { contents, pause, with_server, without_server, write_fresh }

with scenarios

fn expect_served(release: Str) { expect begin("a", "k", 2s).answer == block(release, 1) }

fn expect_promoted(release: Str) {
  expect run_command("promote {release} --root boot")
    == CommandResult { stdout: "promoted {release}\n" }
  expect read_file("boot/current") == "{release}\n"
}

fn expect_refused(release: Str, reason: Str) {
  expect run_command("promote {release} --root boot")
    == CommandResult { exit_code: 1, stderr: "bootserver: {reason}\n" }
  expect read_file("boot/current") == "v1\n"
  expect_served("v1")
}

test "a release with no file is refused, but one whose only file is empty isn't" {
  with_server(() => {
    main_host().run_function(() => io.make_folders("boot/v3"))
    match each(0..3) {
      1 => main_host().run_function(() => io.make_folders("boot/v3/board"))
      2 => write_file("boot/v3/SHA256SUMS", "")
      else => {}
    }

    expect_refused("v3", "the release has no files")
    write_file("boot/v4/board/k", "")
    expect_promoted("v4")
  })
}

test "a release is refused until the writer of its file has closed it" {
  with_server(() => {
    _ = tasks.all(
      () => main_host().run_function(() => {
        io.make_folders("boot/v4/board")
        file = io.open_to_write("boot/v4/board/k")
        file.add(contents("v4", "board/k")[..2048])
        pause(1m)
        file.add(contents("v4", "board/k")[2048..])
      }),
      () => {
        pause(30s)
        expect_refused("v4", `"board/k" is open for writing`)
      },
    )

    expect_promoted("v4")
  })
}

test "a folder that can't be read only keeps a release from being promoted if it has a list" {
  with_list(() => {
    write_file("boot/v2/lost+found/x", "")
    main_host().run_function(() => file_details.chmod("boot/v2/lost+found", 0))
    expect_refused("v2", `"boot/v2/lost+found": access is denied`)
    remove_file("boot/v2/SHA256SUMS")
    expect_promoted("v2")
  })
}

fn line_for(contents: [u8], name: Str, mode: Str = " ") -> Text {
  "{codec.hex(sha256.sha256(contents))} {mode}{name}\n"
}

// What `sha256sum` writes for v2.
fn whole_list(prefix: Str = "./", mode: Str = " ") -> Text {
  ["k", "d", "r", "board/r"]
    .map(name => line_for(contents("v2", name), "{prefix}{name}", mode))
    .join("")
}

// Starts a server whose v2 also has a file in a folder, and a list that it matches.
fn with_list(scene: fn()) {
  with_server(() => {
    write_fresh("v2", "board/r")
    write_file("boot/v2/SHA256SUMS", whole_list())
    scene()
  })
}

test "a whole release is promoted, with any form of list or with none" {
  with_list(() => {
    match each(0..4) {
      // The shell makes the list before `find` runs, so it has a line for itself.
      1 => write_file("boot/v2/SHA256SUMS", line_for("", "./SHA256SUMS") + whole_list())
      2 => write_file("boot/v2/SHA256SUMS", whole_list(prefix: "", mode: "*"))
      3 => write_file("boot/v2/SHA256SUMS", whole_list().trim_end())
      else => remove_file("boot/v2/SHA256SUMS")
    }

    expect_promoted("v2")
    expect_served("v2")
  })
}

test "a release whose copy died partway is refused" {
  with_list(() => {
    write_file("boot/v2/k", contents("v2", "k")[..2048])
    expect_refused("v2", `"k" doesn't match its checksum in SHA256SUMS`)
  })
}

test "a release with a changed byte is refused" {
  with_list(() => {
    write_file("boot/v2/board/r", contents("v2", "board/r")[..4999] + "x")
    expect_refused("v2", `"board/r" doesn't match its checksum in SHA256SUMS`)
  })
}

test "a release that lacks a listed file is refused" {
  with_list(() => {
    remove_file("boot/v2/board/r")
    expect_refused("v2", `"board/r" is in SHA256SUMS, but isn't a regular file of the release`)
  })
}

test "a listed file can't be reached by a link, even to a true copy" {
  with_list(() => {
    (moved, listed) = each(("k", `"k"`), ("board", `"board/r"`))
    main_host().run_function(() => {
      io.rename("boot/v2/{moved}", "boot/outside")
      file_details.make_symlink("../outside", "boot/v2/{moved}")
    })

    expect_refused("v2", "{listed} is in SHA256SUMS, but isn't a regular file of the release")
  })
}

test "a release with a file that its list leaves out is refused" {
  with_list(() => {
    write_file("boot/v2/extra", "")
    expect_refused("v2", `"extra" isn't in SHA256SUMS`)
  })
}

test "a list that is empty, is cut short or leads out of the release is refused" {
  with_list(() => {
    write_file("boot/v2/SHA256SUMS", "")
    expect_refused("v2", `"board/r" isn't in SHA256SUMS`)

    write_file("boot/v2/SHA256SUMS", whole_list()[..100])
    expect_refused("v2", "line 2 of SHA256SUMS isn't a checksum and a name inside the release")

    write_file("boot/v2/SHA256SUMS", whole_list() + line_for(contents("v1", "k"), "../v1/k"))
    expect_refused("v2", "line 5 of SHA256SUMS isn't a checksum and a name inside the release")
  })
}

test "a list that can't be read, or isn't a regular file, is refused" {
  with_list(() => {
    list: Path = "boot/v2/SHA256SUMS"
    remove_file("boot/v2/SHA256SUMS")
    write_file("boot/true-list", whole_list())
    kind = each(0..5)
    main_host().run_function(() => match kind {
      0 => file_details.make_symlink("../true-list", list)
      1 => file_details.make_symlink("nowhere", list)
      2 => io.make_folders(list)
      3 => file_details.make_pipe(list, 0o644)
      else => {
        io.rename("boot/true-list", list)
        file_details.chmod(list, 0)
      }
    })

    refusal = run_command("promote v2 --root boot")
    expect refusal.exit_code == 1 and refusal.stderr.contains("boot/v2/SHA256SUMS")
    expect_served("v1")
  })
}

test "a file that changes after its checksum was taken keeps its release from being promoted" {
  with_list(() => {
    set_disk_fault(:slow(1s))
    change = each(0..3)
    _ = tasks.all(
      () => expect_refused("v2", `"k" changed while the release was being checked`),
      () => {
        pause(500ms)
        match change {
          0 => write_file("boot/v2/k", "x")
          1 => write_file("boot/v2/k", contents("v1", "k"))
          else => remove_file("boot/v2/k")
        }
      },
    )
  })
}

table Place | path: Str {
  kernel    | "k"
  hidden    | ".config"
  nested    | "board/r"
  deep      | "board/rev b/r"
  sublist   | "board/SHA256SUMS"
}

type Pause = Int where 0 <= it <= 40
type Copy = List<(Place, Pause)> where it.size <= 6

// Like `cp -r`, but with no moment between two files at which it seems to have finished.
fn copy_slowly(files: Copy) {
  var open_file: io.File? = none
  for (place, ms) in files {
    open_file = io.Folder.open_to_edit("boot/v3").open_to_write(place.path)
    pause(1ms * ms)
    open_file?.add(contents("v3", place.path))
  }
}

fn is_copied(files: Copy) -> Bool {
  files.all(((place, _)) => {
    read_file("boot/v3/{place.path}")?.size == 5000 * files.count(((other, _)) => other == place)
  })
}

test "a release is promoted just when it has a file and its copy has ended" (
  files: Copy,
  delay: Pause,
) {
  without_server(() => {
    main_host().run_function(() => io.make_folders("boot/v3/board/rev b"))
    _ = tasks.all(
      () => main_host().run_function(() => copy_slowly(files)),
      () => {
        pause(1ms * delay)
        if run_command("promote v3 --root boot").exit_code == 0 {
          expect not files.is_empty() and is_copied(files)
        } else {
          expect read_file("boot/current") == "v1\n"
        }
      },
    )

    expect run_command("promote v3 --root boot").exit_code == if files.is_empty() { 1 } else { 0 }
  })
}

table Edition | contents: Str {
  whole       | "firmware"
  cut         | "firm"
  altered     | "firmwarE"
  empty       | ""
}

table Spelling | before_name: Str | is_good: Bool {
  plain        | "  "             | true
  binary       | " *"             | true
  dotted       | "  ./"           | true
  one_space    | " "              | false
  absolute     | "  /"            | false
  roundabout   | "  ../v3/"       | false
}

type Line { place: Place, edition: Edition, spelling: Spelling }

type Change =
  | write(Place, Edition)
  | remove(Place)
  | replace_by_link(Place)  // to a true copy
  | add_line(Line)
  | drop_line(nth: u8)
  | list_again(Spelling)

type Changes = List<Change> where it.size <= 8

// The regular files of v3, and the lines of its list.
type Model { files: Map<Place, Edition> = Map(), lines: List<Line> = [] }

fn Model.is_whole(self) -> Bool {
  not @files.is_empty()
    and @lines.all(line => line.spelling.is_good and @files.get(line.place) == line.edition)
    and @files.all((place, _) => @lines.any(line => line.place == place))
}

// Makes the change on the disk too.
fn Model.apply(edit self, change: Change) {
  top: Path = "boot/v3"
  release = io.Folder.open_to_edit(top)
  match change {
    :write(place, edition) => {
      release.remove_tree(place.path)
      release.save(place.path, edition.contents)
      @files[place] = edition
    }
    :remove(place) => if @files.swap_remove(place) is not none { release.remove(place.path) }
    :replace_by_link(place) => if @files.swap_remove(place) is not none {
      path = top.inside(place.path) else panic("a place is inside its release")
      io.rename(path, "boot/outside")
      file_details.make_symlink("/here/boot/outside", path)
    }
    :add_line(line) => @lines.push(line)
    :drop_line(nth) => if not @lines.is_empty() { _ = @lines.remove(Int(nth) % @lines.size) }
    :list_again(spelling) =>
      @lines = @files.map((place, edition) => Line { place, edition, spelling })
  }

  lines = @lines.map(line => {
    checksum = codec.hex(sha256.sha256(line.edition.contents))
    "{checksum}{line.spelling.before_name}{line.place.path}\n"
  })

  release.save("SHA256SUMS", lines.join(""))
}

test "a release with a list is promoted just when it matches, whatever happens to either" (
  changes: Changes,
) {
  without_server(() => {
    var model = Model {}
    main_host().run_function(() => {
      io.make_folders("boot/v3/board/rev b")
      for change in [Change.write(:kernel, :whole), :write(:deep, :whole), :list_again(:plain)] {
        model.apply(change)
      }
    })

    for change in changes {
      write_file("boot/current", "v1\n")
      main_host().run_function(() => model.apply(change))
      exit_code = run_command("promote v3 --root boot").exit_code
      expect exit_code == if model.is_whole() { 0 } else { 1 }
      expect read_file("boot/current") == if model.is_whole() { "v3\n" } else { "v1\n" }
    }
  })
}
