// These tests run the promote command on releases that may be unfinished, beside a real server.
import file_details
import io
import tasks
import server/scenarios { CommandResult, main_host, read_file, run_command, udp_connect_to }
import server/scenarios { write_bytes, write_file }
import ./main

with scenarios

fn contents_of(path: Str) -> Text { path.pad_end(5000) }

// Starts a server on which v1 is current and v2 is staged.
fn with_server(scene: fn()) {
  scenarios.run(
    main.main,
    settings: ["serve", "--root", "boot", "--host", "127.0.0.1", "--port", "8090"],
    files: [
      ("boot/current", "v1\n"),
      ("boot/v1/k", contents_of("v1/k")),
      ("boot/v2/k", contents_of("v2/k")),
      ("boot/v2/board/r", contents_of("v2/board/r")),
    ],
    scene,
  )
}

fn expect_served(release: Str) {
  udp_connect_to(release, 8090)
  reply = write_bytes(release, concat([[0, 1], "k\0octet\0"]), 2s).bytes()
  expect reply == concat([[0, 3, 0, 1], contents_of("{release}/k")[..512]])
}

fn expect_promoted(release: Str) {
  expect run_command("promote {release} --root boot")
    == CommandResult { stdout: "promoted {release}\n" }
  expect read_file("boot/current") == "{release}\n"
}

fn expect_refused(release: Str, reason: Str) {
  expect run_command("promote {release} --root boot")
    == CommandResult { exit_code: 1, stderr: "bootserver: {reason}\n" }
  expect read_file("boot/current") == "v1\n"
  expect_served("v1")
}

test "a release with no file is refused, but one whose only file is empty isn't" {
  with_server(() => {
    main_host().run_function(() => io.make_folders("boot/v3"))
    match each(0..3) {
      1 => main_host().run_function(() => io.make_folders("boot/v3/board"))
      2 => write_file("boot/v3/SHA256SUMS", "")
      else => {}
    }

    expect_refused("v3", "the release has no files")
    write_file("boot/v4/board/k", "")
    expect_promoted("v4")
  })
}

test "a release is refused until the writer of its file has closed it" {
  with_server(() => {
    _ = tasks.all(
      () => main_host().run_function(() => {
        io.make_folders("boot/v4/board")
        file = io.open_to_write("boot/v4/board/k")
        file.add(contents_of("v4/board/k")[..2048])
        _ = tasks.sleep(1m)
        file.add(contents_of("v4/board/k")[2048..])
      }),
      () => {
        _ = tasks.sleep(30s)
        expect_refused("v4", `"board/k" is open for writing`)
      },
    )

    expect_promoted("v4")
  })
}

test "a folder that can't be read doesn't keep a release from being promoted" {
  with_server(() => {
    write_file("boot/v2/lost+found/x", "")
    main_host().run_function(() => file_details.chmod("boot/v2/lost+found", 0))
    expect_promoted("v2")
  })
}

table Place | path: Str {
  kernel    | "k"
  hidden    | ".config"
  nested    | "board/r"
  deep      | "board/rev b/r"
  sublist   | "board/SHA256SUMS"
}

type Pause = Int where 0 <= it <= 40
type Copy = List<(Place, Pause)> where it.size <= 6

// Like `cp -r`, but with no moment between two files at which it seems to have finished.
fn copy_slowly(files: Copy) {
  var open_file: io.File? = none
  for (place, pause) in files {
    open_file = io.Folder.open_to_edit("boot/v3").open_to_write(place.path)
    _ = tasks.sleep(1ms * pause)
    open_file?.add(contents_of(place.path))
  }
}

fn is_copied(files: Copy) -> Bool {
  files.all(((place, _)) => {
    read_file("boot/v3/{place.path}")?.size == 5000 * files.count(((other, _)) => other == place)
  })
}

test "a release is promoted just when it has a file and its copy has ended" (
  files: Copy,
  delay: Pause,
) {
  scenarios.run(main.main, autostart: false, files: [("boot/current", "v1\n")], () => {
    main_host().run_function(() => io.make_folders("boot/v3/board/rev b"))
    _ = tasks.all(
      () => main_host().run_function(() => copy_slowly(files)),
      () => {
        _ = tasks.sleep(1ms * delay)
        if run_command("promote v3 --root boot").exit_code == 0 {
          expect not files.is_empty() and is_copied(files)
        } else {
          expect read_file("boot/current") == "v1\n"
        }
      },
    )

    expect run_command("promote v3 --root boot").exit_code == if files.is_empty() { 1 } else { 0 }
  })
}
