// A name that meets a symbolic link is served as the file that it leads to, inside its release.
import file_details
import io
import system
import tasks
import server/scenarios { main_host, write_file }
import ../kit/client { Client, begin, begin_with, eventually, fetch }
import ../kit/site {
  contents, interrupt_each_step, let_files_age, pause, promote, remove, with_server, write_fresh,
}
import ../kit/wire { ack, window_request }

with scenarios

// Makes a link, in place of whatever has its name.
fn link(path: Str, target: Str) {
  main_host().run_function(() => {
    file_details.make_symlink(system.any_path(target), "boot/new-link")
    io.rename("boot/new-link", system.any_path("boot/{path}"))
  })
}

// Starts a server whose `k` is a link to a kernel, and whose `cfg` is a link to a folder.
fn with_links(options: Str = "", scene: fn()) {
  with_server(options, () => {
    for (release, kernel) in [("v1", "k-5.1"), ("v2", "k-6.0")] {
      for name in [kernel, "menu", "boards/menu", "boards/a/dtb"] { write_fresh(release, name) }
      link("{release}/k", kernel)
      link("{release}/cfg", "./boards/a")
      link("{release}/boards/a/default", "../menu")
    }

    let_files_age()
    scene()
  })
}

// Acknowledges a block, and returns the contents of the next few.
fn take_after(client: Client, acknowledged: Int, count: Int) -> List<u8> {
  client.send(ack(acknowledged))
  var received = List<u8>()
  for _ in 0..count { received.extend(client.receive(eventually)[4..]) }
  received
}

test "a link is served as the file that it leads to, with or without a window" {
  with_links(() => {
    name = each("k", "/k")
    expect fetch("a", name) == "v1 k-5.1"

    download = begin_with("a", window_request(name, 4))
    received = take_after(download, 0, 4) + take_after(download, 4, 4) + take_after(download, 8, 2)
    expect received == contents("v1", "k-5.1").bytes
  })
}

test "a link may be a folder on the way" {
  with_links(() => {
    expect fetch("a", "cfg/dtb") == "v1 boards/a/dtb"
    expect fetch("a", "cfg/default") == "v1 boards/menu"
    for name in ["cfg/none", "cfg", "k/x"] { expect fetch("a", name) == "error 1" }
    for name in ["cfg/../menu", "./k", "//k"] { expect fetch("a", name) == "error 2" }
  })
}

test "an absolute link leads back to the top from far down a release" {
  with_server(() => {
    deepest = ["a", "b", "c", "e"].map(letter => letter.repeat(200)).join("/")
    write_file("boot/v1/{deepest}/k", contents("v1", "deepest"))
    link("v1/{deepest}/l", "/here/boot/v1/k")
    expect fetch("a", "{deepest}/l") == "v1 k" and fetch("a", "{deepest}/k") == "v1 deepest"
  })
}

test "a chain of 8 links is served, but not a longer one, a loop or a link to nothing" {
  with_links(() => {
    link("v1/l1", "k-5.1")
    for number in 2..=9 { link("v1/l{number}", "l{number - 1}") }
    link("v1/x", "y")
    link("v1/y", "x")
    link("v1/gone", "nothing")
    expect fetch("a", "l9") == "error 2" and fetch("a", "x") == "error 2"
    expect fetch("a", "gone") == "error 1" and fetch("a", "l8") == "v1 k-5.1"
  })
}

test "no link gets a device a file from outside its release" {
  with_links(each("", "--boot-gap 30"), () => {
    for target in ["../v2/k-6.0", "/here/boot/v2/k-6.0", "cfg/../../../current", "../none"] {
      link("v1/out", target)
      expect fetch("a", "out") == "error 2"
    }

    link("v1/up", "..")
    expect fetch("a", "up/v2/k") == "error 2" and fetch("a", "up/current") == "error 2"
  })
}

test "the log says why a link is refused" {
  with_links(each("", "--boot-gap 30"), () => {
    link("v1/out", "../v2/k")
    link("v1/loop", "loop")
    link("v1/l1", "k-5.1")
    for number in 2..=9 { link("v1/l{number}", "l{number - 1}") }
    main_host().run_function(() => file_details.make_pipe("boot/v1/pipe", 0o644))
    link("v1/p", "pipe")

    for (name, reason) in [
      ("out", "leads out of its release"),
      ("loop", "needs more than 8 links"),
      ("l9", "needs more than 8 links"),
      ("p", "leads to a pipe, a socket or a device"),
    ] {
      since = scenarios.checkpoint()
      expect fetch("a", name) == "error 2"
      pause(10ms)
      expect since.log_lines().any(line => line.contains(name) and line.ends_with(reason))
      expect not since.was_logged("isn't followed")
    }
  })
}

test "a transfer outlasts a change to its link, and the removal of its release" {
  with_links(() => {
    download = begin("a", "k")
    var received = download.answer[4..] + take_after(download, 1, 1)
    link("v1/k", "menu")
    for number in 2..4 { received += take_after(download, number, 1) }
    promote("v2")
    remove("v1")
    for number in 4..10 { received += take_after(download, number, 1) }
    expect received == contents("v1", "k-5.1").bytes and fetch("a", "k") == "v2 k-6.0"
  })
}

test "a link's file isn't served while it's open for writing" {
  with_links(each("", "--boot-gap 30"), () => {
    (name, path) = each(("k", "k-5.1"), ("cfg/dtb", "boards/a/dtb"))
    writer = main_host().run_function(() => io.open_to_write(system.any_path("boot/v1/{path}")))
    expect fetch("a", name) == "error 0"
    writer.close()
    expect fetch("a", name) == "v1 {path}"
  })
}

test "a boot's first file goes by the name that was asked for" {
  with_links("--boot-gap 30", () => {
    expect fetch("a", "k") == "v1 k-5.1"
    promote("v2")
    expect fetch("a", "k-5.1") == "v1 k-5.1"
    expect begin_with("a", concat([[0, 1], "k\0netascii\0"])).finish() == "error 4"
    expect fetch("a", "cfg/dtb") == "v1 boards/a/dtb"
    expect fetch("a", "k") == "v2 k-6.0" and fetch("a", "cfg/dtb") == "v2 boards/a/dtb"
  })
}

test "a request gets the old file or the new, wherever a link or a file is replaced in its steps" {
  with_links(() => {
    swap = each("link by link", "file by link", "link by file")
    (outcome, _) = interrupt_each_step(
      () => fetch("a", "k"),
      () => match swap {
        "link by link" => link("v1/k", "menu")
        "file by link" => link("v1/k-5.1", "menu")
        else => main_host().run_function(() => io.rename("boot/v1/menu", "boot/v1/k"))
      },
    )

    expect outcome == "v1 k-5.1" or outcome == "v1 menu"
  })
}

test "a request stays in its release, wherever a link out of it appears in its steps" {
  with_links(() => {
    link("v1/k", "cfg/dtb")
    path = each("boards", "boards/a/dtb")
    (outcome, changed) = interrupt_each_step(
      () => fetch("a", "k"),
      () => {
        link("v1/out", "/here/boot/v2/{path}")
        expect main_host().run_function(() => io.Folder.open_to_edit("boot/v1").swap("out", path))
      },
    )

    expect outcome == "v1 boards/a/dtb" or (changed is not none and outcome == "error 2")
  })
}

test "the test for a writer is of the file that was opened, wherever its link changes" {
  with_links(() => {
    _writer = main_host().run_function(() => io.open_to_write("boot/v1/k-5.1"))
    (outcome, _) = interrupt_each_step(() => fetch("a", "k"), () => link("v1/k", "menu"))
    expect outcome == "error 0" or outcome == "v1 menu"
  })
}

test "a new file is tested for a writer again, even if its link has changed meanwhile" {
  with_links(() => {
    write_fresh("v1", "k-5.1")
    (outcome, _writer) = tasks.all(
      () => fetch("a", "k"),
      () => {
        pause(10ms)
        link("v1/k", "menu")
        main_host().run_function(() => io.open_to_write("boot/v1/k-5.1"))
      },
    )

    expect outcome == "error 0"
  })
}

test "a request goes on to the new release, wherever the old one is removed among its links" {
  with_links(() => {
    (outcome, _) = interrupt_each_step(
      () => fetch("a", "k"),
      () => {
        write_file("boot/current", "v2\n")
        remove("v1")
      },
    )

    expect outcome == "v1 k-5.1" or outcome == "v2 k-6.0"
  })
}

test "a disk that fails as a link is read gives error 0" {
  with_links(() => {
    FileInfo.read_link_in.answer_next(:failed(:other))
    expect fetch("a", "k") == "error 0" and fetch("a", "k") == "v1 k-5.1"
  })
}
