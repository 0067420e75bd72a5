// These tests run the real main on a simulated network, disk and clock. They spell packets out by
// hand, so that they share no mistake with the server.
import file_details
import sim
import system
import server/scenarios {
  checkpoint, main_host, power_loss, remove_file, run_command, send_sigterm, set_disk_fault, start,
  udp_connect_to, write_bytes, write_file,
}

with scenarios

const server_port: net.Port = 8090

// Nine full blocks and a short one. Each block's bytes tell its number and its release.
fn firmware(release: Str) -> List<u8> {
  var bytes = List<u8>()
  for number in 1..=10 { bytes.extend(contents_of(release, number)) }
  bytes
}

fn contents_of(release: Str, number: Int) -> Text {
  "{release} block {number}".pad_end(if number == 10 { 100 } else { 512 })
}

fn block(release: Str, number: Int) -> List<u8> {
  concat([[0, 3, 0, u8(number)], contents_of(release, number)])
}

// Starts a server on which v1 is current and v2 is staged.
fn with_server(scene: fn()) {
  scenarios.run(
    main,
    settings: ["serve", "--root", "boot", "--host", "127.0.0.1", "--port", "8090"],
    files: [
      ("boot/current", "v1\n"),
      ("boot/v1/fw", firmware("v1")),
      ("boot/v2/fw", firmware("v2")),
      ("secret", "x"),
    ],
    scene,
  )
}

fn read_request(name: Str) -> List<u8> { concat([[0, 1], "{name}\0octet\0"]) }

fn ack(number: Int) -> List<u8> { [0, 4, 0, u8(number)] }

// Sends a packet, and returns the first reply, which is empty if none comes promptly.
fn send(device: Str, packet: [u8], limit: Duration = 50ms) -> List<u8> {
  write_bytes(device, packet, limit).bytes()
}

fn receive(device: Str, limit: Duration) -> List<u8> { write_bytes(device, [], limit).bytes() }

fn ask(device: Str, packet: [u8]) -> List<u8> {
  udp_connect_to(device, server_port)
  send(device, packet)
}

// Makes a request, and points the device at the transfer's port. Returns that and the first reply.
fn begin(device: Str, request: [u8], limit: Duration = 50ms) -> (net.Port, List<u8>) {
  udp_connect_to(device, server_port)
  reply = write_bytes(device, request, limit)
  digits = reply.header("from").cut_last(':').1 else panic("an address has a port")
  port = net.Port(digits.to_int() else panic("a port is a number"))
  udp_connect_to(device, port)
  (port, reply.bytes())
}

// Acknowledges `acknowledged` and each block after it, and expects the rest of the firmware.
fn finish(device: Str, release: Str, acknowledged: Int, limit: Duration = 50ms) {
  for number in acknowledged..10 {
    expect send(device, ack(number), limit) == block(release, number + 1)
  }

  expect send(device, ack(10), limit).is_empty()
}

fn window_request(size: Int) -> List<u8> { concat([read_request("fw"), "windowsize\0{size}\0"]) }

fn option_ack(size: Int) -> List<u8> { concat([[0, 6], "windowsize\0{size}\0"]) }

// Sends a packet, unless it's empty. Returns the next burst, if that begins within the limit.
fn burst_after(device: Str, packet: [u8], limit: Duration = 50ms) -> List<List<u8>> {
  var burst = List<List<u8>>(), next = write_bytes(device, packet, limit).bytes()
  while not next.is_empty() {
    burst.push(next)
    next = receive(device, 1ms)
  }

  burst
}

fn blocks(release: Str, first: Int, last: Int) -> List<List<u8>> {
  List.filled_by(last - first + 1, i => block(release, first + i))
}

// Negotiates a window of four blocks, and receives the first four.
fn begin_window(device: Str, release: Str) {
  expect begin(device, window_request(4)).1 == option_ack(4)
  expect burst_after(device, ack(0)) == blocks(release, 1, 4)
}

fn run_promote(release: Str) {
  expect run_command("promote {release} --root boot").exit_code == 0
}

fn error_code(packet: [u8]) -> u16? {
  if packet.be16(0) == 5 { packet.be16(2) } else { none }
}

test "a file arrives one block at a time" {
  with_server(() => {
    since = checkpoint()
    expect begin("a", read_request(each("fw", "/fw"))).1 == block("v1", 1)
    finish("a", "v1", 1)
    expect receive("a", 20s).is_empty()
    expect since.was_logged("fw of v1: sent")
  })
}

test "a file that fills its last block ends with an empty one" {
  with_server(() => {
    write_file("boot/v1/board/empty", "")
    expect begin("a", read_request("board/empty")).1 == [0, 3, 0, 1]

    write_file("boot/v1/full", contents_of("v1", 1))
    expect begin("b", read_request("full")).1 == block("v1", 1)
    expect send("b", ack(1)) == [0, 3, 0, 2]
  })
}

test "a file arrives a window at a time" {
  with_server(() => {
    begin_window("a", "v1")
    expect burst_after("a", ack(4)) == blocks("v1", 5, 8)
    expect burst_after("a", ack(8)) == blocks("v1", 9, 10)
    expect burst_after("a", ack(10), limit: 20s).is_empty()
  })
}

test "the window is at most 64 blocks, and other options are declined" {
  with_server(() => {
    expect ask("a", window_request(1)) == option_ack(1)
    expect ask("b", window_request(65_535)) == option_ack(64)
    expect ask("c", concat([window_request(8), "blksize\01428\0"])) == option_ack(8)
    expect ask("d", concat([read_request("fw"), "tsize\00\0"])) == block("v1", 1)
    expect ask("e", window_request(0)) == block("v1", 1)
  })
}

test "lost options are sent again" {
  with_server(() => {
    _ = begin("a", window_request(4))
    expect burst_after("a", [], limit: 1s) == [option_ack(4)]
    expect burst_after("a", ack(0)) == blocks("v1", 1, 4)
  })
}

test "after a loss, sending resumes just past the last acknowledged block" {
  with_server(() => {
    begin_window("a", "v1")
    expect burst_after("a", ack(2)) == blocks("v1", 3, 6)
    expect burst_after("a", [], limit: 1s) == blocks("v1", 3, 6)
  })
}

test "duplicate, stale and premature acknowledgments get no answer, and skip nothing" {
  with_server(() => {
    begin_window("a", "v1")
    expect burst_after("a", ack(4)) == blocks("v1", 5, 8)
    for number in [4, 4, 4, 2, 0, 9, 10] { expect send("a", ack(number)).is_empty() }
    expect burst_after("a", [], limit: 1s) == blocks("v1", 5, 8)
  })
}

test "duplicate acknowledgments don't keep a transfer alive" {
  with_server(() => {
    since = checkpoint()
    begin_window("a", "v1")
    while checkpoint().at - since.at < 11_000 { _ = send("a", ack(0)) }
    expect since.was_logged("went silent")
  })
}

test "a silent device gets ten attempts and is dropped, while another is served" {
  with_server(() => {
    since = checkpoint()
    expect begin("silent", read_request("fw")).1 == block("v1", 1)
    expect begin("b", read_request("fw")).1 == block("v1", 1)
    finish("b", "v1", 1)

    for _ in 1..10 { expect receive("silent", 1s) == block("v1", 1) }
    expect receive("silent", 20s).is_empty()
    expect since.was_logged("went silent")
  })
}

test "a stranger can neither advance a transfer nor end it" {
  with_server(() => {
    udp_connect_to("stranger", begin("a", read_request("fw")).0)
    expect error_code(send("stranger", ack(1))) == 5
    expect send("stranger", [0, 5, 0, 0, 0]).is_empty()
    expect receive("a", 1s) == block("v1", 1)
    finish("a", "v1", 1)
  })
}

test "an error from the device ends its transfer" {
  with_server(() => {
    _ = begin("a", read_request("fw"))
    expect send("a", [0, 5, 0, 3, 0]).is_empty()
    expect receive("a", 20s).is_empty()
  })
}

test "a transfer stays on its release through a promotion, resent blocks included" {
  with_server(() => {
    begin_window("old", "v1")
    run_promote("v2")
    expect burst_after("old", [], limit: 1s) == blocks("v1", 1, 4)
    expect burst_after("old", ack(2)) == blocks("v1", 3, 6)
    begin_window("new", "v2")
    expect burst_after("old", ack(6)) == blocks("v1", 7, 10)
  })
}

test "a transfer is pinned before its options are acknowledged" {
  with_server(() => {
    _ = begin("a", window_request(4))
    run_promote("v2")
    expect burst_after("a", ack(0)) == blocks("v1", 1, 4)
  })
}

test "a repeated request doesn't start a second transfer, of another release" {
  with_server(() => {
    (port, _) = begin("a", read_request("fw"))
    run_promote("v2")
    expect ask("a", read_request("fw")).is_empty()
    expect burst_after("a", [], limit: 1s) == [block("v1", 1)]
    udp_connect_to("a", port)
    finish("a", "v1", 1)
  })
}

test "a device that starts over is served at once" {
  with_server(() => {
    (old_port, _) = begin("a", read_request("fw"))
    expect send("a", ack(1)) == block("v1", 2)
    (port, first) = begin("a", read_request("fw"))
    expect port != old_port and first == block("v1", 1)
  })
}

test "a device that starts over after a promotion isn't sent both releases at once" {
  with_server(() => {
    _ = begin("a", read_request("fw"))
    expect send("a", ack(1)) == block("v1", 2)
    run_promote("v2")
    expect ask("a", read_request("fw")).is_empty()
    for _ in 0..10 { expect receive("a", 1s) == block("v2", 1) }
    expect receive("a", 20s).is_empty()
  })
}

test "a device that starts over doesn't wait behind another that did so first" {
  with_server(() => {
    for device in ["x", "y"] {
      _ = begin(device, read_request("fw"))
      expect send(device, ack(1)) == block("v1", 2)
      _ = tasks.sleep(200ms)
    }

    // X's old transfer is the first to end, whichever of them has waited longer.
    run_promote("v2")
    devices = each(["y", "x"], ["x", "y"])
    _ = tasks.map_index(2, i => {
      _ = tasks.sleep(50ms * i)
      udp_connect_to(devices[i], server_port)
      expect send(devices[i], read_request("fw"), limit: 1500ms) == block("v2", 1)
      for _ in 1..10 { expect receive(devices[i], 1100ms) == block("v2", 1) }
      expect receive(devices[i], 20s).is_empty()
    })
  })
}

test "a request that the network repeats after a promotion leaves the running transfer alone" {
  with_server(() => {
    (port, _) = begin("a", read_request("fw"))
    expect send("a", ack(1)) == block("v1", 2)
    run_promote("v2")
    expect ask("a", read_request("fw")).is_empty()
    udp_connect_to("a", port)
    for number in 2..10 { expect send("a", ack(number)) == block("v1", number + 1) }
  })
}

test "a device whose last acknowledgment is lost doesn't get that file in place of its next" {
  with_server(() => {
    write_file("boot/v1/menu", "x")
    expect ask("a", read_request("menu")) == [0, 3, 0, 1, 'x']
    expect ask("a", read_request("fw")).is_empty()
    for _ in 0..10 { expect receive("a", 1s) == block("v1", 1) }
    expect receive("a", 20s).is_empty()
  })
}

test "a device that has finished one file is sent its next at once" {
  with_server(() => {
    write_file("boot/v1/menu", "x")
    _ = begin("a", read_request("menu"))
    expect send("a", ack(1)).is_empty()
    expect ask("a", read_request("fw")) == block("v1", 1)
  })
}

test "a device that was dropped can ask again" {
  with_server(() => {
    _ = begin("a", read_request("fw"))
    for _ in 1..10 { expect receive("a", 1s) == block("v1", 1) }
    expect receive("a", 2s).is_empty()
    expect ask("a", read_request("fw")) == block("v1", 1)
  })
}

test "a transfer outlasts the removal of its release, and the reuse of that name" {
  with_server(() => {
    _ = begin("a", read_request("fw"))
    run_promote("v2")
    main_host().run_function(() => io.remove_tree("boot/v1"))
    write_file("boot/v1/fw", firmware("v3"))
    run_promote("v1")
    finish("a", "v1", 1)
    expect ask("b", read_request("fw")) == block("v3", 1)
  })
}

test "a transfer outlasts the staging of a release by hard links" {
  with_server(() => {
    _ = begin("a", read_request("fw"))
    main_host().run_function(() => file_details.make_hard_link("boot/v1/fw", "boot/v2/same"))
    expect send("a", ack(1)) == block("v1", 2)
    main_host().run_function(() => io.remove_tree("boot/v1"))
    finish("a", "v1", 2)
  })
}

test "a transfer outlasts a change to its file's mode" {
  with_server(() => {
    begin_window("a", "v1")
    expect burst_after("a", ack(2)) == blocks("v1", 3, 6)
    main_host().run_function(() => file_details.chmod("boot/v1/fw", 0o444))
    expect burst_after("a", ack(6)) == blocks("v1", 7, 10)
  })
}

test "a file that is overwritten in place ends its transfer, even if its time is put back" {
  with_server(() => {
    _ = begin("a", read_request("fw"))
    puts_time_back = each(false, true)
    main_host().run_function(() => {
      file = io.open_to_write("boot/v1/fw")
      modified = file.stat().modified
      file.write_at(0, firmware("v2"))
      if puts_time_back { file_details.set_metadata(file, modified: modified) }
    })

    expect error_code(send("a", ack(1))) == 0
    expect receive("a", 20s).is_empty()
  })
}

// Writes over v1's firmware from this block on, with v2's, and puts its time back.
fn overwrite_from(first: Int) {
  main_host().run_function(() => {
    file = io.open_to_write("boot/v1/fw")
    modified = file.stat().modified
    file.write_at((first - 1) * 512, firmware("v2")[(first - 1) * 512..])
    file_details.set_metadata(file, modified: modified)
  })
}

test "an overwritten block is never sent, even if its release is then removed" {
  with_server(() => {
    _ = begin("a", read_request("fw"))
    first = each(1, 2, 5, 10)
    overwrite_from(first)
    if each(false, true) {
      run_promote("v2")
      main_host().run_function(() => io.remove_tree("boot/v1"))
    }

    for number in 2..first { expect send("a", ack(number - 1)) == block("v1", number) }
    expect error_code(send("a", ack(max(first - 1, 1)))) == 0
    expect receive("a", 20s).is_empty()
  })
}

test "a block that is overwritten after it was sent isn't sent again" {
  with_server(() => {
    begin_window("a", "v1")
    overwrite_from(4)
    expect burst_after("a", [], limit: 1s).map(error_code) == [0]
  })
}

test "a file that is overwritten while the options are agreed on ends its transfer" {
  with_server(() => {
    _ = begin("a", window_request(4))
    overwrite_from(1)
    expect burst_after("a", ack(0)).map(error_code) == [0]
  })
}

test "a file that grows, shrinks or is only touched ends its transfer" {
  with_server(() => {
    _ = begin("a", read_request("fw"))
    size = each(600, 4708, 6000)
    main_host().run_function(() => {
      file = io.open_to_write("boot/v1/fw")
      modified = file.stat().modified
      file.resize(size)
      if size == 4708 {
        file_details.set_metadata(file, modified: system.FileTime.from_seconds(1))
      } else {
        file_details.set_metadata(file, modified: modified)
      }
    })

    expect error_code(send("a", ack(1))) == 0
  })
}

type Offset = Int where 0 <= it <= 4708

test "a file isn't served until its writer has finished, wherever and however long it pauses" (
  written: Offset,
  truncates: Bool,
  offers_window: Bool,
) {
  with_server(() => {
    _ = tasks.all(
      () => main_host().run_function(() => {
        file = io.open_to_write("boot/v1/fw")
        if truncates { file.resize(0) }
        file.write_at(0, firmware("v2")[..written])
        _ = tasks.sleep(1m)
        file.write_at(written, firmware("v2")[written..])
      }),
      () => {
        _ = tasks.sleep(30s)
        request = if offers_window { window_request(4) } else { read_request("fw") }
        expect error_code(ask("a", request)) == 0
      },
    )

    expect begin("b", read_request("fw")).1 == block("v2", 1)
    finish("b", "v2", 1)
  })
}

// Before each of a request's file operations in turn, a writer opens a file of this age, writes
// over half of it and keeps it open. The server stays paused until `meanwhile` returns.
fn expect_no_mix(age: Duration, meanwhile: fn(io.File)) {
  with_server(() => {
    write_file("boot/v1/fw", ['A'; 400])
    _ = tasks.sleep(age)
    udp_connect_to("a", server_port)
    step = each(1..=40)
    (reply, writer) = sim.pause_at_file_operation(
      step,
      1s,
      () => send("a", read_request("fw"), limit: 75ms),
      _ => main_host().run_function(() => {
        file = io.open_to_write("boot/v1/fw")
        file.write_at(0, ['B'; 200])
        meanwhile(file)
        file
      }),
    )

    is_whole = reply == concat([[0, 3, 0, 1], ['A'; 400]])
    expect is_whole or (writer is not none and error_code(reply) == 0)
    if step == 40 { expect writer is none }  // So no step was left out.
  })
}

test "a file isn't served half written, wherever its writer comes among a request's steps" {
  // A write that comes soon enough after the last one doesn't move the file's time.
  age = each(0s, 200us, 5ms, 19ms, 20ms, 1s)
  stall = each(0s, 25ms)
  expect_no_mix(age, _ => { _ = tasks.sleep(stall) })
}

test "a file isn't served half written from a disk that rounds its new time down" {
  expect_no_mix(2s, file => {
    file_details.set_metadata(file, modified: system.FileTime.of(Clock.now() - 500ms))
  })
}

test "a request only waits for a file whose time is about now" {
  with_server(() => {
    age = each(0s, 1s, -1s, -24h * 36_500)
    main_host().run_function(() => {
      modified = system.FileTime.of(Clock.now() - age)
      file_details.set_metadata(io.open_to_write("boot/v1/fw"), modified: modified)
    })

    udp_connect_to("a", server_port)
    early = send("a", read_request("fw"), limit: 19ms)
    if age == 0s {
      expect early.is_empty() and receive("a", 19ms) == block("v1", 1)
    } else {
      expect early == block("v1", 1)
    }
  })
}

test "a user who can't tell about writers can still serve a file, and promote a release" {
  with_server(() => {
    write_file("boot/v1/fw", firmware("v1"))  // A new file is tested for a writer twice.
    main_host().run_function(() => {
      file_details.chown("boot/v1/fw", 7, none)
      file_details.chown("boot/v2/fw", 7, none)
    })

    main_host().edit_disk(disk => disk.user = 1000)
    expect main_host().run_function(() => io.is_open_for_writing("boot/v1/fw")) is none

    expect begin("a", read_request("fw")).1 == block("v1", 1)
    finish("a", "v1", 1)
    run_promote("v2")
    expect ask("b", read_request("fw")) == block("v2", 1)
  })
}

test "a device that asks after an overwrite gets the file as it is, beside an older transfer" {
  with_server(() => {
    _ = begin("old", read_request("fw"))
    overwrite_from(1)
    expect begin("new", read_request("fw")).1 == block("v2", 1)
    expect error_code(send("old", ack(1))) == 0
    finish("new", "v2", 1)
  })
}

test "a change that moves none of the file's times is caught, and the device can then ask again" {
  with_server(() => {
    _ = begin("silent", read_request("fw"))
    _ = begin("a", read_request("fw"))
    main_host().edit_disk(disk => disk.files["boot/v1/fw"] = firmware("v2"))
    expect error_code(send("a", ack(1))) == 0
    expect begin("b", read_request("fw")).1 == block("v2", 1)
    finish("b", "v2", 1)
  })
}

test "devices that ask during a promotion and a removal each get one whole release" {
  with_server(() => simulate(only: [], () => {
    _ = tasks.map_index(3, i => {
      if i == 0 {
        write_file("boot/current", "v2\n")
        main_host().run_function(() => io.remove_tree("boot/v1"))
      } else {
        // The simulation resumes the server late at each of its waits, and those delays add up.
        first = begin("device-{i}", read_request("fw"), limit: 5s).1
        expect first == block("v1", 1) or first == block("v2", 1)
        finish("device-{i}", if first == block("v1", 1) { "v1" } else { "v2" }, 1, limit: 5s)
      }
    })
  }))
}

test "a request that is caught between the pointer and its file goes on to the new release" {
  with_server(() => {
    set_disk_fault(:stalled("boot/v1/fw"))
    expect ask("a", read_request("fw")).is_empty()
    main_host().edit_disk(disk => {
      disk.write_file("boot/current", "v2\n")
      if each(false, true) { _ = disk.files.swap_remove("boot/v1/fw") }
    })

    set_disk_fault(:ok)
    expect receive("a", 500ms) == block("v2", 1)
  })
}

test "a failing disk is reported as such, and never as a missing file or as wrong data" {
  with_server(() => {
    reply = simulate(only: [:error], () => ask("a", read_request("fw")))
    if reply.is_empty() {
      // The server had no socket to answer from, so the device asks again.
      expect ask("a", read_request("fw")) == block("v1", 1)
    } else {
      expect reply == block("v1", 1) or error_code(reply) == 0
    }
  })
}

test "a promotion outlasts a power cut" {
  with_server(() => {
    run_promote("v2")
    power_loss()
    start([])
    expect ask("a", read_request("fw")) == block("v2", 1)
  })
}

test "a device can't read outside the current release" {
  with_server(() => {
    main_host().run_function(() => file_details.make_symlink("../v2/fw", "boot/v1/link"))
    for name in ["../v2/fw", "../current", "/../../secret", "./fw", "//fw", "link"] {
      expect error_code(ask("a", read_request(name))) == 2
    }

    for name in ["v2/fw", "current", "secret", "fw/x"] {
      expect error_code(ask("a", read_request(name))) == 1
    }
  })
}

test "nothing is served while the pointer names no release" {
  with_server(() => {
    refusal = concat([[0, 5, 0, 0], "no release is available\0"])
    for pointer in ["", "\n", ".\n", "..\n", "v1/../v2\n", "v3\n"] {
      write_file("boot/current", pointer)
      expect ask("a", read_request("fw")) == refusal
    }

    remove_file("boot/current")
    expect ask("a", read_request("fw")) == refusal
  })
}

test "a request that can't be served is refused with the protocol's code" {
  with_server(() => {
    expect error_code(ask("a", read_request("missing"))) == 1
    expect error_code(ask("a", concat([[0, 2], "fw\0octet\0"]))) == 2
    expect error_code(ask("a", concat([[0, 1], "fw\0netascii\0"]))) == 4
    expect error_code(ask("a", concat([[0, 1], "fw"]))) == 4
  })
}

test "a packet that isn't a request gets no reply" {
  with_server(() => {
    expect ask("a", [0, 5, 0, 0, 0]).is_empty()
    expect ask("a", [0, 4, 0, 1]).is_empty()
    expect ask("a", [0]).is_empty()
  })
}

test "the server stops cleanly, without waiting for a transfer" {
  with_server(() => {
    _ = begin("a", read_request("fw"))
    since = checkpoint()
    send_sigterm()
    expect since.exit_codes() == [0] and checkpoint().at - since.at < 500
  })
}
