// A transfer stays on the release that was current when it began, whatever the operator does.
import file_details
import tasks
import server/scenarios { main_host, set_disk_fault, write_file }
import ../kit/client {
  begin, begin_window, begin_with, block, blocks, eventually, new_client, one_timeout,
}
import ../kit/site { contents, promote, remove, with_server }
import ../kit/wire { read_request, window_request }

with scenarios

test "a transfer stays on its release through a promotion, resent blocks included" {
  with_server(() => {
    earlier = begin_window("a", "v1")
    promote("v2")
    expect earlier.burst(one_timeout) == blocks("v1", 1, 4)
    expect earlier.burst_after(2) == blocks("v1", 3, 6)
    _later = begin_window("a", "v2")
    expect earlier.burst_after(6) == blocks("v1", 7, 10)
  })
}

test "a transfer is pinned before its options are acknowledged" {
  with_server(() => {
    client = begin_with("a", window_request("k", 4))
    promote("v2")
    expect client.burst_after(0) == blocks("v1", 1, 4)
  })
}

test "a transfer outlasts the removal of its release, and the reuse of that name" {
  with_server(() => {
    client = begin("a", "k")
    promote("v2")
    remove("v1")
    write_file("boot/v1/k", contents("v3", "k"))
    promote("v1")
    client.expect_rest("v1", 1)
    expect begin("a", "k").answer == block("v3", 1)
  })
}

test "a transfer outlasts the staging of a release by hard links" {
  with_server(() => {
    client = begin("a", "k")
    main_host().run_function(() => file_details.make_hard_link("boot/v1/k", "boot/v2/same"))
    expect client.acknowledge(1) == block("v1", 2)
    remove("v1")
    client.expect_rest("v1", 2)
  })
}

test "a transfer outlasts a change to its file's mode" {
  with_server(() => {
    client = begin_window("a", "v1")
    expect client.burst_after(2) == blocks("v1", 3, 6)
    main_host().run_function(() => file_details.chmod("boot/v1/k", 0o444))
    expect client.burst_after(6) == blocks("v1", 7, 10)
  })
}

test "devices that ask during a promotion and a removal each get one whole release" {
  with_server(() => simulate(only: [], () => {
    _ = tasks.map_index(3, i => {
      if i == 0 {
        write_file("boot/current", "v2\n")
        remove("v1")
      } else {
        // The simulation resumes the server late at each of its waits, and those delays add up.
        client = begin("a", "k", eventually)
        release = if client.answer == block("v1", 1) { "v1" } else { "v2" }
        expect client.answer == block(release, 1)
        client.expect_rest(release, 1, eventually)
      }
    })
  }))
}

test "a request that is caught between the pointer and its file goes on to the new release" {
  with_server(() => {
    var client = new_client("a")
    set_disk_fault(:stalled("boot/v1/k"))
    expect client.ask(read_request("k")).is_empty()
    main_host().edit_disk(disk => {
      disk.write_file("boot/current", "v2\n")
      if each(false, true) { _ = disk.files.swap_remove("boot/v1/k") }
    })

    set_disk_fault(:ok)
    expect client.receive(500ms) == block("v2", 1)
  })
}
