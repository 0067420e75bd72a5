// Which requests are refused or ignored, and with which error.
import file_details
import server/scenarios { main_host, remove_file, write_file }
import ../kit/client { block, new_client }
import ../kit/site { with_server }
import ../kit/wire { error_code, read_request }

with scenarios

test "a request that can't be served is refused with the protocol's code" {
  with_server(() => {
    var client = new_client("a")
    expect error_code(client.ask(read_request("missing"))) == 1
    expect error_code(client.ask(concat([[0, 2], "k\0octet\0"]))) == 2
    expect error_code(client.ask(concat([[0, 1], "k\0netascii\0"]))) == 4
    expect error_code(client.ask(concat([[0, 1], "k"]))) == 4
  })
}

test "a device can't read outside the current release" {
  with_server(() => {
    var client = new_client("a")
    write_file("secret", "x")
    main_host().run_function(() => file_details.make_symlink("../v2/k", "boot/v1/link"))
    for name in ["../v2/k", "../current", "/../../secret", "./k", "//k", "link"] {
      expect error_code(client.ask(read_request(name))) == 2
    }

    for name in ["v2/k", "current", "secret", "k/x"] {
      expect error_code(client.ask(read_request(name))) == 1
    }
  })
}

test "nothing is served while the pointer names no release" {
  with_server(() => {
    var client = new_client("a")
    refusal = concat([[0, 5, 0, 0], "no release is available\0"])
    for pointer in ["", "\n", ".\n", "..\n", "v1/../v2\n", "v3\n"] {
      write_file("boot/current", pointer)
      expect client.ask(read_request("k")) == refusal
    }

    remove_file("boot/current")
    expect client.ask(read_request("k")) == refusal
  })
}

test "a failing disk is reported as such, and never as a missing file or as wrong data" {
  with_server(() => {
    var client = new_client("a")
    reply = simulate(only: [:error], () => client.ask(read_request("k")))
    if reply.is_empty() {
      // The server had no socket to answer from, so the device asks again.
      expect client.ask(read_request("k")) == block("v1", 1)
    } else {
      expect reply == block("v1", 1) or error_code(reply) == 0
    }
  })
}

test "a packet that isn't a request gets no reply" {
  with_server(() => {
    var client = new_client("a")
    expect client.ask([0, 5, 0, 0, 0]).is_empty()
    expect client.ask([0, 4, 0, 1]).is_empty()
    expect client.ask([0]).is_empty()
  })
}

test "a request may be padded to 1,500 bytes, but a longer one gets no reply" {
  with_server(() => {
    var request = read_request("k"), first = new_client("a"), second = new_client("a")
    request.grow_to(1500, 0)
    expect first.ask(request) == block("v1", 1)
    request.push(0)
    expect second.ask(request, limit: 20s).is_empty()
  })
}
