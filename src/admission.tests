with Admission = Transfers.new()

fn request(host: Str, port: Int, packet: Str = "fw") -> Request {
  address = addr.parse(host) else panic("not an address")
  Request { sender: addr.Endpoint { address, port: u16(port) }, packet: copy packet.bytes }
}

test "a request is only a repeat if its sender and its bytes are the same" {
  _ticket = Admission.admit(request("10.0.0.1", 1))
  expect Admission.admit(request("10.0.0.1", 1)) is none
  expect Admission.admit(request("10.0.0.1", 1, "other")) is not none
  expect Admission.admit(request("10.0.0.1", 2)) is not none
  expect Admission.admit(request("10.0.0.2", 1)) is not none
}

test "an address at its limit keeps only itself out, and nothing is left when its transfers end" {
  var tickets = List<Ticket>()
  for port in 1..=1000 {
    tickets.push(Admission.admit(request("10.0.0.1", port)) else panic("refused too soon"))
  }

  expect Admission.admit(request("10.0.0.1", 1001)) is none
  expect Admission.admit(request("10.0.0.2", 1001)) is not none
  _ = tickets.pop()
  expect Admission.admit(request("10.0.0.1", 1001)) is not none
  tickets.clear()
  expect Admission.by_address.is_empty()
}
