with Admission = Transfers.new()

fn request(host: Str, port: Int, packet: Str = "fw") -> Request {
  address = addr.parse(host) else panic("not an address")
  Request { sender: addr.Endpoint { address, port: u16(port) }, packet: copy packet.bytes }
}

test "a request is only a repeat if its sender and its bytes are the same" {
  _ticket = Admission.admit(request("10.0.0.1", 1))
  expect Admission.admit(request("10.0.0.1", 1)) is none
  expect Admission.admit(request("10.0.0.1", 1, "other")) is not none
  expect Admission.admit(request("10.0.0.1", 2)) is not none
  expect Admission.admit(request("10.0.0.2", 1)) is not none
}

test "an address at its limit keeps only itself out, and nothing is left when its transfers end" {
  var tickets = List<Ticket>()
  for port in 1..=1000 {
    tickets.push(Admission.admit(request("10.0.0.1", port)) else panic("refused too soon"))
  }

  expect Admission.admit(request("10.0.0.1", 1001)) is none
  expect Admission.admit(request("10.0.0.2", 1001)) is not none
  _ = tickets.pop()
  expect Admission.admit(request("10.0.0.1", 1001)) is not none
  tickets.clear()
  expect Admission.by_address.is_empty()
}

test "a request abandons its port's transfers even at the limit, but a repeat abandons none" {
  var tickets = List<Ticket>()
  for port in 1..=1000 {
    tickets.push(Admission.admit(request("10.0.0.1", port)) else panic("refused too soon"))
  }

  expect Admission.admit(request("10.0.0.1", 1)) is none
  expect Admission.admit(request("10.0.0.1", 2, "other")) is none
  expect Admission.is_abandoned(tickets[1])
    and tickets.count(ticket => Admission.is_abandoned(ticket)) == 1
}

type Port = Int where 1 <= it <= 3
type Action = ask(Port) | hear(nth: u8) | end(nth: u8)

test "a request is ignored just while its own transfer runs unheard, whatever the others do" (
  actions: List<Action>,
) {
  var tickets = List<Ticket>(), unheard_ports = List<Port?>()
  for action in actions {
    match action {
      :ask(port) => {
        admitted = Admission.admit(request("10.0.0.1", port))
        expect (admitted is none) == unheard_ports.has(port)
        if take admitted is some(ticket) {
          tickets.push(ticket)
          unheard_ports.push(port)
        }
      }
      :hear(nth) => if not tickets.is_empty() {
        Admission.mark_heard(tickets[Int(nth) % tickets.size], is_progress: false)
        unheard_ports[Int(nth) % tickets.size] = none
      }
      :end(nth) => if not tickets.is_empty() {
        _ = unheard_ports.remove(Int(nth) % tickets.size)
        _ = tickets.remove(Int(nth) % tickets.size)
      }
    }

    expect Admission.by_address.values().sum(entries => entries.size) == tickets.size
  }
}
