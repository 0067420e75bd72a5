// Decides which requests start a transfer, from the transfers that are running.
must only panic explicitly

import addr { Addr }

// This is generous for a site behind one address, yet keeps one faulty host from taking every task.
const max_transfers_per_address = 1000

pub shared port Admission = Transfers { admit, mark_heard, release }

// A request as it arrived, and where it came from.
pub data Request { sender: addr.Endpoint, packet: List<u8> }

// A place among the running transfers, which is given up however its task ends.
pub unique type Ticket { address: Addr, id: u64 } cleanup Admission.release(address, id)

// Until a device is heard from, it may not have heard from us, and may repeat its request.
type Entry { id: u64, repeatable: Request? }

pub type Transfers { by_address: Map<Addr, List<Entry>> = Map(), next_id: u64 = 0 }
  claim every _, entries in @by_address { entries.size <= max_transfers_per_address }

pub fn Transfers.new() -> Transfers { Transfers {} }

// Returns none for a request that should be ignored. A repeated one would start a second transfer
// to the same device, perhaps of another release.
pub fn Transfers.admit(edit self, request: Request) -> Ticket? {
  address = request.sender.address
  edit entries = @by_address.get_or_insert(address, [])
  if entries.size >= max_transfers_per_address { return none }
  if entries.any(entry => entry.repeatable == request) { return none }

  id = @next_id
  @next_id +%= 1
  entries.push(Entry { id, repeatable: request })
  Ticket { address, id }
}

// From now on, the same request means that the device has started over.
pub fn Transfers.mark_heard(edit self, ticket: Ticket) {
  edit entries = @by_address.get(ticket.address) else return
  for edit entry in entries {
    if entry.id == ticket.id { entry.repeatable = none }
  }
}

pub fn Transfers.release(edit self, address: Addr, id: u64) {
  edit entries = @by_address.get(address) else return
  entries.retain(entry => entry.id != id)
  if entries.is_empty() { _ = @by_address.swap_remove(address) }
}
