// Decides which requests start a transfer, from the transfers that are running.
must only panic explicitly

import addr { Addr }
import tasks
import ./image { FileId }

// This is generous for a site behind one address, yet keeps one faulty host from taking every task.
const max_transfers_per_address = 1000

const transfer_ended = tasks.Notify.new()

pub shared port Admission = Transfers { admit, begin_boot, take_turn, mark_heard, is_left, release }

// A request as it arrived, and where it came from.
pub data Request { sender: addr.Endpoint, packet: List<u8> }

pub type Turn = send | wait | superseded

// A place among the running transfers, which is given up however its task ends.
pub unique type Ticket { address: Addr, id: u64 } cleanup Admission.release(address, id)

type Entry {
  id: u64,
  port: u16,
  repeatable: Request?,   // Until a device is heard from, it may not have heard from us.
  is_left: Bool = false,  // The device has asked anew, and has acknowledged no more of this since.
  file: FileId? = none,
}

fn Entry.leave(edit self) {
  @repeatable = none
  @is_left = true
}

// An address's entries are in the order of their requests.
pub type Transfers { by_address: Map<Addr, List<Entry>> = Map(), next_id: u64 = 0 }
  claim every _, entries in @by_address { entries.size <= 1000 }

pub fn Transfers.new() -> Transfers { Transfers {} }

// Returns none for a request that should be ignored. A repeated one would start a second transfer
// to the same device, perhaps of another release.
pub fn Transfers.admit(edit self, request: Request) -> Ticket? {
  // Any request but a repeat leaves all its port's earlier transfers, whether or not it's admitted.
  spec earlier = (old self).entries_of(request.sender.address)
  claim if every entry in earlier { entry.repeatable != request } {
    every i, entry in earlier {
      if entry.port == request.sender.port {
        @entries_of(request.sender.address).get(i) is some(kept)
          and kept.id == entry.id
          and kept.is_left
          and kept.repeatable is none
      }
    }
  }

  address = request.sender.address
  edit entries = @by_address.get_or_insert(address, [])
  if entries.any(entry => entry.repeatable == request) { return none }

  // The device will take whatever comes next for its answer, even if this request gets none.
  for at, edit entry in entries {
    invariant every done in entries[..at] {
      if done.port == request.sender.port { done.is_left and done.repeatable is none }
    }

    if entry.port == request.sender.port { entry.leave() }
  }

  if entries.size >= max_transfers_per_address { return none }

  id = @next_id
  @next_id +%= 1
  entries.push(Entry { id, port: request.sender.port, repeatable: request })
  Ticket { address, id }
}

// No request of the new boot is a repeat of one from before it. An answer to one of those that was
// never acknowledged could pass for the new boot's, so it isn't resent. But one that has yet to go
// out still does, since it may be for another device at the same address.
pub fn Transfers.begin_boot(edit self, ticket: Ticket) {
  edit entries = @by_address.get(ticket.address) else return
  at = entries.find_where(entry => entry.id == ticket.id) else return
  for edit entry in entries[..at] {
    if entry.repeatable is not none and entry.file is not none { entry.is_left = true }
    entry.repeatable = none
  }
}

// Waits until no other file is going to the device's port. Returns false if the wait is canceled,
// or a later request takes this one's place.
pub fn wait_for_turn(ticket: Ticket, file: FileId) -> Bool {
  claim if result { Admission.take_turn(ticket, file) returned :send }

  var turn = Turn.wait
  _ = transfer_ended.wait_until(() => {
    turn = Admission.take_turn(ticket, file)
    turn is not :wait
  })

  turn is :send
}

// A device may go on with a transfer after its port has asked for another file, and some clients
// take a block from any port. So a port is sent one file at a time, and the later request prevails.
pub fn Transfers.take_turn(edit self, ticket: Ticket, file: FileId) -> Turn {
  claim if result is :send {
    @by_address.get(ticket.address) is some(entries) and any own in entries {
      own.id == ticket.id and own.file == file and every other in entries {
        if other.port == own.port { other.file is none or other.file == file }
      }
    }
  }

  edit entries = @by_address.get(ticket.address) else return :superseded
  at = entries.find_where(entry => entry.id == ticket.id) else return :superseded
  entries[at].file = file
  port = entries[at].port
  rival = entries.find_last_where(entry => entry.port == port and entry.sends_other_than(file))
    else return :send
  if rival > at { :superseded } else { :wait }
}

fn Entry.sends_other_than(self, file: FileId) -> Bool { @file is some(own) and own != file }

// From now on, the same request means that the device has started over. One that has acknowledged
// more than before hasn't done so, and any later request was only repeated by the network.
pub fn Transfers.mark_heard(edit self, ticket: Ticket, is_progress: Bool) {
  edit entries = @by_address.get(ticket.address) else return
  edit entry = entries.first_where(other => other.id == ticket.id) else return
  entry.repeatable = none
  if is_progress { entry.is_left = false }
}

pub fn Transfers.is_left(self, ticket: Ticket) -> Bool {
  claim every entry in @entries_of(ticket.address) {
    if entry.id == ticket.id and entry.is_left { result }
  }

  entries = @by_address.get(ticket.address) else return false
  entries.any(entry => entry.id == ticket.id and entry.is_left)
}

pub fn Transfers.release(edit self, address: Addr, id: u64) {
  edit entries = @by_address.get(address) else return
  entries.retain(entry => entry.id != id)
  if entries.is_empty() { _ = @by_address.swap_remove(address) }
  transfer_ended.wake_all()
}

spec fn Transfers.entries_of(self, address: Addr) -> [Entry] {
  if @by_address.get(address) is some(entries) { entries } else { [] }
}
