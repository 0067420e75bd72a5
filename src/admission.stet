// Decides which requests start a transfer, from the transfers that are running.
must only panic explicitly

import addr { Addr }
import tasks
import ./image { FileId }

// This is generous for a site behind one address, yet keeps one faulty host from taking every task.
const max_transfers_per_address = 1000

const transfer_ended = tasks.Notify.new()

pub shared port Admission = Transfers {
  admit,
  begin_boot,
  take_turn,
  mark_heard,
  is_abandoned,
  is_superseded,
  leave,
}

// A request as it arrived, and where it came from.
pub data Request { sender: addr.Endpoint, packet: List<u8> }

pub type Turn = send | wait | superseded

// A place among the running transfers, which is given up however its task ends.
pub unique type Ticket { address: Addr, id: u64 } cleanup Admission.leave(address, id)

type Entry { id: u64, port: u16, standing: Standing, stage: Stage = :opening }

// A transfer is answering once its file is open, even if it still has to wait for its turn.
type Stage = opening | answering(FileId)

// Whether the device still wants a transfer.
type Standing =
  | unheard(Request)  // It may not have heard from us, so the same request again is only a repeat.
  | wanted            // The same request again means that it has started over.
  | abandoned         // It has asked anew, and has acknowledged no more of this since.

// What a device does, as one of its transfers sees it.
type Event = new_request | new_boot | idle_ack | progress

// After a new request, the device takes whatever comes to that port for its answer. But if it then
// acknowledges more of the old transfer, that request was only repeated by the network.
//
// No request of a new boot is a repeat of one from before it. An unacknowledged answer to one of
// those could pass for the new boot's, so it isn't resent. But one whose file is still being opened
// goes out, since it may be for another device at the same address.
table standing_after(event: Event, standing: Standing, stage: Stage) -> Standing {
  :new_request | _           | _             => :abandoned
  :progress    | _           | _             => :wanted
  :new_boot    | :unheard(_) | :answering(_) => :abandoned
  :new_boot    | :unheard(_) | :opening      => :wanted
  :idle_ack    | :unheard(_) | _             => :wanted
  _            | _           | _             => standing
}

fn Entry.note(edit self, event: Event) { @standing = standing_after(event, @standing, @stage) }

fn Entry.is_repeated_by(self, request: Request) -> Bool {
  @standing is :unheard(own) and own == request
}

fn Entry.sends_other_than(self, file: FileId) -> Bool { @stage is :answering(own) and own != file }

// An address's entries are in the order of their requests.
pub type Transfers { by_address: Map<Addr, List<Entry>> = Map(), next_id: u64 = 0 }
  claim every _, entries in @by_address { entries.size <= 1000 }

pub fn Transfers.new() -> Transfers { Transfers {} }

// Returns none for a request that should be ignored. A repeated one would start a second transfer
// to the same device, perhaps of another release.
pub fn Transfers.admit(edit self, request: Request) -> Ticket? {
  // Any request but a repeat abandons all its port's earlier transfers, whether or not it's
  // admitted.
  spec earlier = (old self).entries_of(request.sender.address)
  claim if every entry in earlier { entry.standing != :unheard(request) } {
    every i, entry in earlier {
      if entry.port == request.sender.port {
        @entries_of(request.sender.address).get(i) is some(kept)
          and kept.id == entry.id
          and kept.standing is :abandoned
      }
    }
  }

  address = request.sender.address
  edit entries = @by_address.get_or_insert(address, [])
  if entries.any(entry => entry.is_repeated_by(request)) { return none }

  for at, edit entry in entries {
    invariant every done in entries[..at] {
      if done.port == request.sender.port { done.standing is :abandoned }
    }

    if entry.port == request.sender.port { entry.note(:new_request) }
  }

  if entries.size >= max_transfers_per_address { return none }

  id = @next_id
  @next_id +%= 1
  entries.push(Entry { id, port: request.sender.port, standing: :unheard(request) })
  Ticket { address, id }
}

// Records that the ticket's request begins a boot, which the address's earlier ones aren't part of.
pub fn Transfers.begin_boot(edit self, ticket: Ticket) {
  edit entries = @by_address.get(ticket.address) else return
  at = entries.find_where(entry => entry.id == ticket.id) else return
  for edit entry in entries[..at] { entry.note(:new_boot) }
}

// Waits until no other file is going to the device's port. Returns false if the wait is canceled,
// or a later request takes this one's place.
pub fn wait_for_turn(ticket: Ticket, file: FileId) -> Bool {
  claim if result { Admission.take_turn(ticket, file) returned :send }

  var turn = Turn.wait
  _ = transfer_ended.wait_until(() => {
    turn = Admission.take_turn(ticket, file)
    turn is not :wait
  })

  turn is :send
}

// A device may go on with a transfer after its port has asked for another file, and some clients
// take a block from any port. So a port is sent one file at a time, and the later request prevails.
pub fn Transfers.take_turn(edit self, ticket: Ticket, file: FileId) -> Turn {
  claim if result is :send {
    @by_address.get(ticket.address) is some(entries) and any own in entries {
      own.id == ticket.id and own.stage == :answering(file) and every other in entries {
        if other.port == own.port { other.stage is :opening or other.stage == :answering(file) }
      }
    }
  }

  edit entries = @by_address.get(ticket.address) else return :superseded
  at = entries.find_where(entry => entry.id == ticket.id) else return :superseded
  entries[at].stage = :answering(file)
  turn_of(entries, at)
}

fn turn_of(entries: [Entry], at: Size) -> Turn {
  require at < entries.size

  Entry { port, stage, .. } = entries[at]
  :answering(file) = stage else return :wait
  rival = entries.find_last_where(entry => entry.port == port and entry.sends_other_than(file))
    else return :send
  if rival > at { :superseded } else { :wait }
}

// Whether a later request from the same port is ready to send another file.
pub fn Transfers.is_superseded(self, ticket: Ticket) -> Bool {
  entries = @by_address.get(ticket.address) else return true
  at = entries.find_where(entry => entry.id == ticket.id) else return true
  turn_of(entries, at) is :superseded
}

// Records an acknowledgment. It's progress if it's of more than the device had acknowledged before.
pub fn Transfers.mark_heard(edit self, ticket: Ticket, is_progress: Bool) {
  edit entries = @by_address.get(ticket.address) else return
  edit entry = entries.first_where(other => other.id == ticket.id) else return
  entry.note(if is_progress { :progress } else { :idle_ack })
}

pub fn Transfers.is_abandoned(self, ticket: Ticket) -> Bool {
  claim every entry in @entries_of(ticket.address) {
    if entry.id == ticket.id and entry.standing is :abandoned { result }
  }

  entries = @by_address.get(ticket.address) else return false
  entries.any(entry => entry.id == ticket.id and entry.standing is :abandoned)
}

pub fn Transfers.leave(edit self, address: Addr, id: u64) {
  edit entries = @by_address.get(address) else return
  entries.retain(entry => entry.id != id)
  if entries.is_empty() { _ = @by_address.swap_remove(address) }
  transfer_ended.wake_all()
}

spec fn Transfers.entries_of(self, address: Addr) -> [Entry] {
  if @by_address.get(address) is some(entries) { entries } else { [] }
}
