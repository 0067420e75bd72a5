// Remembers which release each booting device is being kept on.
must only panic explicitly

import addr { Addr }
import io
import tasks
import ./image { Image }
import ./refusals
import ./releases { FolderId, Release }

const line_moved = tasks.Notify.new()

pub shared port Boots = Devices {
  arrive,
  take_turn,
  begin,
  confirm,
  undo,
  leave,
  forget_ended,
  list,
}

// A read request, from its arrival until it's refused or its transfer ends, however its task does.
pub unique type Visit { address: Addr, id: Int } cleanup Boots.leave(address, id)

// A boot whose first request has yet to be answered. It's undone unless it's confirmed.
unique type Trial { address: Addr, id: Int } cleanup Boots.undo(address, id)

pub type Turn = begin | join(Release) | wait

// A boot that's going on. An older one has a lower `id`.
pub data Listed { id: Int, address: Addr, release: Text }

type Boot {
  id: Int,  // that of the visit that began it
  release: Release,
  first_file: Text,
  visits: List<Int>,
  lasts_until: MonotonicTime,
}

fn Boot.is_going_on(self, now: MonotonicTime) -> Bool {
  not @visits.is_empty() or now < @lasts_until
}

// Whether a request begins a boot depends on how those before it are answered. So they stand in
// line, and one that begins a boot stays at the front until that's known.
type Device { line: List<Int> = [], boot: Boot? = none }

fn Device.leave_line(edit self, id: Int) {
  @line.retain(waiting => waiting != id)
  if @line.first() is some(next) { line_moved.derive(next).wake_all() }
}

pub type Devices {
  gap: Duration?,
  by_address: Map<Addr, Device> = Map(),
  // Folders with no time of creation are kept open, so that no new one can take their numbers.
  kept_open: Map<FolderId, io.Folder> = Map(),
  next_id: Int = 0,
}

// Waits behind the device's earlier requests. Only returns :wait if that's canceled.
pub fn wait_for_turn(visit: Visit, file_name: Str) -> Turn {
  var turn = Turn.wait
  _ = line_moved.derive(visit.id).wait_until(() => {
    turn = Boots.take_turn(visit, releases.path_of(file_name), Clock.monotonic())
    turn is not :wait
  })

  turn
}

// Begins a boot on the current release, and opens its first file. The boot stands if that file is
// served or isn't found, since a loader that goes on to its next choice will ask for this one first
// when it restarts. Any other failure begins no boot.
pub fn open_first_file(visit: Visit, root: Path, file_name: Str) -> Image {
  trial = Trial { address: visit.address, id: visit.id }
  image = releases.open_and_pin(
    root,
    file_name,
    (release, folder) => Boots.begin(visit, releases.path_of(file_name), release, folder),
  ) catch io.Error(e) {
    if refusals.for_file(e.reason) == :not_found { trial.confirm(visit) }
    fail e
  }

  trial.confirm(visit)
  image
}

fn Trial.confirm(take self, visit: Visit) {
  @cancel_cleanup()
  Boots.confirm(visit)
}

// Returns when it's canceled.
pub fn keep_forgetting(gap: Duration?) {
  while tasks.sleep(gap else forever) is :woke { Boots.forget_ended(Clock.monotonic()) }
}

// With no gap, boots aren't kept, and there are no visits.
pub fn Devices.new(gap: Duration?) -> Devices { Devices { gap } }

pub fn Devices.arrive(edit self, address: Addr) -> Visit? {
  claim (result is none) == (@gap is none)
  claim if result is some(visit) { visit.address == address }
  claim every other: Addr { @boot_of(other) == (old self).boot_of(other) }

  if @gap is none { return none }
  @next_id += 1
  @by_address.get_or_insert(address, Device {}).line.push(@next_id)
  Visit { address, id: @next_id }
}

pub fn Devices.take_turn(edit self, visit: Visit, path: Str, now: MonotonicTime) -> Turn {
  // A boot that's going on gives way to nothing but a request for its first file.
  claim if result is not :wait {
    (result is :join(_))
      == ((old self).boot_of(visit.address) is some(boot)
        and boot.first_file != path
        and (boot.visits.size > 0 or now < boot.lasts_until))
  }

  claim if result is :join(release) { (old self).release_of(visit.address) == release }
  claim every address: Addr {
    if address != visit.address or result is not :begin {
      @release_of(address) == (old self).release_of(address)
    }
  }

  edit device = @by_address.get(visit.address) else return :wait
  if device.line.first() != visit.id { return :wait }
  if edit device.boot is some(boot) and boot.is_going_on(now) and boot.first_file != path {
    boot.visits.push(visit.id)
    turn = Turn.join(boot.release)
    device.leave_line(visit.id)
    return turn
  }

  device.boot = none
  :begin
}

// The boot is listed from now on, but the device's other requests wait until it's confirmed or its
// visit ends.
pub fn Devices.begin(edit self, visit: Visit, path: Str, release: Release, take folder: io.Folder) {
  claim every address: Addr {
    if address == visit.address {
      @release_of(address) == release
    } else {
      @release_of(address) == (old self).release_of(address)
    }
  }

  edit device = @by_address.get(visit.address) else panic("a device with a line isn't forgotten")
  device.boot = Boot {
    id: visit.id,
    release,
    first_file: path,
    visits: [visit.id],
    lasts_until: Clock.monotonic(),
  }

  if release.folder_id.created is none { @kept_open[release.folder_id] = folder }
}

pub fn Devices.confirm(edit self, visit: Visit) {
  claim every address: Addr { @boot_of(address) == (old self).boot_of(address) }

  if edit @by_address.get(visit.address) is some(device) { device.leave_line(visit.id) }
}

pub fn Devices.undo(edit self, address: Addr, id: Int) {
  claim every other: Addr {
    @release_of(other) == (old self).release_of(other)
      or (other == address and (old self).boot_of(other)?.id == id and @boot_of(other) is none)
  }

  if edit @by_address.get(address) is some(device) and device.boot?.id == id { device.boot = none }
}

// The gap starts again if the request was part of the boot, or was refused while that was going on.
pub fn Devices.leave(edit self, address: Addr, id: Int) {
  claim every other: Addr { @release_of(other) == (old self).release_of(other) }

  gap = @gap else return
  edit device = @by_address.get(address) else return
  was_in_line = device.line.has(id)
  device.leave_line(id)

  edit boot = device.boot else return
  now = Clock.monotonic()
  if boot.visits.has(id) or (was_in_line and boot.is_going_on(now)) {
    boot.visits.retain(visit => visit != id)
    boot.lasts_until = now + gap
  }
}

// This only frees what they held, since a boot is over as soon as its time is up.
pub fn Devices.forget_ended(edit self, now: MonotonicTime) {
  claim every address: Addr {
    if (old self).boot_of(address) is some(boot) and boot.is_going_on(now) {
      @boot_of(address) == boot
    }
  }

  @by_address.retain((_, device) => {
    not device.line.is_empty() or (device.boot is some(boot) and boot.is_going_on(now))
  })

  if @kept_open.is_empty() { return }
  in_use = Set.of(@by_address.filter_map((_, device) => device.boot?.release.folder_id))
  @kept_open.retain((folder_id, _) => in_use.has(folder_id))
}

// They're in no order.
pub fn Devices.list(self, now: MonotonicTime) -> List<Listed> {
  // No boot that a request could still join is left out.
  claim every address, device in @by_address {
    if device.boot is some(boot) and (boot.visits.size > 0 or now < boot.lasts_until) {
      any line in result {
        line.address == address and line.release == boot.release.name
      }
    }
  }

  var listed = List<Listed>()
  for address, device in @by_address {
    if device.boot is some(boot) and boot.is_going_on(now) {
      listed.push(Listed { id: boot.id, address, release: boot.release.name })
    }
  }

  listed
}

spec fn Devices.boot_of(self, address: Addr) -> Boot? { @by_address.get(address)?.boot }

spec fn Devices.release_of(self, address: Addr) -> Release? { @boot_of(address)?.release }
