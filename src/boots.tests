// These tests compare the table of boots with a plain model, which works a device's boot out from
// all the requests that it has ever made.
import system { FakeDisk }

with Fs, Disk, FileInfo, FileControl = FakeDisk.new(), Boots = Devices.new(3s)

type Sender = a | b
type File = k | d
type Answer = served | not_found | refused | malformed
type Seconds = Int where 0 <= it <= 4
type Action = ask(Sender, File, Answer) | end(nth: u8) | wait(Seconds) | promote | forget

// Times are in seconds. `current` is the release that was current when it was made.
type Request { sender: Sender, file: File, answer: Answer, current: Int, at: Int, ended: Int? }

// Returns the position of the request that began the sender's boot.
fn first_request(history: [Request], sender: Sender, now: Int) -> Int? {
  var boot = List<Int>()
  for i, request in history {
    if request.sender != sender { continue }
    if has_ended(history, boot, request.at) { boot.clear() }
    if boot.first() is some(first) and history[first].file == request.file {
      if request.answer is not :malformed { boot.clear() }
    }

    if not boot.is_empty() or request.answer is :served | :not_found { boot.push(i) }
  }

  if has_ended(history, boot, now) { none } else { boot[0] }
}

fn has_ended(history: [Request], boot: [Int], now: Int) -> Bool {
  boot.all(i => history[i].ended is some(ended) and ended + 3 <= now)
}

fn address_of(sender: Sender) -> Addr { :v4(u32(Int(sender))) }

fn arrive(sender: Sender) -> Visit { Boots.arrive(address_of(sender)) else panic("there's a gap") }

fn turn_of(visit: Visit, path: Str) -> Turn { Boots.take_turn(visit, path, Clock.monotonic()) }

fn release(number: Int, created: Int? = none) -> Release {
  Release { name: "v{number}", folder_id: FolderId { device: 1, inode: number, created } }
}

fn begin(visit: Visit, path: Str, on: Release) {
  Boots.begin(visit, path, on, io.Folder.open_to_read("."))
}

fn settle(visit: Visit, stands: Bool) {
  if stands { Boots.confirm(visit) } else { Boots.undo(visit.address, visit.id) }
}

test "boots begin, last and end as the model says" (actions: List<Action>) {
  var history = List<Request>(), running = List<(Int, Visit)>(), current = 0, now = 0
  for action in actions {
    match action {
      :ask(sender, file, answer) => {
        position = history.size
        ended: Int? = if answer is :served { none } else { now }
        history.push(Request { sender, file, answer, current, at: now, ended })
        visit = arrive(sender)
        if answer is not :malformed {
          if first_request(history, sender, now) is some(first) and first != position {
            expect turn_of(visit, file.name) == :join(release(history[first].current))
          } else {
            expect turn_of(visit, file.name) == :begin
            begin(visit, file.name, release(current))
            settle(visit, stands: answer is :served | :not_found)
          }
        }

        if answer is :served { running.push((position, visit)) }
      }
      :end(nth) => if not running.is_empty() {
        (position, _) = running.remove(Int(nth) % running.size)
        history[position].ended = now
      }
      :wait(seconds) => {
        _ = tasks.sleep(1s * seconds)
        now += seconds
      }
      :promote => current += 1
      :forget => Boots.forget_ended(Clock.monotonic())
    }

    firsts = Sender.all.filter_map(sender => first_request(history, sender, now)).sorted()
    listed = Boots.list(Clock.monotonic()).sorted_by(boot => boot.id)
    expect listed.map(boot => (boot.address, boot.release))
      == firsts.map(i => (address_of(history[i].sender), "v{history[i].current}"))
    expect firsts.all(i => Boots.kept_open.has(release(history[i].current).folder_id))
  }

  running.clear()
  Boots.forget_ended(Clock.monotonic() + 3s)
  expect Boots.by_address.is_empty() and Disk.open_count() == 0
}

test "requests wait in order behind one that may begin a boot, and other devices don't" {
  var first: Visit? = arrive(:a)
  second = arrive(:a)
  third = arrive(:a)
  is_served = each(true, false)
  if first is some(visit) {
    expect turn_of(visit, "k") == :begin
    Boots.forget_ended(Clock.monotonic() + 1h)
    begin(visit, "k", release(1))
    expect turn_of(second, "d") == :wait and turn_of(arrive(:b), "d") == :begin
    settle(visit, stands: is_served)
  }

  first = none
  expect turn_of(third, "r") == :wait
  expect turn_of(second, "d") == if is_served { :join(release(1)) } else { :begin }
}

test "a folder with a time of creation isn't kept open" {
  visit = arrive(:a)
  begin(visit, "k", release(1, created: 7))
  expect Boots.list(Clock.monotonic()).size == 1 and Disk.open_count() == 0
}
