// Follows the symbolic links in a release. The system is never asked to follow one: they're read
// here, and the file is then opened by its own name, which `io.Folder` keeps inside the release.
import file_details
import io
import system
import tasks
import unix { FileInfo }

const max_links = 8

// One open finds that there's a link, and the next gets the file. The last is for a file that has
// been replaced by a link in between.
const max_opens = 3

// Links can lead 16,000 folders down. Looking each part up from the top would then take minutes,
// and keeping each folder open would use up descriptors. So one is kept open for this much path.
const bytes_per_base = 512

pub table Fault | description: Literal {
  leads_out     | "leads out of its release"
  too_many      | "needs more than 8 links"
  special_file  | "leads to a pipe, a socket or a device"
  changed       | "changed while its links were being followed"
}

// A name that can't be served because of where its links lead.
pub data BadLink { release: Text, name: Text, fault: Fault }

BadLink is Shown {
  fn text(self) -> LogLine {
    path = "{@release}/{@name}"
    "{path} {@fault.description}"
  }
}

// Somewhere in a release. The path meets no link, and is from `folder()`.
pub type Place { release: io.Folder, bases: List<Base> = [], pub readonly path: Text }

// An open folder on the way to a place, and its path from the one before.
type Base { folder: io.Folder, path: Text }

pub fn Place.folder(self) -> read io.Folder {
  if @bases.last() is some(base) { base.folder } else { @release }
}

fn Place.bad_link(self, name: Str, fault: Fault) -> BadLink {
  BadLink { release: @release.name, name, fault }
}

// Opens the file that a name leads to, and also returns where that file is.
pub fn open(take release: io.Folder, name: Str) -> (io.File, Place) {
  // None of these can leave the folder that it's given, and the release is the only one to start
  // from.
  claim never uses files except [
    io.Folder.open,
    io.Folder.stat,
    io.Folder.subfolder,
    file_details.link_target_in,
    FileInfo.real_path_of,
  ]

  // The name is first opened just as it is. If that works, or fails in a way that no link causes,
  // nothing else is tried.
  claim before io.Folder.open(folder, path) {
    if io.Folder.open.calls.size == 0 {
      identical(folder, old release) and path == name
    } else {
      io.Folder.open never returned _
        and every io.Folder.open(_, _) failed e { e.reason is :link | :denied }
    }
  }

  claim if succeeds {
    any io.Folder.open(folder, path) returned file {
      identical(file, result.0) and identical(folder, result.1.folder()) and path == result.1.path
    }
  }

  claim Place.walk_to.calls.size <= 2

  // That reason's message says that links aren't followed, which is never why this fails.
  claim never fails io.Error { reason: :link, .. }

  var place = Place { release, path: name }, opens = 0
  loop {
    opens += 1

    // This refuses a name with an empty, `.` or `..` part before it looks for any link.
    file = place.folder().open(place.path) catch e {
      if e.reason is :link and opens == max_opens { fail place.bad_link(name, :changed) }

      // A link on the way is reported as :denied if the disk fails as it's being identified.
      if e.reason is not :link | :denied or opens == max_opens { fail e }
      place.walk_to(name) catch io.Error { reason: :link, .. } {
        fail place.bad_link(name, :changed)
      }

      continue
    }

    return (file, place)
  }
}

// Goes from the top to the regular file that a name leads to.
fn Place.walk_to(edit self, name: Str) {
  claim file_details.link_target_in.calls.size <= 8

  @go_to_top()
  var ahead = parts_of(name).reversed()  // The next part is the last.
  var links_met = 0
  while ahead.pop() is some(part) {
    // A target may have thousands of parts.
    if not tasks.yield_now() { fail @release.error(name, :canceled) }

    match part {
      "" | "." => {}
      ".." if not @is_at_top() => @go_up()
      ".." | "/" => {
        ahead.push(part)
        if not skip_detour(@release, edit ahead) { fail @bad_link(name, :leads_out) }
        @go_to_top()
      }
      else => match @kind_of(part) {
        :folder => @enter(part)
        :link => {
          if links_met == max_links { fail @bad_link(name, :too_many) }
          links_met += 1
          ahead.append(parts_of(@target_of(part)).reversed())
        }
        _ if not ahead.is_empty() => fail @folder().error(@path_to(part), :not_folder)
        :file => {
          @path = @path_to(part)
          return
        }
        else => fail @bad_link(name, :special_file)
      }
    }
  }

  fail @release.error(name, :is_folder)
}

// Takes the parts that lead out of the release and straight back to its top, and returns false if
// they go anywhere else. It goes by their names alone, so no answer depends on what's outside.
fn skip_detour(release: io.Folder, edit ahead: List<Text>) -> Bool {
  // The root's path, as the operator gave it, may have links of its own.
  given = parts_of(release.name).reversed()
  if release.name.starts_with("/") and ahead.last_items(given.size) == given {
    ahead.truncate(ahead.size - given.size)
    return true
  }

  home: List<Text> = match FileInfo.real_path_of(release.handle) {
    :ok(path) => parts_of(path.trim_prefix("/"))
    :failed(:unsupported) => return false
    :failed(reason) => fail release.error("", reason)
  }

  var depth = home.size
  while ahead.pop() is some(part) {
    match part {
      "" | "." => {}
      "/" => depth = 0
      ".." => if depth > 0 { depth -= 1 }
      _ if home.get(depth) == part => depth += 1
      else => return false
    }

    if depth == home.size { return true }
  }

  false
}

// The first part of an absolute path is "/".
fn parts_of(path: Str) -> List<Text> {
  var parts: List<Text> = if path.starts_with("/") { ["/"] } else { [] }
  for part in path.split('/') { parts.push(part) }
  parts
}

fn Place.is_at_top(self) -> Bool { @bases.is_empty() and @path.is_empty() }

fn Place.go_to_top(edit self) {
  @bases.clear()
  @path.clear()
}

fn Place.enter(edit self, name: Str) {
  @path = @path_to(name)
  if @path.size >= bytes_per_base {
    folder = @folder().subfolder(@path)
    @bases.push(Base { folder, path: replace(edit @path, "") })
  }
}

fn Place.go_up(edit self) {
  if @path.is_empty() and @bases.pop() is some(base) { @path = base.path }
  @path.truncate(@path.find_last('/') else 0)
}

fn Place.path_to(self, name: Str) -> Text {
  if @path.is_empty() { name } else { "{@path}/{name}" }
}

fn Place.kind_of(self, name: Str) -> system.FileKind {
  path = @path_to(name)
  @folder().stat(path)?.kind else fail @folder().error(path, :missing)
}

fn Place.target_of(self, name: Str) -> Text {
  target = file_details.link_target_in(@folder(), @path_to(name)) catch e {
    if e.reason is not :invalid { fail e }
    return name  // It has just stopped being a link, so it's looked at again.
  }

  system.decode_file_name(target)
}
