// Follows the symbolic links in a release. The system is never asked to follow one: they're read
// here, and the file is then opened by its own name, which `io.Folder` keeps inside the release.
import file_details
import io
import system
import tasks
import unix { FileInfo }

const max_links = 8

// One open finds that there's a link, and the next gets the file. The last is for a file that has
// been replaced by a link in between.
const max_opens = 3

// Opens the file that a name leads to. Also returns that file's own path, which meets no link.
pub fn open(release: io.Folder, name: Str) -> (io.File, Text) {
  var path: Text = name, opens = 0
  loop {
    opens += 1

    // This refuses a name with an empty, `.` or `..` part before it looks for any link.
    file = release.open(path) catch e {
      // A link on the way is reported as :denied if the disk fails as it's being identified.
      if e.reason is not :link | :denied or opens == max_opens { fail e }
      path = resolve(release, name)
      continue
    }

    return (file, path)
  }
}

// Returns the path of the regular file that a name leads to. Fails with :link if there are too many
// links, or if they lead out of the release or to a special file.
fn resolve(release: io.Folder, name: Str) -> Text {
  var trail = Trail {}, links_met = 0
  var ahead = parts_of(name).reversed()  // The next part is the last.
  while ahead.pop() is some(part) {
    // A target may have thousands of parts.
    if not tasks.yield_now() { fail release.error(name, :canceled) }

    match part {
      "" | "." => {}
      ".." if not trail.names.is_empty() => trail.go_up()
      ".." | "/" => {
        ahead.push(part)
        if not skip_detour(release, edit ahead) { fail release.error(name, :link) }
        trail = Trail {}
      }
      else => match trail.kind_of(release, part) {
        :folder => trail.enter(part)
        :link => {
          if links_met == max_links { fail release.error(name, :link) }
          links_met += 1
          ahead.append(parts_of(trail.target_of(release, part)).reversed())
        }
        _ if not ahead.is_empty() => fail release.error(trail.path_to(part), :not_folder)
        :file => return trail.path_to(part)
        else => fail release.error(name, :link)
      }
    }
  }

  fail release.error(name, :is_folder)
}

// Takes the parts that lead out of the release and straight back to its top, and returns false if
// they go anywhere else. It goes by their names alone, so no answer depends on what's outside.
fn skip_detour(release: io.Folder, edit ahead: List<Text>) -> Bool {
  // The root's path, as the operator gave it, may have links of its own.
  given = parts_of(release.name).reversed()
  if release.name.starts_with("/") and ahead.last_items(given.size) == given {
    ahead.truncate(ahead.size - given.size)
    return true
  }

  home: List<Text> = match FileInfo.real_path_of(release.handle) {
    :ok(path) => parts_of(path.trim_prefix("/"))
    :failed(:unsupported) => return false
    :failed(reason) => fail release.error("", reason)
  }

  var depth = home.size
  while ahead.pop() is some(part) {
    match part {
      "" | "." => {}
      "/" => depth = 0
      ".." => if depth > 0 { depth -= 1 }
      _ if home.get(depth) == part => depth += 1
      else => return false
    }

    if depth == home.size { return true }
  }

  false
}

// The first part of an absolute path is "/".
fn parts_of(path: Str) -> List<Text> {
  var parts: List<Text> = if path.starts_with("/") { ["/"] } else { [] }
  for part in path.split('/') { parts.push(part) }
  parts
}

// The real folders from a release's top down to where a walk has got to.
type Trail { names: List<Text> = [] }

fn Trail.enter(edit self, name: Str) { @names.push(name) }

fn Trail.go_up(edit self) { _ = @names.pop() }

fn Trail.path_to(self, name: Str) -> Text {
  if @names.is_empty() { name } else { "{@names.join("/")}/{name}" }
}

fn Trail.kind_of(self, release: io.Folder, name: Str) -> system.FileKind {
  path = @path_to(name)
  release.stat(path)?.kind else fail release.error(path, :missing)
}

fn Trail.target_of(self, release: io.Folder, name: Str) -> Text {
  target = file_details.link_target_in(
    release,
    @path_to(name),
  ) catch io.Error { reason: :invalid, .. } {
    return name  // It has just stopped being a link, so it's looked at again.
  }

  system.decode_file_name(target)
}
