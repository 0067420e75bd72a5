// Tells whether a staged release is finished, as far as its folder can show.
import io
import sha256
import ./sums

// All that's in a release at any depth, by its name from the top. No link is followed.
pub type Survey = Map<Text, io.Stat>

// Why a release can't be promoted.
pub type Unfinished =
  | no_files
  | being_written(name: Text)
  | changed(name: Text)
  | unlisted(name: Text)
  | missing(name: Text)
  | mismatched(name: Text)

Unfinished is Shown {
  fn text(self) -> LogLine {
    match self {
      :no_files => "the release has no files"
      :being_written(name) => "{name} is open for writing"
      :changed(name) => "{name} changed while the release was being checked"
      :unlisted(name) => "{name} isn't in {sums.file_name}"
      :missing(name) => "{name} is in {sums.file_name}, but isn't a regular file of the release"
      :mismatched(name) => "{name} doesn't match its checksum in {sums.file_name}"
    }
  }
}

// Returns what it found, for `check_unchanged`.
pub fn check(release: io.Folder) -> Survey {
  claim if succeeds {
    any name, stat in result { stat.kind is :file and name != "SHA256SUMS" }
  }

  claim if succeeds and result.has("SHA256SUMS") { matches_list(release, result) }

  found = survey(release)
  if not found.any((name, stat) => is_payload(name, stat)) { fail Unfinished.no_files }
  if found.has(sums.file_name) { check_list(release, found) }
  found
}

// A running copy closes each file as it goes on to the next, so one survey may find no writer.
pub fn check_unchanged(release: io.Folder, checked: Survey) {
  found = survey(release)
  for name in found.keys() + checked.keys() {
    if found.get(name) != checked.get(name) { fail Unfinished.changed(name) }
  }
}

// Fails if a file is known to have a writer.
fn survey(release: io.Folder) -> Survey {
  // A folder that this user may not read, such as lost+found, is passed over, unless there's a list
  // that would have to name its files.
  has_list = release.stat(sums.file_name) is not none
  entries = release.walk(
    enter: _ => true,
    on_failure: (_, e) => if has_list or e.reason is not :denied { fail e },
  )
  found = Map.of(entries, entry => (entry.name, entry.stat))
  for name, stat in found {
    if stat.kind is :file and release.is_open_for_writing(name) == true {
      fail Unfinished.being_written(name)
    }
  }

  found
}

fn check_list(release: io.Folder, found: Survey) {
  claim if succeeds { matches_list(release, found) }

  // This read refuses a list that isn't a regular file.
  lines = sums.parse(release.read(sums.file_name))
  listed = Set.of(lines.map(line => line.name))
  for name, stat in found {
    if is_payload(name, stat) and not listed.has(name) { fail Unfinished.unlisted(name) }
  }

  prove lists_every_file(lines, found)
  for at, line in lines {
    invariant every done in lines[..at] { was_checked(release, done) }

    if line.name == sums.file_name { continue }
    if found.get(line.name)?.kind != :file { fail Unfinished.missing(line.name) }
    check_file(release, line)
  }
}

fn check_file(release: io.Folder, line: sums.Line) {
  claim if succeeds {
    any io.Folder.open(folder, name) returned file {
      identical(folder, release)
        and name == line.name
        and any checksum_of(hashed) returned checksum {
          identical(hashed, file) and checksum == line.checksum
        }
    }
  }

  if checksum_of(release.open(line.name)) != line.checksum { fail Unfinished.mismatched(line.name) }
}

fn checksum_of(file: io.File) -> [u8; 32] {
  var hash = sha256.Sha256.new()
  file.read_with(f: chunk => hash.add(chunk))
  hash.digest()
}

fn is_payload(name: Str, stat: io.Stat) -> Bool { stat.kind is :file and name != sums.file_name }

spec fn matches_list(release: io.Folder, found: Survey) -> Bool {
  any sums.parse(_) returned lines {
    lists_every_file(lines, found) and every line in lines { was_checked(release, line) }
  }
}

spec fn lists_every_file(lines: [sums.Line], found: Survey) -> Bool {
  every name, stat in found {
    if stat.kind is :file and name != "SHA256SUMS" {
      any line in lines { line.name == name }
    }
  }
}

spec fn was_checked(release: io.Folder, line: sums.Line) -> Bool {
  line.name == "SHA256SUMS"
    or any check_file(folder, checked) returned _ { identical(folder, release) and checked == line }
}
