// Tells whether a staged release is finished, as far as its folder can show.
import io

const list_file = "SHA256SUMS"

// All that's in a release at any depth, by its name from the top. No link is followed.
pub type Survey = Map<Text, io.Stat>

// Why a release can't be promoted.
pub type Unfinished = no_files | being_written(name: Text) | changed(name: Text)

Unfinished is Shown {
  fn text(self) -> LogLine {
    match self {
      :no_files => "the release has no files"
      :being_written(name) => "{name} is open for writing"
      :changed(name) => "{name} changed while the release was being checked"
    }
  }
}

// Returns what it found, for `check_unchanged`.
pub fn check(release: io.Folder) -> Survey {
  found = survey(release)
  if not found.any((name, stat) => is_payload(name, stat)) { fail Unfinished.no_files }
  found
}

// A running copy closes each file as it goes on to the next, so one survey may find no writer.
pub fn check_unchanged(release: io.Folder, checked: Survey) {
  found = survey(release)
  for name in found.keys() + checked.keys() {
    if found.get(name) != checked.get(name) { fail Unfinished.changed(name) }
  }
}

// Fails if a file is known to have a writer.
fn survey(release: io.Folder) -> Survey {
  // A folder that this user may not read, such as lost+found, shows no files and no writers.
  entries =
    release.walk(enter: _ => true, on_failure: (_, e) => if e.reason is not :denied { fail e })
  found = Map.of(entries, entry => (entry.name, entry.stat))
  for name, stat in found {
    if stat.kind is :file and release.is_open_for_writing(name) == true {
      fail Unfinished.being_written(name)
    }
  }

  found
}

fn is_payload(name: Str, stat: io.Stat) -> Bool { stat.kind is :file and name != list_file }
