// The releases on disk. The root folder has a folder for each release, and a file that names the
// current one.
import io

const pointer_file = "current"

pub data NoSuchRelease { name: Text }

NoSuchRelease is Shown {
  fn text(self) -> LogLine { "the root has no folder named {@name}" }
}

// A release is directly inside the root, and its name fits on a line.
fn is_release_name(name: Str) -> Bool {
  name is not "" | "." | ".." and not name.has('/') and not name.has('\n')
}

// Makes a staged release the current one, for the transfers that begin from now on.
pub fn promote(root: Path, name: Str) {
  folder = io.Folder.open_to_edit(root)
  is_staged = is_release_name(name) and folder.stat(name)?.kind == :folder
  if not is_staged { fail NoSuchRelease { name } }

  // Without this, a power cut could leave the pointer at a release whose files were never written.
  folder.sync_tree(name)
  folder.sync()
  folder.save(pointer_file, "{name}\n")
}
