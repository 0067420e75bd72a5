// The releases on disk. The root folder has a folder for each release, and a file that names the
// current one.
import io
import ./image { Image }

const pointer_file = "current"

pub data NoSuchRelease { name: Text }

NoSuchRelease is Shown {
  fn text(self) -> LogLine { "the root has no folder named {@name}" }
}

// The pointer or the release that it names couldn't be read, so no file can be served.
pub data NoCurrentRelease { cause: io.Error }

NoCurrentRelease is Shown {
  fn text(self) -> LogLine { "no release is available: {@cause}" }
}

// A release is directly inside the root, and its name fits on a line.
fn is_release_name(name: Str) -> Bool {
  name is not "" | "." | ".." and not name.has('/') and not name.has('\n')
}

// Makes a staged release the current one, for the transfers that begin from now on.
pub fn promote(root: Path, name: Str) {
  folder = io.Folder.open_to_edit(root)
  is_staged = is_release_name(name) and folder.stat(name)?.kind == :folder
  if not is_staged { fail NoSuchRelease { name } }

  // Without this, a power cut could leave the pointer at a release whose files were never written.
  folder.sync_tree(name)
  folder.sync()
  folder.save(pointer_file, "{name}\n")
}

// Opens a file of the current release. Its name can't lead out of the release, even by a link.
pub fn open_current(root: Path, file_name: Str) -> Image {
  // Between reading the pointer and opening the file, an operator may promote another release and
  // start to remove this one. So what's found only counts if the pointer still says the same.
  loop {
    release = current_name(root)
    file = open_in(root, release, file_name) catch e {
      if current_name(root) == release { fail e }
      continue
    }

    if current_name(root) == release { return Image.new(release, file) }
  }
}

fn current_name(root: Path) -> Text fails NoCurrentRelease {
  {
    folder = io.Folder.open_to_read(root)
    name: Text = folder.read_text(pointer_file).trim_suffix("\n")
    if not is_release_name(name) { fail folder.error(pointer_file, :invalid) }
    name
  } catch cause {
    fail NoCurrentRelease { cause }
  }
}

fn open_in(root: Path, release: Str, file_name: Str) -> io.File {
  folder = io.Folder.open_to_read(root).subfolder(release) catch cause {
    fail NoCurrentRelease { cause }
  }

  // Many devices begin a name with a slash, by which they mean the top of what's served.
  folder.open(file_name.trim_prefix("/"))
}
