// The releases on disk. The root folder has a folder for each release, and a file that names the
// current one.
import io
import unix { FileInfo }
import ./image { Image }
import ./links
import ./writers

pub const pointer_file = "current"

// One staging of a release. A folder that later takes its name is another.
pub data Release { name: Text, folder_id: FolderId }

// A disk may give a removed folder's numbers to the very next one, unless it's still open. The time
// of its creation tells the two apart, where the system reports that.
pub data FolderId { device: Int, inode: Int, created: Int? }

// The pointer or the release's folder couldn't be read, so no file can be served.
pub data NoRelease { cause: io.Error }

NoRelease is Shown {
  fn text(self) -> LogLine { "no release is available: {@cause}" }
}

// A release is directly inside the root, and its name fits on a line.
pub fn is_release_name(name: Str) -> Bool {
  claim if result {
    name != "" and name != "." and name != ".." and every c in name.bytes { c != '/' }
  }

  name is not "" | "." | ".." and not name.has('/') and not name.has('\n')
}

// Opens a file of the current release. Its name can't lead out of the release, even by a link.
pub fn open_current(root: Path, file_name: Str) -> Image {
  claim if succeeds {
    is_release_name(result.release) and is_named_current(root, result.release)
  }

  claim if succeeds { was_opened_in(root, result.release, file_name, result.file) }

  // The pointer named that release both just before the file was opened, and after.
  claim before open_folder(_, release) { is_named_current(root, release) }
  claim before writers.open(release, _, _) { is_named_current(root, release) }
  claim before Image.new(_, _, _) {
    after writers.open(_, _, _) returned _ { current_name returned _ }
  }

  opened = try_on_current(root, name => {
    found = writers.open(name, open_folder(root, name), path_of(file_name))
    if current_name(root) == name { some(found) } else { none }
  })

  opened.into_image()
}

// Opens a file of the current release, and passes that release to `pin` while it's still current.
// If a promotion gets in the way, `pin` is called again, and its last call counts.
pub fn open_and_pin(root: Path, file_name: Str, pin: fn(Release, take io.Folder)) -> Image {
  claim if succeeds {
    any open_pinned(in_root, _, name) returned image {
      in_root == root and name == file_name and identical(image, result)
    }
  }

  claim before open_pinned(_, release, _) { is_named_current(root, release.name) }

  try_on_current(root, name => {
    folder = open_folder(root, name)
    release = Release { name, folder_id: id_of(folder) }
    pin(release, folder)
    if current_name(root) == name { some(open_pinned(root, release, file_name)) } else { none }
  })
}

// Opens a file of this release, whichever is current. If its folder has no time of creation, the
// caller must have kept that folder open since it was pinned.
pub fn open_pinned(root: Path, release: Release, file_name: Str) -> Image {
  claim if succeeds {
    result.release == release.name and was_opened_in(root, release.name, file_name, result.file)
  }

  claim never uses io.Folder.open except [links.open]
  claim before links.open(folder, _) {
    any id_of(seen) returned id { identical(seen, folder) and id == release.folder_id }
  }

  folder = open_folder(root, release.name)
  if id_of(folder) != release.folder_id { fail NoRelease { cause: folder.error("", :changed) } }
  writers.open(release.name, folder, path_of(file_name)).into_image()
}

// Just after the pointer is read, an operator may promote another release and start to remove this
// one. So an attempt's failure only counts if the pointer still says the same. The attempt returns
// none to be made again, if it finds for itself that the pointer has moved.
fn try_on_current<T: Owned, E>(root: Path, attempt: fn(Str) -> T? fails E) -> T {
  loop {
    name = current_name(root)
    outcome = attempt(name) catch e {
      if current_name(root) == name { fail e }
      continue
    }

    if take outcome is some(found) { return found }
  }
}

fn current_name(root: Path) -> Text fails NoRelease {
  claim if succeeds { is_release_name(result) and is_named_current(root, result) }

  {
    folder = io.Folder.open_to_read(root)
    name: Text = folder.read_text(pointer_file).trim_suffix("\n")
    if not is_release_name(name) { fail folder.error(pointer_file, :invalid) }
    name
  } catch cause {
    fail NoRelease { cause }
  }
}

fn open_folder(root: Path, release: Str) -> io.Folder {
  io.Folder.open_to_read(root).subfolder(release) catch cause { fail NoRelease { cause } }
}

fn id_of(folder: io.Folder) -> FolderId {
  stat = (folder.stat() else fail folder.error("", :missing)) catch cause {
    fail NoRelease { cause }
  }

  created = match FileInfo.id_of(folder.handle) {
    :ok(identity) => identity.created
    :unsupported => none
    :failed(reason) => fail NoRelease { cause: folder.error("", reason) }
  }

  FolderId { device: stat.device, inode: stat.inode, created }
}

// Many devices begin a name with a slash, by which they mean the top of what's served.
pub fn path_of(file_name: Str) -> Str { file_name.trim_prefix("/") }

// The latest reading of the root's pointer file gave this release's name.
pub spec fn is_named_current(root: Path, release: Str) -> Bool {
  last io.Folder.read_text(top, path, _) returned text
    and path == pointer_file
    and (text.bytes == release.bytes or text.bytes == release.bytes + ['\n'])
    and is_root(root, top)
}

// This very handle came from opening that name in that release's folder, by any links it meets.
pub spec fn was_opened_in(root: Path, release: Str, file_name: Str, file: io.File) -> Bool {
  any io.Folder.subfolder(top, name) returned folder {
    is_root(root, top) and name == release and any links.open(parent, path) returned opened {
      identical(parent, folder)
        and identical(opened.0, file)
        and (file_name.bytes == path.bytes or file_name.bytes == ['/'] + path.bytes)
    }
  }
}

spec fn is_root(root: Path, folder: io.Folder) -> Bool {
  any io.Folder.open_to_read(path) returned opened { path == root and identical(opened, folder) }
}
