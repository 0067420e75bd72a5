// The releases on disk. The root folder has a folder for each release, and a file that names the
// current one.
import file_details
import io
import system { FileTime }
import tasks
import unix { FileInfo, Metadata }
import ./image { Image }
import ./links { Place }

pub const pointer_file = "current"

// Two writes that are closer than this may leave a file with the same time. It's twice the longest
// tick of Linux's clock.
const disk_tick = 20ms

// One staging of a release. A folder that later takes its name is another.
pub data Release { name: Text, folder_id: FolderId }

// A disk may give a removed folder's numbers to the very next one, unless it's still open. The time
// of its creation tells the two apart, where the system reports that.
pub data FolderId { device: Int, inode: Int, created: Int? }

// The pointer or the release's folder couldn't be read, so no file can be served.
pub data NoRelease { cause: io.Error }

NoRelease is Shown {
  fn text(self) -> LogLine { "no release is available: {@cause}" }
}

// A release is directly inside the root, and its name fits on a line.
pub fn is_release_name(name: Str) -> Bool {
  claim if result {
    name != "" and name != "." and name != ".." and every c in name.bytes { c != '/' }
  }

  name is not "" | "." | ".." and not name.has('/') and not name.has('\n')
}

// Opens a file of the current release. Its name can't lead out of the release, even by a link.
pub fn open_current(root: Path, file_name: Str) -> Image {
  claim if succeeds {
    is_release_name(result.release) and is_named_current(root, result.release)
  }

  claim if succeeds { was_opened_in(root, result.release, file_name, result.file) }

  // The pointer named that release both just before the file was opened, and after.
  claim before open_in(_, release, _, _) { is_named_current(root, release) }
  claim before Image.new(_, _, _) {
    after open_in(_, _, _, _) returned _ { current_name returned _ }
  }

  // Between reading the pointer and opening the file, an operator may promote another release and
  // start to remove this one. So what's found only counts if the pointer still says the same.
  loop {
    release = current_name(root)
    opened_at = Clock.now()
    (file, metadata, place) = open_in(root, release, none, file_name) catch e {
      if current_name(root) == release { fail e }
      continue
    }

    if current_name(root) != release { continue }
    wait_until_settled(place, metadata.modified, opened_at)
    return Image.new(release, file, metadata)
  }
}

// Opens a file of the current release, and passes that release to `pin` while it's still current.
// If a promotion gets in the way, `pin` is called again, and its last call counts.
pub fn open_and_pin(root: Path, file_name: Str, pin: fn(Release, take io.Folder)) -> Image {
  claim if succeeds {
    any open_pinned(in_root, _, name) returned image {
      in_root == root and name == file_name and identical(image, result)
    }
  }

  claim before open_pinned(_, release, _) { is_named_current(root, release.name) }

  loop {
    name = current_name(root)
    {
      folder = open_folder(root, name)
      release = Release { name, folder_id: id_of(folder) }
      pin(release, folder)
      if current_name(root) == name { return open_pinned(root, release, file_name) }
    } catch e {
      if current_name(root) == name { fail e }
    }
  }
}

// Opens a file of this release, whichever is current. If its folder has no time of creation, the
// caller must have kept that folder open since it was pinned.
pub fn open_pinned(root: Path, release: Release, file_name: Str) -> Image {
  claim if succeeds {
    result.release == release.name and was_opened_in(root, release.name, file_name, result.file)
  }

  claim never uses io.Folder.open except [links.open]
  claim before links.open(folder, _) {
    any id_of(seen) returned id { identical(seen, folder) and id == release.folder_id }
  }

  opened_at = Clock.now()
  (file, metadata, place) = open_in(root, release.name, release.folder_id, file_name)
  wait_until_settled(place, metadata.modified, opened_at)
  Image.new(release.name, file, metadata)
}

fn current_name(root: Path) -> Text fails NoRelease {
  claim if succeeds { is_release_name(result) and is_named_current(root, result) }

  {
    folder = io.Folder.open_to_read(root)
    name: Text = folder.read_text(pointer_file).trim_suffix("\n")
    if not is_release_name(name) { fail folder.error(pointer_file, :invalid) }
    name
  } catch cause {
    fail NoRelease { cause }
  }
}

fn open_folder(root: Path, release: Str) -> io.Folder {
  io.Folder.open_to_read(root).subfolder(release) catch cause { fail NoRelease { cause } }
}

fn id_of(folder: io.Folder) -> FolderId {
  stat = (folder.stat() else fail folder.error("", :missing)) catch cause {
    fail NoRelease { cause }
  }

  created = match FileInfo.id_of(folder.handle) {
    :ok(identity) => identity.created
    :unsupported => none
    :failed(reason) => fail NoRelease { cause: folder.error("", reason) }
  }

  FolderId { device: stat.device, inode: stat.inode, created }
}

// With a `folder_id`, no other folder of that name will do.
fn open_in(
  root: Path,
  release: Str,
  folder_id: FolderId?,
  file_name: Str,
) -> (io.File, Metadata, Place) {
  claim if succeeds { was_opened_in(root, release, file_name, result.0) }

  // The state that a transfer holds its file to is from before the test for a writer.
  claim file_details.metadata_of.calls.size <= 1
  claim before io.Folder.is_open_for_writing(_, _) { file_details.metadata_of returned _ }

  // That test is of the file itself, since the system can't tell of a link.
  claim before io.Folder.is_open_for_writing(parent, path) {
    any links.open(_, _) returned opened {
      identical(parent, opened.1.folder()) and path == opened.1.path
    }
  }

  folder = open_folder(root, release)
  if folder_id is some(expected) and id_of(folder) != expected {
    fail NoRelease { cause: folder.error("", :changed) }
  }

  (file, place) = links.open(folder, path_of(file_name))

  // A writer that has paused changes nothing for a transfer to notice. The metadata is read first,
  // so that one who opens the file after this test is noticed by its size or its time.
  metadata = file_details.metadata_of(file)
  check_no_writer(place)
  (file, metadata, place)
}

// If a file had only just been written when it was opened, its next write may not move its time. So
// it's tested for a writer again, once any write would.
fn wait_until_settled(take place: Place, modified: FileTime, opened_at: Moment) {
  if FileTime.of(opened_at - disk_tick) < modified < FileTime.of(Clock.now() + disk_tick) {
    _ = tasks.sleep(disk_tick)
    check_no_writer(place)
  }
}

// This goes by the file's own path, since a link to it may have been changed.
fn check_no_writer(place: Place) {
  folder = place.folder()
  if folder.is_open_for_writing(place.path) == true { fail folder.error(place.path, :busy) }
}

// Many devices begin a name with a slash, by which they mean the top of what's served.
pub fn path_of(file_name: Str) -> Str { file_name.trim_prefix("/") }

// The latest reading of the root's pointer file gave this release's name.
pub spec fn is_named_current(root: Path, release: Str) -> Bool {
  last io.Folder.read_text(top, path, _) returned text
    and path == pointer_file
    and (text.bytes == release.bytes or text.bytes == release.bytes + ['\n'])
    and is_root(root, top)
}

// This very handle came from opening that name in that release's folder, by any links it meets.
pub spec fn was_opened_in(root: Path, release: Str, file_name: Str, file: io.File) -> Bool {
  any io.Folder.subfolder(top, name) returned folder {
    is_root(root, top) and name == release and any links.open(parent, path) returned opened {
      identical(parent, folder)
        and identical(opened.0, file)
        and (file_name.bytes == path.bytes or file_name.bytes == ['/'] + path.bytes)
    }
  }
}

spec fn is_root(root: Path, folder: io.Folder) -> Bool {
  any io.Folder.open_to_read(path) returned opened { path == root and identical(opened, folder) }
}
