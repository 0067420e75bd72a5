// Opens a file only if nobody is writing to it. A writer that has paused changes nothing for a
// transfer to notice, so the system has to be asked.
import file_details
import io
import system { FileTime }
import tasks
import unix { Metadata }
import ./image { Image }
import ./links { Place }

// Two writes that are closer than this may leave a file with the same time. It's twice the longest
// tick of Linux's clock.
const disk_tick = 20ms

// A file that had no writer when it was opened. Nothing has been read from it yet.
pub type Opened {
  release: Text,
  file: io.File,
  metadata: Metadata,
  place: Place,
  opened_at: Moment,
}

// `folder` is that of the release.
pub fn open(release: Str, take folder: io.Folder, path: Str) -> Opened {
  // The state that a transfer holds its file to is from before the test for a writer.
  claim file_details.metadata_of.calls.size <= 1
  claim before io.Folder.is_open_for_writing(_, _) { file_details.metadata_of returned _ }

  // That test is of the file itself, since the system can't tell of a link.
  claim before io.Folder.is_open_for_writing(parent, tested) {
    any links.open(_, _) returned opened {
      identical(parent, opened.1.folder()) and tested == opened.1.path
    }
  }

  opened_at = Clock.now()
  (file, place) = links.open(folder, path)

  // The metadata is read first, so that a writer who opens the file after this test is noticed by
  // its size or its time.
  metadata = file_details.metadata_of(file)
  check_no_writer(place)
  Opened { release, file, metadata, place, opened_at }
}

// This reads the whole file, which may take seconds.
pub fn Opened.into_image(take self) -> Image {
  Opened { release, file, metadata, place, opened_at } = take self
  wait_until_settled(place, metadata.modified, opened_at)
  Image.new(release, file, metadata)
}

// If a file had only just been written when it was opened, its next write may not move its time. So
// it's tested for a writer again, once any write would. This takes the place, so that its folders
// are closed before the file is read.
fn wait_until_settled(take place: Place, modified: FileTime, opened_at: Moment) {
  if FileTime.of(opened_at - disk_tick) < modified < FileTime.of(Clock.now() + disk_tick) {
    _ = tasks.sleep(disk_tick)
    check_no_writer(place)
  }
}

// This goes by the file's own path, since a link to it may have been changed.
fn check_no_writer(place: Place) {
  folder = place.folder()
  if folder.is_open_for_writing(place.path) == true { fail folder.error(place.path, :busy) }
}
