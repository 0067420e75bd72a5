// Changes which release is current. This is the only code that writes to the disk.
import io
import ./releases { is_release_name, pointer_file }
import ./staging

pub data NoSuchRelease { name: Text }

NoSuchRelease is Shown {
  fn text(self) -> LogLine { "the root has no folder named {@name}" }
}

// Makes a staged release the current one, for the transfers that begin from now on. Refuses one
// that's unfinished.
pub fn promote(root: Path, name: Str) {
  claim never uses files except [
    files.read,
    io.Folder.open_to_edit,
    io.Folder.sync_tree,
    io.Folder.sync,
    io.Folder.save,
  ]
  claim io.Folder.save.calls.size <= 1
  claim if succeeds { io.Folder.save returned _ }

  // All that's written is the pointer, durably, and only once the release itself is on the disk.
  claim before io.Folder.save(folder, path, contents, _, durable) {
    path == pointer_file
      and contents == name.bytes + ['\n']
      and durable
      and is_release_name(name)
      and io.Folder.sync_tree(folder, name) returned _
      and io.Folder.sync(folder, "") returned _
  }

  // That release has passed its checks, and was found to be the same once it had been synced.
  claim before io.Folder.save(folder, _, _, _, _) {
    any staging.check(release) returned checked {
      is_subfolder(folder, name, release) and after io.Folder.sync_tree(_, _) returned _ {
        any staging.check_unchanged(again, survey) returned _ {
          is_subfolder(folder, name, again) and identical(survey, checked)
        }
      }
    }
  }

  folder = io.Folder.open_to_edit(root)
  is_staged = is_release_name(name) and folder.stat(name)?.kind == :folder
  if not is_staged { fail NoSuchRelease { name } }

  checked = staging.check(folder.subfolder(name))

  // Without this, a power cut could leave the pointer at a release whose files were never written.
  folder.sync_tree(name)
  folder.sync()
  staging.check_unchanged(folder.subfolder(name), checked)
  folder.save(pointer_file, "{name}\n")
}

spec fn is_subfolder(top: io.Folder, name: Str, folder: io.Folder) -> Bool {
  any io.Folder.subfolder(parent, path) returned opened {
    identical(parent, top) and path == name and identical(opened, folder)
  }
}
