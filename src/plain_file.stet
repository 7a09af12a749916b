// Looks at what a save or an export is about to replace.
import file_changes { Snapshot }
import io

// Fails for anything but a plain file or a missing one. A read of a pipe or a device, such as
// /dev/stdout, could wait forever.
pub fn snapshot(path: Path) -> Snapshot {
  if io.stat(path) is some(stat) and stat.kind is not :file {
    fail io.error(path, if stat.kind is :folder { :is_folder } else { :not_file })
  }

  file_changes.snapshot(path)
}
