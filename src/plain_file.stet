// Looks at what a save or an export is about to replace.
import file_changes { Snapshot }
import io

// Fails with `not_file` for a pipe or a device, such as /dev/stdout, which a read could wait on
// forever.
pub fn snapshot(path: Path) -> Snapshot {
  if io.stat(path) is some(stat) and stat.kind is not :file { fail io.error(path, :not_file) }
  file_changes.snapshot(path)
}
