// Looks at what a save or an export is about to replace.
import file_changes { Snapshot }
import io

// Fails for anything but a plain file or a missing one. A read of a pipe or a device, such as
// /dev/stdout, could wait forever.
pub fn snapshot(path: Path) -> Snapshot {
  if io.stat(path) is some(stat) and stat.kind is not :file {
    fail io.error(path, if stat.kind is :folder { :is_folder } else { :not_file })
  }

  file_changes.snapshot(path)
}

data Abandoned {}

// Fails as a save would if the file or its folder is write-protected. It finds out by starting a
// save and abandoning it, which leaves the file as it was.
pub fn check_writable(path: Path) {
  claim never uses files except [io.save_with]
  claim io.save_with never returned _

  io.save_with(path, _ => fail Abandoned {}) catch Abandoned(_) {}
}
