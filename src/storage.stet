// Keeps a layout in its file.
import file_changes
import io
import json
import ./layout { Layout, Plan, Refusal }

pub data Unreadable { message: Text }

// What this run knows about the file.
pub type Storage {
  pub readonly saved: Layout?,
  // What this run read or wrote. There are several after a failed save, which may have gone
  // through.
  own_contents: List<List<u8>>,
}

// Reads the file, if it's there. A file may have been edited by hand, so it has to pass the same
// checks as an edit.
pub fn Storage.open(path: Path) -> Storage {
  contents = io.read(path) catch e {
    if e.reason is :missing { return Storage { saved: none, own_contents: [] } }
    fail Unreadable { message: "{e}" }
  }

  saved = Layout.from_plan(json.decode_saved<Plan>(contents)) catch e {
    reason = match e {
      json.Error(problem) if problem.path.is_empty() => "{problem}"
      json.Error(problem) => "{problem.path}: {problem.reason}"
      Refusal(refusal) => refusal.message()
    }

    fail Unreadable { message: reason }
  }

  Storage { saved, own_contents: [contents] }
}

pub fn Storage.is_behind(self, layout: Layout) -> Bool { @saved != layout }

// Fails with `changed`, and writes nothing, if someone else has saved to the file.
pub fn Storage.save(edit self, path: Path, layout: Layout) {
  if not @is_behind(layout) { return }

  current = file_changes.snapshot(path)
  if current.bytes is some(contents) and not @own_contents.has(contents) {
    fail io.error(path, :changed)
  }

  contents = to_json(layout).into_bytes()
  @saved = none
  @own_contents.push_unique(contents)
  current.replace_if_unchanged(path, contents)
  (@saved, @own_contents) = (layout, [contents])
}

pub fn to_json(layout: Layout) -> Text { "{json.pretty(json.encode(layout.plan()))}\n" }
