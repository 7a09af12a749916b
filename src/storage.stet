// Keeps a layout in its file.
import file_changes
import io
import json
import ./layout { Layout, Plan, Refusal, plan_reads_back }
import ./plain_file

pub data Unreadable { message: Text }

// What this run knows about the file.
pub type Storage {
  pub readonly saved: Layout?,
  // What this run read or wrote. There are several after a failed save, which may have gone
  // through.
  own_contents: List<List<u8>>,
  has_written: Bool = false,
}

// Reads the file, if it's there. A file may have been edited by hand, so it has to pass the same
// checks as an edit.
pub fn Storage.open(path: Path) -> Storage {
  claim never uses files except [io.read]

  // Only a missing file starts a new layout. Any other is opened as it is, or not at all.
  claim if succeeds {
    match result.saved {
      none => result.own_contents.is_empty()
        and any io.read(from, _) failed io.Error(e) { from == path and e.reason is :missing }
      some(opened) => any io.read(from, _) returned contents {
        from == path and result.own_contents == [contents] and from_json(contents) == opened
      }
    }
  }

  contents = io.read(path) catch e {
    if e.reason is :missing { return Storage { saved: none, own_contents: [] } }
    fail Unreadable { message: "{e}" }
  }

  saved = from_json(contents) catch e {
    reason = match e {
      json.Error(problem) if problem.path.is_empty() => "{problem}"
      json.Error(problem) if problem.cause is :missing =>
        "{first_setting_in(problem.path)}: {problem.reason}"
      json.Error(problem) => "{problem.path}: {problem.reason}"
      Refusal(refusal) => refusal.message()
    }

    fail Unreadable { message: reason }
  }

  Storage { saved, own_contents: [contents] }
}

// If a whole group of settings is missing, the message still names one of them.
fn first_setting_in(missing: Str) -> Str {
  match missing {
    "tower" => "tower.width"
    "limits" => "limits.max_area"
    "scanners" => "scanners.ports"
    else => missing
  }
}

pub fn Storage.is_behind(self, layout: Layout) -> Bool { @saved != layout }

// Fails with `changed`, and writes nothing, if someone else has saved to the file.
pub fn Storage.save(edit self, path: Path, layout: Layout) {
  claim never uses files except [
    io.stat,
    file_changes.snapshot,
    file_changes.Snapshot.replace_if_unchanged,
  ]

  // It writes this layout, and only over nothing or what this run has read or written itself.
  claim before file_changes.Snapshot.replace_if_unchanged(seen, target, written, _) {
    target == path
      and written == to_json(layout).bytes
      and any file_changes.snapshot(from, _) returned found {
        from == path and found.bytes == seen.bytes
      }
      and if seen.bytes is some(found) { (old @own_contents).has(found) }
  }

  claim every contents in @own_contents {
    (old @own_contents).has(contents) or contents == to_json(layout).bytes
  }

  // A layout counts as saved only once it has been written.
  claim succeeds == (@saved == layout)
  claim @has_written == (old @has_written or (succeeds and old @saved != layout))
  claim if succeeds {
    old @saved == layout or file_changes.Snapshot.replace_if_unchanged returned _
  }

  // After a save that failed, the file may have either layout or someone else's. So none counts as
  // saved, not even one that undo brings back.
  claim if fails { @saved is none }

  if not @is_behind(layout) { return }

  @saved = none
  current = plain_file.snapshot(path)
  if current.bytes is some(contents) and not @own_contents.has(contents) {
    fail io.error(path, :changed)
  }

  contents = to_json(layout).into_bytes()
  @own_contents.push_unique(contents)
  current.replace_if_unchanged(path, contents)
  (@saved, @own_contents, @has_written) = (layout, [contents], true)
}

// Saves the layout if its file is missing, whether that's new or has been deleted.
pub fn Storage.save_if_missing(edit self, path: Path, layout: Layout) {
  claim never uses files except [io.stat, Storage.save]
  claim before Storage.save(_, target, written) { target == path and written == layout }
  claim if succeeds {
    io.stat(path) returned some(_) or file_changes.Snapshot.replace_if_unchanged returned _
  }

  if io.stat(path) is not none { return }
  @saved = none
  @save(path, layout)
}

// The last save of a run. The file may have been deleted or overwritten since this run wrote it,
// and then the work would be lost with the program.
pub fn Storage.finish(edit self, path: Path, layout: Layout) {
  claim never uses files except [io.stat, file_changes.snapshot, Storage.save]
  claim before Storage.save(_, target, written) { target == path and written == layout }
  claim if succeeds { @saved == layout }

  // If this run has any work to lose, it has just been written, or just been seen in the file.
  claim if succeeds and (old @has_written or old @saved != layout) {
    file_changes.Snapshot.replace_if_unchanged returned _
      or any file_changes.snapshot(from, _) returned found {
        from == path and found.bytes is some(contents) and contents == to_json(layout).bytes
      }
  }

  if @has_written and not @is_behind(layout) {
    found = plain_file.snapshot(path)
    if found.bytes != to_json(layout).into_bytes() { @saved = none }
  }

  @save(path, layout)
}

pub fn to_json(layout: Layout) -> Text { "{json.pretty(json.encode(layout.plan()))}\n" }

// For a layout that can't be saved. A file's text has eight lines for each tap, and most of that
// would scroll out of a terminal's history.
pub fn to_printout(layout: Layout) -> Text { json.encode(layout.plan()) }

fn from_json(contents: [u8]) -> Layout { Layout.from_plan(json.decode_saved<Plan>(contents)) }

// What's saved or printed can always be opened, and is the same layout.
pub proof fn file_reads_back(layout: Layout) {
  claim from_json(to_json(layout)) == layout
  claim from_json(to_printout(layout)) == layout

  plan_reads_back(layout)
}
