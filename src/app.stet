// The state of the editor. Its parts have what the technician can do to it, and each edit's message
// is beside that edit. None of this does any input or output.
part app/cursor
part app/history
part app/taps
part app/rows
part app/ribs
part app/groups
part app/copies
part app/forms
part app/export

import ./form { Form, Invalid }
import ./group { Copied, Group, Line }
import ./layout { Channel, Layout, Plan, Refusal, Scanners, Tap }
import ./rib { Course, Rib }
import ./row { Row }
import ./schedule { Consent, Unfamiliar }
import ./sheet { Sheet }
import ./survey { Survey }
import ./tower { Face, Offset, Spot }

// The columns that an 80-column terminal has for the faces.
const usual_columns = 74

// What came of the last key, to show until the next one.
pub type Notice = done(Text) | problem(Text)

// While a row is being laid, the cursor is its other end.
pub type Mode =
  | browsing
  | filling(Form)
  | laying_row(first: Spot)
  | moving(Tap)
  | selecting(Group)
  | copying_face(Face)
  | reading_help
  | asking_to_replace(Unfamiliar)

pub data App {
  survey: Survey,
  cursor: Spot,
  zoom: Size,
  past: List<Frozen<Layout>> = [],
  undone: List<Frozen<Layout>> = [],
  mode: Mode = :browsing,
  row_count: row.Count = 5,
  notice: Notice? = none,
  save_problem: Text? = none,
  wanted_export: Consent? = none,  // main writes the file, and clears this
}

pub fn App.new(take layout: Layout) -> App {
  tower = layout.tower
  zoom = sheet.zoom_to_fit(tower, usual_columns)
  start = Sheet { tower, scale: sheet.scales[zoom] }
  cursor = Spot {
    face: :south,
    across: start.across(:south).offset_of(1),
    up: start.up().offset_of(1),
  }

  App { survey: Survey(layout), cursor, zoom }
}

pub fn App.complain(edit self, problem: Str) { @notice = :problem(problem) }
