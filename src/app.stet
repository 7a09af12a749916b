// The state of the editor, and what the technician can do to it. There are no ports here.
import ./layout { Layout, Refusal, Tap }
import ./sheet { Sheet }
import ./survey { Survey }
import ./tower { Face, Spot }

// The columns that an 80-column terminal has for the faces.
const usual_columns = 74

// What came of the last key, to show until the next one.
pub type Notice = done(Text) | problem(Text)

pub data App { survey: Survey, cursor: Spot, zoom: Size, notice: Notice? = none }

pub fn App.new(take layout: Layout) -> App {
  tower = layout.tower
  zoom = sheet.zoom_to_fit(tower, usual_columns)
  start = Sheet { tower, scale: sheet.scales[zoom] }
  cursor = Spot {
    face: :south,
    across: start.across(:south).offset_of(1),
    up: start.up().offset_of(1),
  }

  App { survey: Survey(layout), cursor, zoom }
}

pub fn App.sheet(self) -> Sheet {
  Sheet { tower: @survey.layout.tower, scale: sheet.scales[@zoom] }
}

// Moves the cursor to a point, or as near to it as the face's edges allow.
pub fn App.go_near(edit self, face: Face, across: Int, up: Int) {
  @cursor = Spot {
    face,
    across: across.clamp(1, @survey.layout.tower.face_width(face) - 1),
    up: up.clamp(1, @survey.layout.tower.height - 1),
  }
}

pub fn App.step_sideways(edit self, direction: Int) {
  @cursor = @sheet().beside(@cursor, direction)
}

pub fn App.step_up(edit self, rows: Int) { @cursor.up = @sheet().up().moved(@cursor.up, rows) }

// Moves the cursor by millimeters, whatever the zoom.
pub fn App.nudge(edit self, across: Int, up: Int) {
  @go_near(@cursor.face, @cursor.across + across, @cursor.up + up)
}

pub fn App.turn_to(edit self, face: Face) { @go_near(face, @cursor.across, @cursor.up) }

pub fn App.zoom_out(edit self, steps: Int) {
  @zoom = (@zoom + steps).clamp(0, sheet.scales.size - 1)
}

// The tap that the keys act on.
pub fn App.selected(self) -> Tap? { @survey.layout.tap_near(@cursor) }

// Every edit of the layout goes through here. `change` edits a draft and says what it did, and the
// draft is dropped if it's refused.
fn App.apply(edit self, change: fn(edit Layout) -> Text fails Refusal) {
  var draft = copy @survey.layout
  report = change(edit draft) catch refusal {
    @notice = :problem("Can't do that: {refusal.message()}.")
    return
  }

  @survey = Survey(draft)
  @notice = :done(report)
}

pub fn App.place_tap(edit self) {
  spot = @cursor
  @apply((edit draft) => "Placed tap {draft.place(spot)}.")
}

pub fn App.remove_tap(edit self) {
  tap = @selected() else return @report_no_tap()
  @apply((edit draft) => {
    draft.remove(tap.channel)
    "Removed tap {tap.channel}."
  })
}

fn App.report_no_tap(edit self) { @notice = :problem("There's no tap on this face.") }
