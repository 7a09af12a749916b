// Moving the cursor, and zooming.
part of app

pub fn App.sheet(self) -> Sheet {
  Sheet { tower: @survey.layout.tower, scale: sheet.scales[@zoom] }
}

pub fn App.zoom_in(edit self) { @zoom = max(@zoom - 1, 0) }

pub fn App.zoom_out(edit self) { @zoom = min(@zoom + 1, sheet.scales.size - 1) }

// Moves the cursor to a point, or as near to it as the face's edges allow.
pub fn App.go_near(edit self, face: Face, across: Int, up: Int) {
  @cursor = Spot {
    face,
    across: across.clamp(1, @survey.layout.tower.face_width(face) - 1),
    up: up.clamp(1, @survey.layout.tower.height - 1),
  }
}

pub fn App.step_sideways(edit self, direction: Int) {
  spot = @sheet().beside(@cursor, direction)
  if not @can_reach(spot.face) { return }

  @cursor = spot
  if @origin() is some(origin) and @sheet().place_of(origin).0 == @sheet().place_of(spot).0 {
    @cursor.across = origin.across
  }
}

pub fn App.step_up(edit self, rows: Int) {
  axis = @sheet().up()
  up = axis.moved(@cursor.up, rows)
  if up == @cursor.up { return }

  @cursor.up = up
  if @origin() is some(origin) and axis.line_of(origin.up) == axis.line_of(up) {
    @cursor.up = origin.up
  }
}

// The row's first hole, or the old place of the tap that's being moved. A step that arrives on its
// screen row or column lines up with it exactly, so that what looks straight is straight.
fn App.origin(self) -> Spot? {
  match @mode {
    :laying_row(first) => first
    :moving(tap) => tap.spot
    else => none
  }
}

// Moves the cursor by millimeters, whatever the zoom.
pub fn App.nudge(edit self, across: Int, up: Int) {
  @go_near(@cursor.face, @cursor.across + across, @cursor.up + up)
}

pub fn App.turn_to(edit self, face: Face) {
  if @can_reach(face) { @go_near(face, @cursor.across, @cursor.up) }
}

// A row stays on the face where it began.
fn App.can_reach(self, face: Face) -> Bool { face == @cursor.face or @mode is not :laying_row(_) }

// Goes on from the active tap in reading order, and then from the start.
pub fn App.go_to_flagged(edit self) {
  patches = @survey.patches()
  active = @active_tap()
  start = patches.find_where(patch => patch.tap == active).map(at => at + 1) else 0
  next = patches[start..].first_where(patch => patch.is_flagged())
    else patches.first_where(patch => patch.is_flagged())
  if next is some(patch) { @cursor = patch.tap.spot } else { @notice = :done("No tap is flagged.") }
}
