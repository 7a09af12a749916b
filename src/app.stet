// The state of the editor, and what the technician can do to it. There are no ports here.
import ./sheet { Sheet }
import ./tower { Face, Spot, Tower }

// The columns that an 80-column terminal has for the faces.
const usual_columns = 74

pub data App { tower: Tower, cursor: Spot, zoom: Size }

pub fn App.new(tower: Tower) -> App {
  zoom = sheet.zoom_to_fit(tower, usual_columns)
  start = Sheet { tower, scale: sheet.scales[zoom] }
  cursor = Spot {
    face: :south,
    across: start.across(:south).offset_of(1),
    up: start.up().offset_of(1),
  }

  App { tower, cursor, zoom }
}

pub fn App.sheet(self) -> Sheet { Sheet { tower: @tower, scale: sheet.scales[@zoom] } }

// Moves the cursor to a point, or as near to it as the face's edges allow.
pub fn App.go_near(edit self, face: Face, across: Int, up: Int) {
  @cursor = Spot {
    face,
    across: across.clamp(1, @tower.face_width(face) - 1),
    up: up.clamp(1, @tower.height - 1),
  }
}

pub fn App.step_sideways(edit self, direction: Int) {
  @cursor = @sheet().beside(@cursor, direction)
}

pub fn App.step_up(edit self, rows: Int) { @cursor.up = @sheet().up().moved(@cursor.up, rows) }

// Moves the cursor by millimeters, whatever the zoom.
pub fn App.nudge(edit self, across: Int, up: Int) {
  @go_near(@cursor.face, @cursor.across + across, @cursor.up + up)
}

pub fn App.turn_to(edit self, face: Face) { @go_near(face, @cursor.across, @cursor.up) }

pub fn App.zoom_out(edit self, steps: Int) {
  @zoom = (@zoom + steps).clamp(0, sheet.scales.size - 1)
}
