// Taps that are edited together: a level, a column or a whole face.
import ./layout { Layout, Tap }
import ./tower { Face, Offset, Spot }

// A level runs around all four faces, and a column runs up one.
pub type Line = level(up: Offset) | column(Face, across: Offset)

pub type Group = line(Line) | face(Face)

pub fn Group.has(self, spot: Spot) -> Bool {
  // The claims about edits tell a group's taps from the others by this.
  claim if self is :line(:level(up)) { result == (spot.up == up) }
  claim if self is :line(:column(face, across)) {
    result == (spot.face == face and spot.across == across)
  }

  claim if self is :face(face) { result == (spot.face == face) }

  match self {
    :line(:level(up)) => spot.up == up
    :line(:column(face, across)) => spot.face == face and spot.across == across
    :face(face) => spot.face == face
  }
}

// Returns the group's taps in the schedule's order.
pub fn Group.taps_in(self, layout: Layout) -> List<Tap> {
  layout.taps.filter(tap => @has(tap.spot))
}

pub fn Group.name(self) -> Text {
  match self {
    :line(:level(up)) => "Level {up}"
    :line(:column(face, across)) => "{face.title} column {across}"
    :face(face) => "{face.title} face"
  }
}
