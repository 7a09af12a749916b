// Taps that are edited together: a level, a column or a whole face.
import ./layout { Layout, Refusal, Tap }
import ./row
import ./tower { Face, Length, Offset, Spot }

// A larger copy is a typing mistake.
const max_holes = 2000

// A level runs around all four faces, and a column runs up one.
pub type Line = level(up: Offset) | column(Face, across: Offset)

pub fn Line.noun(self) -> Str {
  if self is :level(_) { "level" } else { "column" }
}

// A level's height, or a column's distance across.
pub fn Line.offset(self) -> Offset {
  match self {
    :level(up) => up
    :column(_, across) => across
  }
}

// Returns the level at another height, or the column at another distance across the same face.
fn Line.at(self, offset: Offset) -> Line {
  match self {
    :level(_) => :level(offset)
    :column(face, _) => :column(face, offset)
  }
}

pub type Group = line(Line) | face(Face)

// Returns where a line's copies go, nearest first. They're spaced as the holes of a row that begins
// at the original.
pub fn Line.copies(self, last: Offset, count: Size) -> List<Group> {
  List.filled_by(count, i => Group.line(@at(row.between(@offset(), last, i + 1, count))))
}

pub fn Group.has(self, spot: Spot) -> Bool {
  // The claims about edits tell a group's taps from the others by this.
  claim if self is :line(:level(up)) { result == (spot.up == up) }
  claim if self is :line(:column(face, across)) {
    result == (spot.face == face and spot.across == across)
  }

  claim if self is :face(face) { result == (spot.face == face) }

  match self {
    :line(:level(up)) => spot.up == up
    :line(:column(face, across)) => spot.face == face and spot.across == across
    :face(face) => spot.face == face
  }
}

// Returns the group's taps in the schedule's order.
pub fn Group.taps_in(self, layout: Layout) -> List<Tap> {
  layout.taps.filter(tap => @has(tap.spot))
}

pub fn Group.name(self) -> Text {
  match self {
    :line(:level(up)) => "Level {up}"
    :line(:column(face, across)) => "{face.title} column {across}"
    :face(face) => "{face.title} face"
  }
}

// Returns the taps that were removed, in the schedule's order.
pub fn Group.remove_from(self, edit layout: Layout) -> List<Tap> {
  taps = @taps_in(layout)
  for tap in taps { layout.remove(tap.channel) }
  taps
}

// Returns the spot on this line that's straight above, below or beside another.
fn Line.spot_for(self, spot: Spot) -> Spot {
  match self {
    :level(up) => Spot { ..spot, up }
    :column(face, across) => Spot { face, across, up: spot.up }
  }
}

// Moves all of the line's taps or none of them, and returns how many there are.
pub fn Line.move_to(self, offset: Offset, edit layout: Layout) -> Int {
  var draft = copy layout
  taps = Group.line(self).remove_from(edit draft)
  for tap in taps {
    moved = Tap { ..tap, spot: @at(offset).spot_for(tap.spot) }
    draft.add(moved) catch reason { fail Refusal.for_tap(tap.channel, reason) }
  }

  layout = draft
  taps.size
}

// Returns the spot in this group that a hole is copied to.
fn Group.spot_for(self, spot: Spot, layout: Layout) -> Spot {
  match self {
    :line(line) => line.spot_for(spot)
    :face(face) => {
      (from, to) = (layout.tower.face_width(spot.face), layout.tower.face_width(face))
      Spot { face, across: refit(spot.across, from, to, layout.limits.corner_zone), up: spot.up }
    }
  }
}

// Takes a distance across a face of one width to a face of another. The corner zones keep their
// size and the stretch between them is scaled, or the whole face is if either has no stretch.
fn refit(across: Offset, from: Length, to: Length, corner_zone: Offset) -> Offset {
  require across <= from

  // Measuring from the nearer edge, and rounding a half down, sends a half toward that edge.
  gap = min(across, from - across)
  zone = if min(from, to) > 2 * corner_zone { corner_zone } else { 0 }
  new_gap = if gap <= zone {
    gap
  } else {
    zone + round_half_down((gap - zone) * (to - 2 * zone), from - 2 * zone)
  }

  if gap == across { new_gap } else { to - new_gap }
}

fn round_half_down(dividend: Int, divisor: Int) -> Int {
  (2 * dividend + divisor - 1) / (2 * divisor)
}

// What came of a copy. The holes that were left out are in the order that they were tried.
pub data Copied { tried: Int, left_out: List<Spot> }

// Copies the group's taps to each of the targets in turn.
pub fn Group.copy_to(self, targets: [Group], edit layout: Layout) -> Copied {
  originals = @taps_in(layout)
  tried = originals.size * targets.size
  if tried > max_holes { fail Refusal.too_many_holes(tried, max_holes) }

  spots = targets.flat_map(target => originals.map(tap => target.spot_for(tap.spot, layout)))
  Copied { tried, left_out: layout.place_all(spots) }
}

pub fn Copied.message(self) -> Text {
  taps = @tried.with_noun("tap", "taps")
  first = @left_out.first() else return "Copied {taps}."
  "Copied {(@tried - @left_out.size).with_commas()} of {taps}. "
    + "First left out: {first.face.name}, {first.across} across, {first.up} up."
}
