// Taps that are edited together: a level, a column or a whole face.
import ./layout {
  Channel, Layout, Refusal, Tap, have_same_spots, in_reading_order, spots_keep_their_order,
}
import ./row
import ./tower { Face, Length, Offset, Spot }

// A larger copy is a typing mistake.
const max_holes = 2000

// A level runs around all four faces, and a column runs up one.
pub type Line = level(up: Offset) | column(Face, across: Offset)

pub fn Line.noun(self) -> Str {
  if self is :level(_) { "level" } else { "column" }
}

// A level's height, or a column's distance across.
pub fn Line.offset(self) -> Offset {
  match self {
    :level(up) => up
    :column(_, across) => across
  }
}

// Returns the level at another height, or the column at another distance across the same face.
fn Line.at(self, offset: Offset) -> Line {
  match self {
    :level(_) => :level(offset)
    :column(face, _) => :column(face, offset)
  }
}

pub type Group = line(Line) | face(Face)

// Returns where a line's copies go, nearest first. They're spaced as the holes of a row that begins
// at the original.
pub fn Line.copies(self, last: Offset, count: Size) -> List<Group> {
  claim result.size == count
  claim every i, target in result {
    target is :line(line)
      and line == @at(line.offset())
      and 2 * ((line.offset() - @offset()) * count - (last - @offset()) * (i + 1)).abs() <= count
  }

  List.filled_by(count, i => Group.line(@at(row.between(@offset(), last, i + 1, count))))
}

pub fn Group.has(self, spot: Spot) -> Bool {
  // The claims about edits tell a group's taps from the others by this.
  claim if self is :line(:level(up)) { result == (spot.up == up) }
  claim if self is :line(:column(face, across)) {
    result == (spot.face == face and spot.across == across)
  }

  claim if self is :face(face) { result == (spot.face == face) }

  match self {
    :line(:level(up)) => spot.up == up
    :line(:column(face, across)) => spot.face == face and spot.across == across
    :face(face) => spot.face == face
  }
}

// Returns the group's taps in the schedule's order.
pub fn Group.taps_in(self, layout: Layout) -> List<Tap> {
  // The claims about edits take a group's taps, and their order, from this.
  claim in_reading_order(result)
  claim every tap: Tap { result.has(tap) == (layout.taps.has(tap) and @has(tap.spot)) }

  layout.taps.filter(tap => @has(tap.spot))
}

pub fn Group.name(self) -> Text {
  match self {
    :line(:level(up)) => "Level {up}"
    :line(:column(face, across)) => "{face.title} column {across}"
    :face(face) => "{face.title} face"
  }
}

// Returns the taps that were removed, in the schedule's order.
pub fn Group.remove_from(self, edit layout: Layout) -> List<Tap> {
  spec before = old layout
  claim result == @taps_in(before) and layout.differs_only_in_taps(before)
  claim every tap: Tap {
    layout.taps.has(tap) == (before.taps.has(tap) and not @has(tap.spot))
  }

  taps = @taps_in(layout)
  for at, tap in taps {
    invariant every other: Tap {
      layout.taps.has(other) == (before.taps.has(other) and not taps[..at].has(other))
    }

    layout.remove(tap.channel)
  }

  taps
}

// Returns the spot on this line that's straight above, below or beside another.
fn Line.spot_for(self, spot: Spot) -> Spot {
  match self {
    :level(up) => Spot { ..spot, up }
    :column(face, across) => Spot { face, across, up: spot.up }
  }
}

// What a tap becomes when this line is moved. One that isn't on the line stays as it is.
spec fn Line.moved(self, tap: Tap, offset: Offset) -> Tap {
  if not Group.line(self).has(tap.spot) { return tap }
  match self {
    :level(_) => Tap { ..tap, spot: Spot { ..tap.spot, up: offset } }
    :column(_, _) => Tap { ..tap, spot: Spot { ..tap.spot, across: offset } }
  }
}

spec fn Line.can_move(self, tap: Tap, offset: Offset, layout: Layout) -> Bool {
  spot = @moved(tap, offset).spot
  layout.tower.has_room_at(spot)
    and every rib in layout.ribs { not rib.blocks(spot, layout.tower.clearance) }
    and every other in layout.taps { other == tap or other.spot != spot }
}

// Moves all of the line's taps or none of them, and returns how many there are.
pub fn Line.move_to(self, offset: Offset, edit layout: Layout) -> Int {
  spec before = old layout
  spec members = Group.line(self).taps_in(before)
  claim if fails { layout == before }
  claim layout.differs_only_in_taps(before)

  // Only an edge, a rib or a tap that isn't moving can be in the way.
  claim succeeds == every tap in members { @can_move(tap, offset, before) }

  // Every tap is still there on its own channel, and no other is.
  claim if succeeds {
    result == members.size and every tap in before.taps { layout.taps.has(@moved(tap, offset)) }
  }

  claim if succeeds {
    every tap in layout.taps {
      any was in before.taps { tap == @moved(was, offset) }
    }
  }

  var draft = copy layout
  taps = Group.line(self).remove_from(edit draft)
  for at, tap in taps {
    invariant every other in before.taps {
      if not Group.line(self).has(other.spot) { draft.taps.has(other) }
    }

    invariant every i in 0..at { draft.taps.has(@moved(taps[i], offset)) }
    invariant every other in draft.taps {
      (before.taps.has(other) and not Group.line(self).has(other.spot))
        or any i in 0..at { other == @moved(taps[i], offset) }
    }

    moved = Tap { ..tap, spot: @at(offset).spot_for(tap.spot) }
    draft.add(moved) catch reason { fail Refusal.for_tap(tap.channel, reason) }
  }

  layout = draft
  taps.size
}

// Gives the group's taps the channels from `first` on, in the schedule's order, or else changes
// none of them. Returns how many there are.
pub fn Group.connect(self, first: Channel, edit layout: Layout) -> Int {
  spec before = old layout
  spec members = @taps_in(before)
  claim if fails { layout == before }
  claim layout.differs_only_in_taps(before)

  // Only the end of the channels, or a tap outside the group, can be in the way.
  claim succeeds
    == (first + members.size - 1 <= Int.max_value() and every tap in before.taps {
      @has(tap.spot) or not (first <= tap.channel < first + members.size)
    })

  claim if succeeds {
    result == members.size and every i, tap in members {
      any now in layout.taps { now.spot == tap.spot and now.channel == first + i }
    }
  }

  // No tap moves, comes or goes, and no tube outside the group has to be plugged in again.
  claim have_same_spots(layout.taps, before.taps)
  claim every tap in before.taps { @has(tap.spot) or layout.taps.has(tap) }

  // Taking them all out first frees their own channels for the run.
  var draft = copy layout
  taps = @remove_from(edit draft)
  if taps.size - 1 > Int.max_value() - first { fail Refusal.past_last_channel }

  for at, tap in taps {
    invariant every other in before.taps {
      @has(other.spot) or (draft.taps.has(other) and not (first <= other.channel < first + at))
    }

    invariant every i in 0..at { draft.taps.has(Tap { ..taps[i], channel: first + i }) }
    invariant every other in draft.taps {
      (before.taps.has(other) and not @has(other.spot))
        or any i in 0..at { other.spot == taps[i].spot and other.channel == first + i }
    }

    draft.add(Tap { ..tap, channel: first + at })
  }

  proof spots_keep_their_order(draft.taps, before.taps)
  layout = draft
  taps.size
}

// Returns the spot in this group that a hole is copied to.
fn Group.spot_for(self, spot: Spot, layout: Layout) -> Spot {
  claim @has(result)
  claim if self is :line(:level(_)) {
    result.face == spot.face and result.across == spot.across
  } else {
    result.up == spot.up
  }

  claim if self is :face(face) {
    is_refitted(
      result.across,
      spot.across,
      layout.tower.face_width(spot.face),
      layout.tower.face_width(face),
      layout.limits.corner_zone,
    )
  }

  match self {
    :line(line) => line.spot_for(spot)
    :face(face) => {
      (from, to) = (layout.tower.face_width(spot.face), layout.tower.face_width(face))
      Spot { face, across: refit(spot.across, from, to, layout.limits.corner_zone), up: spot.up }
    }
  }
}

// Whether `at` is the millimeter nearest to top / bottom, on a face this wide. A half goes toward
// the nearer edge, or left from the exact middle.
spec fn is_rounded(at: Int, top: Int, bottom: Int, width: Int) -> Bool {
  error = 2 * (at * bottom - top)
  if 2 * top <= width * bottom { -bottom <= error < bottom } else { -bottom < error <= bottom }
}

// Whether `at` is where a tap belongs on a face that's `to` wide, if it was on one that's `from`.
spec fn is_refitted(at: Int, across: Int, from: Int, to: Int, zone: Int) -> Bool {
  if from <= 2 * zone or to <= 2 * zone { return is_rounded(at, across * to, from, to) }
  if across <= zone { return at == across }
  if from - across <= zone { return to - at == from - across }

  stretch = from - 2 * zone
  is_rounded(at, zone * stretch + (across - zone) * (to - 2 * zone), stretch, to)
}

// Takes a distance across a face of one width to a face of another. The corner zones keep their
// size and the stretch between them is scaled, or the whole face is if either has no stretch.
fn refit(across: Offset, from: Length, to: Length, corner_zone: Offset) -> Offset {
  require across <= from
  claim is_refitted(result, across, from, to, corner_zone)

  // A tap never goes over to the other half of the face, and between equal faces it doesn't move.
  claim if 2 * across <= from { 2 * result <= to } else { to <= 2 * result <= 2 * to }
  claim if from == to { result == across }

  // Measuring from the nearer edge, and rounding a half down, sends a half toward that edge.
  gap = min(across, from - across)
  zone = if min(from, to) > 2 * corner_zone { corner_zone } else { 0 }
  new_gap = if gap <= zone {
    gap
  } else {
    zone + round_half_down((gap - zone) * (to - 2 * zone), from - 2 * zone)
  }

  if gap == across { new_gap } else { to - new_gap }
}

fn round_half_down(dividend: Int, divisor: Int) -> Int {
  (2 * dividend + divisor - 1) / (2 * divisor)
}

// Returns a copy's holes, in the order that they're tried.
fn holes_for(originals: [Tap], targets: [Group], layout: Layout) -> List<Spot> {
  claim result.size == originals.size * targets.size
  claim every target in targets {
    every tap in originals { result.has(target.spot_for(tap.spot, layout)) }
  }

  claim every spot in result {
    any target in targets {
      any tap in originals { spot == target.spot_for(tap.spot, layout) }
    }
  }

  var spots = List<Spot>()
  for target in targets {
    spots.append(originals.map(tap => target.spot_for(tap.spot, layout)))
  }

  spots
}

// What came of a copy. The holes that were left out are in the order that they were tried.
pub data Copied { tried: Int, left_out: List<Spot> }

// Copies the group's taps to each of the targets in turn.
pub fn Group.copy_to(self, targets: [Group], edit layout: Layout) -> Copied {
  spec before = old layout
  spec members = @taps_in(before)
  claim succeeds == (members.size * targets.size <= 2000)
  claim if fails { layout == before }

  // A copy only adds taps, and each of its holes is either placed or counted as left out.
  claim layout.differs_only_in_taps(before) and every tap in before.taps { layout.taps.has(tap) }
  claim if succeeds {
    result.tried == members.size * targets.size
      and layout.taps.size + result.left_out.size == before.taps.size + result.tried
  }

  // No hole is shifted to make it fit, and none that fits is left out.
  claim every tap in layout.taps {
    before.taps.has(tap) or any target in targets {
      any original in members { tap.spot == target.spot_for(original.spot, before) }
    }
  }

  claim if succeeds {
    every target in targets {
      every original in members {
        spot = target.spot_for(original.spot, before)
        if before.obstacle_at(spot) is none {
          any tap in layout.taps { tap.spot == spot }
        } else {
          result.left_out.has(spot)
        }
      }
    }
  }

  originals = @taps_in(layout)
  tried = originals.size * targets.size
  if tried > max_holes { fail Refusal.too_many_holes(tried, max_holes) }

  spots = holes_for(originals, targets, layout)
  Copied { tried, left_out: layout.place_all(spots) }
}
