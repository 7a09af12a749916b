// How far apart taps are inside the model, where their tubes have to fit. That's measured in a
// straight line between the holes' inner ends, so it doesn't matter which faces they're on.
import ./layout { Layout, Tap }
import ./tower { Spot, Tower }

// In square millimeters, so that it's exact.
pub fn squared_gap(tower: Tower, a: Spot, b: Spot) -> Int {
  spec along = a.across - b.across
  spec rise = a.up - b.up
  spec width = tower.face_width(a.face)

  // These say the same as the code without its coordinates: along one face, around a corner, and
  // through the model.
  claim if b.face == a.face { result == square(along) + square(rise) }
  claim if b.face == a.face.next {
    result == square(width - a.across - tower.wall) + square(b.across - tower.wall) + square(rise)
  }

  claim if b.face == a.face.previous {
    result
      == square(tower.face_width(b.face) - b.across - tower.wall)
        + square(a.across - tower.wall)
        + square(rise)
  }

  claim if b.face == a.face.next.next {
    result
      == square(width - a.across - b.across)
        + square(tower.face_width(a.face.next) - 2 * tower.wall)
        + square(rise)
  }

  (p, q) = (tower.point_at(a, tower.wall), tower.point_at(b, tower.wall))
  (x, y, z) = (p.x - q.x, p.y - q.y, p.z - q.z)
  x * x + y * y + z * z
}

spec fn square(n: Int) -> Int { n * n }

fn is_too_close(layout: Layout, a: Spot, b: Spot) -> Bool {
  squared_gap(layout.tower, a, b) < layout.limits.min_spacing * layout.limits.min_spacing
}

// Whether `named` is the nearest other tap and is too close, or is none and no other is too close.
pub spec fn is_nearest_too_close(layout: Layout, tap: Tap, named: Tap?) -> Bool {
  least = square(layout.limits.min_spacing)
  nearest = named else return every other in layout.taps {
    other == tap or squared_gap(layout.tower, tap.spot, other.spot) >= least
  }

  gap = squared_gap(layout.tower, tap.spot, nearest.spot)
  layout.taps.has(nearest) and nearest != tap and gap < least and every other in layout.taps {
    other == tap or squared_gap(layout.tower, tap.spot, other.spot) >= gap
  }
}

// Returns the nearest of the other taps that are too close to this one, if there are any.
pub fn crowding(layout: Layout, tap: Tap) -> Tap? {
  claim is_nearest_too_close(layout, tap, result)

  layout.taps
    .filter(other => other != tap and is_too_close(layout, tap.spot, other.spot))
    .min_by(other => squared_gap(layout.tower, tap.spot, other.spot))
}

// The gap in tenths of a millimeter. It's rounded down, so one that's too small never looks enough.
pub fn gap_text(tower: Tower, a: Spot, b: Spot) -> Text {
  tenths = (100 * squared_gap(tower, a, b)).isqrt()
  "{tenths / 10}.{tenths % 10}"
}
