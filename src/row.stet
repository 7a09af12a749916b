// Taps that are spread evenly along a straight line on one face.
import ./tower { Offset, Spot }

pub type Count = Int where it >= 2

pub data Row { first: Spot, last: Spot, count: Count } where first.face == last.face

// Holes are on whole millimeters, so only this many fit.
pub fn Row.most_holes(self) -> Int {
  1 + max((@last.across - @first.across).abs(), (@last.up - @first.up).abs())
}

// Returns the row's spots, with one at each end. A very short row has fewer than its count.
pub fn Row.spots(self) -> List<Spot> {
  gaps = min(@count, @most_holes()) - 1
  if gaps == 0 { return [@first] }

  List.filled_by(gaps + 1, i => Spot {
    face: @first.face,
    across: between(@first.across, @last.across, i, gaps),
    up: between(@first.up, @last.up, i, gaps),
  })
}

// Rounds from the nearer end, so that a row that's centered on its face is symmetric.
pub fn between(from: Offset, to: Offset, step: Int, steps: Int) -> Offset {
  require 0 <= step <= steps, steps > 0

  // It's within half a millimeter of an even spacing.
  claim 2 * ((result - from) * steps - (to - from) * step).abs() <= steps

  (near, far, part) = if 2 * step <= steps { (from, to, step) } else { (to, from, steps - step) }
  near + (far - near).sign() * ((2 * (far - near).abs() * part + steps) / (2 * steps))
}
