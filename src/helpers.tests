// Shorthand for the tests' layouts.
import ./layout { Layout, Limits }
import ./tower { Face, Offset, Spot, Tower }

pub fn at(face: Face, across: Offset, up: Offset) -> Spot { Spot { face, across, up } }

// The taps get their channels in this order.
pub fn layout_of(spots: [Spot], tower: Tower = Tower {}, limits: Limits = Limits {}) -> Layout {
  var result = Layout.new(tower, limits)
  for spot in spots { _ = result.place(spot) }
  result
}
