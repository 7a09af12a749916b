// Shorthand for the tests' layouts.
import ./layout { Layout, Limits, Scanners, Tap, usual_limits, usual_tower }
import ./rib { Rib }
import ./tower { Face, Offset, Spot, Tower }

pub fn at(face: Face, across: Offset, up: Offset) -> Spot { Spot { face, across, up } }

pub fn along(face: Face, distances: [Offset], up: Offset) -> List<Spot> {
  distances.map(across => at(face, across, up))
}

pub const cube = Tower { width: 16, depth: 16, height: 16, wall: 1, clearance: 1 }

// The taps get their channels in this order.
pub fn layout_of(
  spots: [Spot],
  tower: Tower = usual_tower,
  limits: Limits = usual_limits,
) -> Layout {
  var result = Layout.new(tower, limits)
  for spot in spots { _ = result.place(spot) }
  result
}

// Returns the taps' channels, in the schedule's order.
pub fn channels(layout: Layout) -> List<Int> { layout.taps.map(tap => Int(tap.channel)) }

pub type Quarter = Int where 0 <= it <= 3
pub type Small = Int where 0 <= it <= 15
type Thickness = Int where 1 <= it <= 2

// Numbers to generate a layout from. It's so small that ties, crowding and full scanners are
// common.
pub data Sketch {
  sides: (Small, Small, Small),
  wall: Thickness,
  clearance: Thickness,
  areas: (u8, u8),
  corner_zone: Small,
  min_spacing: Small,
  ports: Small,
  ribs: (Small?, (Face, Small)?),
  taps: List<(Face, Small, Small, Small)>,
}

// Leaves out the taps that are refused.
pub fn Sketch.layout(self) -> Layout {
  margin = @wall + @clearance
  (width, depth, height) = @sides
  tower = Tower {
    width: 2 * margin + width,
    depth: 2 * margin + depth,
    height: 2 * margin + height,
    wall: @wall,
    clearance: @clearance,
  }

  limits = Limits {
    max_area: 1 + Int(max(@areas.0, @areas.1)),
    max_corner_area: 1 + Int(min(@areas.0, @areas.1)),
    corner_zone: @corner_zone,
    min_spacing: @min_spacing,
  }

  var result = Layout.new(tower, limits, Scanners { ports: 1 + @ports })
  for i, (face, across, up, lane) in @taps.first_items(20) {
    room = tower.face_width(face) - 2 * margin
    spot = at(face, margin + across % (room + 1), margin + up % (height + 1))
    result.add(Tap { spot, channel: 1 + i + 20 * lane }) catch _ {}
  }

  if @ribs.0 is some(center) {
    result.add_rib(Rib { course: :floor, center, thickness: 1 }) catch _ {}
  }

  if @ribs.1 is some((face, center)) {
    result.add_rib(Rib { course: :upright(face), center, thickness: 2 }) catch _ {}
  }

  result
}
