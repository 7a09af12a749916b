// What a layout comes to: the patch of wall that each tap stands for, and what's wrong with it.
part proofs/survey

import ./cells
import ./layout { Layout, Tap, have_same_spots, in_reading_order }
import ./spacing
import ./tower { Face, Offset }

// Areas are in square millimeters.
pub data Patch { tap: Tap, area: Int, is_near_corner: Bool, max_area: Int, crowded_by: Tap? }

pub fn Patch.is_too_large(self) -> Bool { @area > @max_area }

pub fn Patch.is_crowded(self) -> Bool { @crowded_by is not none }

pub fn Patch.is_flagged(self) -> Bool { @is_too_large() or @is_crowded() }

pub spec fn on_face(taps: [Tap], face: Face) -> [Tap] { taps.filter(tap => tap.spot.face == face) }

// How many cells in the columns from..to of its face are nearest to a tap, among that face's taps.
pub spec fn cells_of(layout: Layout, tap: Tap, from: Int, to: Int) -> Int {
  neighbors = on_face(layout.taps, tap.spot.face)
  index = neighbors.find(tap) else return 0
  cells.owned(neighbors, index, from, to, layout.tower.height)
}

// A patch's area depends on where the taps are, and not on their channels.
pub proof fn areas_ignore_channels(a: Layout, b: Layout, at: Size, from: Int, to: Int) {
  require a.tower == b.tower, have_same_spots(a.taps, b.taps), at < a.taps.size
  claim cells_of(a, a.taps[at], from, to) == cells_of(b, b.taps[at], from, to)

  spec face = a.taps[at].spot.face
  spec these = on_face(a.taps, face)
  spec those = on_face(b.taps, face)
  faces_have_same_spots(a.taps, b.taps, face)
  prove these.find(a.taps[at]) == those.find(b.taps[at])
  prove every index: Int {
    every column: Int {
      every row: Int {
        cells.owns(these, index, column, row) == cells.owns(those, index, column, row)
      }
    }
  }
}

// Whether all that a patch says about its tap is true of this layout. It's near a corner if it has
// a cell in the strip along either edge of its face.
pub spec fn Patch.is_true_of(self, layout: Layout) -> Bool {
  width = layout.tower.face_width(@tap.spot.face)
  strip = min(layout.limits.corner_zone, width)
  @area == cells_of(layout, @tap, 0, width)
    and @is_near_corner
      == (cells_of(layout, @tap, 0, strip) > 0 or cells_of(layout, @tap, width - strip, width) > 0)
    and @max_area
      == if @is_near_corner { layout.limits.max_corner_area } else { layout.limits.max_area }
    and spacing.is_nearest_too_close(layout, @tap, @crowded_by)
}

// Whether there's a true patch for each of these taps, in their order.
pub spec fn describe(patches: [Patch], taps: [Tap], layout: Layout) -> Bool {
  patches.size == taps.size
    and every i, patch in patches { patch.tap == taps[i] and patch.is_true_of(layout) }
}

// The area that a face's patches have to add up to.
pub spec fn area_to_cover(layout: Layout, face: Face) -> Int {
  if on_face(layout.taps, face).is_empty() {
    0
  } else {
    layout.tower.face_width(face) * layout.tower.height
  }
}

pub spec fn area_on(patches: [Patch], face: Face) -> Int {
  patches.sum(patch => if patch.tap.spot.face == face { patch.area } else { 0 })
}

// Returns a patch for each of a face's taps. Only that face's taps share its cells, so no patch
// wraps around a corner.
fn patches_of(layout: Layout, face: Face) -> List<Patch> {
  spec taps_here = on_face(layout.taps, face)
  claim describe(result, taps_here, layout)

  // The patches on a tapped face add up exactly to its area.
  claim if not taps_here.is_empty() {
    result.sum(patch => patch.area) == layout.tower.face_width(face) * layout.tower.height
  }

  // `describe` gives a patch's fields, and these two say what its flags make of them. No patch
  // gets by that's over the usual limit, or that's near a corner and over that limit.
  claim every patch in result {
    patch.is_too_large()
      == (patch.area > layout.limits.max_area
        or (patch.is_near_corner and patch.area > layout.limits.max_corner_area))
  }

  // A tap is flagged just when another, on any face, is nearer than the minimum spacing.
  claim every patch in result {
    patch.is_crowded() == any other in layout.taps {
      other != patch.tap
        and spacing.squared_gap(layout.tower, patch.tap.spot, other.spot)
          < layout.limits.min_spacing * layout.limits.min_spacing
    }
  }

  taps = layout.taps_on(face)
  if taps.is_empty() { return [] }

  (width, height) = (layout.tower.face_width(face), layout.tower.height)
  zone: Offset = min(layout.limits.corner_zone, width)
  areas = cells.count(taps, 0, width, height)
  on_left = cells.count(taps, 0, zone, height)
  on_right = cells.count(taps, width - zone, width, height)
  var patches = List<Patch>()
  prove every i, tap in taps { taps.find(tap) == i }
  for i, tap in taps {
    invariant every patch in patches { patch.is_true_of(layout) }

    is_near_corner = on_left[i] > 0 or on_right[i] > 0
    max_area = if is_near_corner { layout.limits.max_corner_area } else { layout.limits.max_area }
    crowded_by = spacing.crowding(layout, tap)
    patches.push(Patch { tap, area: areas[i], is_near_corner, max_area, crowded_by })
  }

  patches
}

// A layout with its patches, which are worked out once for each edit and not for each frame.
pub type Survey { pub readonly layout: Layout, faces: List<List<Patch>> }
  claim @faces.size == 4
  claim every face in Face.all { @faces[Int(face)] == patches_of(@layout, face) }
  claim every face in Face.all {
    describe(@faces[Int(face)], on_face(@layout.taps, face), @layout)
      and @faces[Int(face)].sum(patch => patch.area) == area_to_cover(@layout, face)
  }

pub fn Survey.new(take layout: Layout) -> Survey {
  claim result.layout == layout

  faces = Face.all.map(face => patches_of(layout, face))
  Survey { layout, faces }
}

pub fn Survey.patches_on(self, face: Face) -> [Patch] {
  claim result == patches_of(@layout, face)

  @faces[Int(face)]
}

// Returns every patch, in the order of the layout's taps.
pub fn Survey.patches(self) -> List<Patch> {
  claim describe(result, @layout.taps, @layout)
  claim every face: Face { area_on(result, face) == area_to_cover(@layout, face) }

  proof faces_join(@layout, @faces[0], @faces[1], @faces[2], @faces[3])
  patches = Face.all.flat_map(face => copy @patches_on(face))
  prove patches == @faces[0] + @faces[1] + @faces[2] + @faces[3]
  patches
}

pub fn Survey.patch_of(self, tap: Tap) -> Patch {
  claim result.tap == tap and result.is_true_of(@layout)

  @patches_on(tap.spot.face).first_where(patch => patch.tap == tap)
    else panic("every tap has a patch")
}
