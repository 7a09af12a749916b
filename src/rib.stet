// The stiffeners behind the walls, which can't be drilled into.
import ./tower { Face, Length, Offset, Spot, Tower }

// An upright runs up one face, from the base to the roof. A floor runs around all four.
pub type Course = upright(Face) | floor

// The center is measured across the face for an upright, and up from the base for a floor.
pub data Rib { course: Course, center: Offset, thickness: Length }

// Returns the most that a rib's center can be on this tower.
pub fn Course.span(self, tower: Tower) -> Length {
  // The claims that a rib is inside the tower measure by this.
  claim if self is :floor { result == tower.height }
  claim if self is :upright(:south | :north) { result == tower.width }
  claim if self is :upright(:east | :west) { result == tower.depth }

  match self {
    :upright(face) => tower.face_width(face)
    :floor => tower.height
  }
}

// Returns where a spot is in the direction that the center is measured, or none if the rib isn't
// behind that face.
pub fn Course.offset_of(self, spot: Spot) -> Offset? {
  match self {
    :upright(face) => if face == spot.face { spot.across } else { none }
    :floor => spot.up
  }
}

// Whether a spot is inside the rib, or exactly on its side.
pub spec fn Rib.covers(self, spot: Spot) -> Bool {
  (near_side, far_side) = (2 * @center - @thickness, 2 * @center + @thickness)
  match @course {
    :upright(face) => face == spot.face and near_side <= 2 * spot.across <= far_side
    :floor => near_side <= 2 * spot.up <= far_side
  }
}

// Returns whether a hole here would be in the rib, or less than `clearance` from its side.
pub fn Rib.blocks(self, spot: Spot, clearance: Length) -> Bool {
  // A hole that isn't blocked is clear of one side or the other. These are in half millimeters.
  spec near_side = 2 * @center - @thickness
  spec far_side = 2 * @center + @thickness
  claim if @course is :floor {
    result != (2 * (spot.up + clearance) <= near_side or 2 * (spot.up - clearance) >= far_side)
  }

  claim if @course is :upright(face) {
    result
      != (face != spot.face
        or 2 * (spot.across + clearance) <= near_side
        or 2 * (spot.across - clearance) >= far_side)
  }

  offset = @course.offset_of(spot) else return false
  2 * (offset - @center).abs() < @thickness + 2 * clearance
}

// Returns how far a spot is from the rib's side, which is 0 inside it, and from its center. Both
// are in half millimeters.
pub fn Rib.distances_to(self, spot: Spot) -> (Int, Int) {
  offset = @course.offset_of(spot) else panic("the rib is behind the spot's face")
  to_center = 2 * (offset - @center).abs()
  (max(to_center - @thickness, 0), to_center)
}

pub fn Rib.name(self) -> Text {
  match @course {
    :upright(face) => "the rib at {@center} across the {face.name} face"
    :floor => "the floor rib at {@center} up"
  }
}
