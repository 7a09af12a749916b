// The model's shape: a hollow box with four walls. Every length is in whole millimeters.

// No tunnel takes a model of over 10 m, so a larger number is a typing mistake.
pub const max_length = 10_000

pub type Length = Int where 1 <= it <= max_length
pub type Offset = Int where 0 <= it <= max_length

// The faces are in the order that they unfold, from left to right as seen from outside.
pub table Face | title: Str | next: Face | previous: Face {
  south        | "South"    | :east      | :west
  east         | "East"     | :north     | :south
  north        | "North"    | :west      | :east
  west         | "West"     | :south     | :north
}

// A point on a face, measured from its bottom left corner as seen from outside.
pub data Spot { face: Face, across: Offset, up: Offset }

pub data Tower {
  width: Length,  // of the south and north faces
  depth: Length,  // of the east and west faces
  height: Length,
  wall: Length,       // its thickness
  clearance: Length,  // from a hole's center to a rib or another wall
}
  where 2 * (wall + clearance) <= min(min(width, depth), height),
    "the walls leave no room for a tap"

pub fn Tower.face_width(self, face: Face) -> Length {
  // Most of the other claims measure a face by this.
  claim result == if face is :south | :north { @width } else { @depth }

  match face {
    :south | :north => @width
    :east | :west => @depth
  }
}

// Returns whether a hole here would clear the two neighboring walls, the roof and the base.
pub fn Tower.has_room_at(self, spot: Spot) -> Bool {
  // A spot has room just when it's the clearance from the inside of all four.
  claim result
    == (spot.across - @wall >= @clearance
      and @face_width(spot.face) - @wall - spot.across >= @clearance
      and spot.up - @wall >= @clearance
      and @height - @wall - spot.up >= @clearance)

  // A hole that has room comes out inside the model, and not in the end of another wall.
  claim if result {
    @wall < spot.across < @face_width(spot.face) - @wall and @wall < spot.up < @height - @wall
  }

  margin = @wall + @clearance
  margin <= spot.across <= @face_width(spot.face) - margin and margin <= spot.up <= @height - margin
}

// No tower is all edge: the middle of each face has room for a hole.
pub proof fn every_face_has_room(tower: Tower, face: Face) {
  claim tower.has_room_at(Spot { face, across: tower.face_width(face) / 2, up: tower.height / 2 })
}

// From the south-west corner of the base, x runs east, y runs north and z runs up.
pub data Point { x: Int, y: Int, z: Int }

// Returns the point that a drill reaches from a spot, at some depth below the outer surface.
pub fn Tower.point_at(self, spot: Spot, drilled: Offset) -> Point {
  (x, y) = match spot.face {
    :south => (Int(spot.across), Int(drilled))
    :east => (@width - drilled, Int(spot.across))
    :north => (@width - spot.across, @depth - drilled)
    :west => (Int(drilled), @depth - spot.across)
  }

  Point { x, y, z: spot.up }
}

// The faces fold up into a box: each one's right edge is the next one's left edge.
pub proof fn faces_meet_at_corners(tower: Tower, face: Face, up: Offset) {
  claim tower.point_at(Spot { face, across: tower.face_width(face), up }, 0)
    == tower.point_at(Spot { face: face.next, across: 0, up }, 0)
  claim face.next.previous == face
}

// A drill comes out in the hollow of the model, at least the clearance from the other walls, the
// roof and the base. This is said in the model's coordinates, without the faces' own.
pub proof fn holes_clear_other_walls(tower: Tower, spot: Spot) {
  require tower.has_room_at(spot)

  spec end = tower.point_at(spot, tower.wall)
  spec least = tower.wall + tower.clearance
  claim least <= end.z <= tower.height - least
  claim if spot.face is :south | :north {
    least <= end.x <= tower.width - least and min(end.y, tower.depth - end.y) == tower.wall
  } else {
    least <= end.y <= tower.depth - least and min(end.x, tower.width - end.x) == tower.wall
  }
}
