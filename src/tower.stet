// The model's shape: a hollow box with four walls. Every length is in whole millimeters.

// No tunnel takes a model of over 10 m, so a larger number is a typing mistake.
pub const max_length = 10_000

pub type Length = Int where 1 <= it <= max_length
pub type Offset = Int where 0 <= it <= max_length

// The faces are in the order that they unfold, from left to right as seen from outside.
pub table Face | title: Str | next: Face | previous: Face {
  south        | "South"    | :east      | :west
  east         | "East"     | :north     | :south
  north        | "North"    | :west      | :east
  west         | "West"     | :south     | :north
}

// A point on a face, measured from its bottom left corner as seen from outside.
pub data Spot { face: Face, across: Offset, up: Offset }

pub data Tower {
  width: Length = 100,  // of the south and north faces
  depth: Length = 70,   // of the east and west faces
  height: Length = 400,
  wall: Length = 3,       // its thickness
  clearance: Length = 2,  // from a hole's center to a rib or another wall
}
  where 2 * (wall + clearance) <= min(min(width, depth), height),
    "the walls leave no room for a tap"

pub fn Tower.face_width(self, face: Face) -> Length {
  match face {
    :south | :north => @width
    :east | :west => @depth
  }
}

// Returns whether a hole here would clear the two neighboring walls, the roof and the base.
pub fn Tower.has_room_at(self, spot: Spot) -> Bool {
  // A hole that has room comes out inside the model, and not in the end of another wall.
  claim if result {
    @wall < spot.across < @face_width(spot.face) - @wall and @wall < spot.up < @height - @wall
  }

  margin = @wall + @clearance
  margin <= spot.across <= @face_width(spot.face) - margin and margin <= spot.up <= @height - margin
}

// From the south-west corner of the base, x runs east, y runs north and z runs up.
pub data Point { x: Int, y: Int, z: Int }

// Returns the point that a drill reaches from a spot, at some depth below the outer surface.
pub fn Tower.point_at(self, spot: Spot, drilled: Offset) -> Point {
  (x, y) = match spot.face {
    :south => (Int(spot.across), Int(drilled))
    :east => (@width - drilled, Int(spot.across))
    :north => (@width - spot.across, @depth - drilled)
    :west => (Int(drilled), @depth - spot.across)
  }

  Point { x, y, z: spot.up }
}
