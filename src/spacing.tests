import ./helpers { at, layout_of }
import ./layout { usual_tower }
import ./tower { Face }

// Returns the channel that crowds each tap, in the order of the spots.
fn crowded_by(spots: [Spot], tower: Tower = usual_tower) -> List<Int?> {
  layout = layout_of(spots, tower)
  layout.taps
    .sorted_by(tap => tap.channel)
    .map(tap => crowding(layout, tap).map(other => Int(other.channel)))
}

test "taps may be exactly the minimum spacing apart" {
  expect crowded_by([at(:south, 20, 50), at(:south, 28, 50)]) == [none, none]
  expect crowded_by([at(:south, 20, 50), at(:south, 27, 53)]) == [2, 1]
}

test "taps crowd each other around every corner, by the distance inside the walls" {
  face = each(Face.all)
  end = usual_tower.face_width(face)

  // These are 11.3 mm apart outside, and 7.07 mm inside.
  expect crowded_by([at(face, end - 8, 50), at(face.next, 8, 50)]) == [2, 1]
  expect crowded_by([at(face, end - 9, 50), at(face.next, 9, 50)]) == [none, none]
  expect crowded_by([at(face, 8, 50), at(face.next, 8, 50)]) == [none, none]
}

test "taps crowd each other through a thin tower, where the faces are mirrored" {
  slab = Tower { ..usual_tower, depth: 12 }
  expect crowded_by([at(:south, 20, 50), at(:north, 80, 50)], slab) == [2, 1]
  expect crowded_by([at(:south, 20, 50), at(:north, 20, 50)], slab) == [none, none]
}

test "the nearest of several is named" {
  expect crowded_by([at(:east, 20, 50), at(:east, 26, 50), at(:east, 29, 50)]) == [2, 3, 2]
}

expect gap_text(usual_tower, at(:south, 92, 50), at(:east, 8, 50)) == "7.0"
