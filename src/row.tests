import ./helpers { along, at, layout_of }
import ./rib { Rib }

fn level(from: Offset, to: Offset, count: Count) -> Row {
  Row { first: at(:south, from, 50), last: at(:south, to, 50), count }
}

fn offsets(row: Row) -> List<Int> { row.spots().map(spot => Int(spot.across)) }

expect offsets(level(10, 90, 5)) == [10, 30, 50, 70, 90]
expect offsets(level(90, 10, 4)) == [90, 63, 37, 10]
expect offsets(level(5, 95, 5)) == [5, 28, 50, 72, 95]
expect offsets(level(10, 12, 9)) == [10, 11, 12]
expect offsets(level(10, 10, 3)) == [10]

test "a row runs from end to end, with no spot twice and none over half a millimeter off" (
  first: Spot,
  across: Offset,
  up: Offset,
  more: u8,
) {
  last = Spot { ..first, across, up }
  spots = Row { first, last, count: 2 + Int(more) }.spots()
  expect spots.first() == first and spots.last() == last and Set.of(spots).size == spots.size

  gaps = spots.size - 1
  for i, spot in spots {
    expect 2 * ((spot.across - first.across) * gaps - (across - first.across) * i).abs() <= gaps
    expect 2 * ((spot.up - first.up) * gaps - (up - first.up) * i).abs() <= gaps
  }
}

test "a row leaves out the spots at an edge, on a rib or on a tap" {
  var layout = layout_of([at(:south, 26, 50)])
  layout.add_rib(Rib { course: :upright(:south), center: 50, thickness: 4 })
  expect layout.place_all(level(2, 98, 5).spots()) == along(:south, [2, 26, 50, 98], 50)
  expect layout.taps.map(tap => Int(tap.spot.across)) == [26, 74]
}
