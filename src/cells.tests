import ./helpers { at }

fn taps_at(points: [(Offset, Offset)]) -> List<Tap> {
  points.map(((across, up)) => Tap { spot: at(:south, across, up), channel: 1 })
}

expect count(taps_at([(10, 10)]), 0, 100, 400) == [40_000]
expect count(taps_at([(10, 5), (30, 5), (80, 5)]), 0, 100, 10) == [200, 350, 450]
expect count(taps_at([(10, 5), (30, 5), (80, 5)]), 15, 25, 10) == [50, 50, 0]

test "a cell that's as near to two taps goes to the earlier one" {
  expect count(taps_at([(2, 1), (7, 1)]), 0, 9, 2) == [10, 8]
  expect count(taps_at([(7, 1), (2, 1)]), 0, 9, 2) == [10, 8]
}

// A distance across or up a 12 mm square. On a face this small, ties are common.
type OnSquare = Int where 0 <= it <= 12

test "counting by runs agrees with measuring from every cell" (points: List<(OnSquare, OnSquare)>) {
  if points.is_empty() { return }
  var expected = List.filled(points.size, 0)
  for row in 0..12 {
    for column in 0..12 {
      nearest = points.find_min_by(((across, up)) => {
        (F64(column) + 0.5 - F64(across)).powi(2) + (F64(row) + 0.5 - F64(up)).powi(2)
      })

      expected[nearest else panic("there are points")] += 1
    }
  }

  expect count(taps_at(points.map(((across, up)) => (Offset(across), Offset(up)))), 0, 12, 12)
    == expected
}
