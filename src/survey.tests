import ./helpers { at, layout_of }
import ./layout { Limits, usual_limits, usual_tower }
import ./tower { Tower }

test "a patch stops at the corner, though a tap beyond it is nearer" {
  survey = Survey(layout_of([at(:south, 5, 200), at(:east, 5, 200)]))
  expect survey.patches().map(patch => patch.area) == [40_000, 28_000]
  expect survey.patches_on(:north).is_empty()
}

test "a tied cell goes to the higher tap, or to the left one, whichever was placed first" {
  (winner, loser) =
    each((at(:east, 12, 20), at(:east, 27, 20)), (at(:east, 20, 27), at(:east, 20, 12)))
  spots = each([winner, loser], [loser, winner])
  patches = Survey(layout_of(spots, Tower { ..usual_tower, depth: 39, height: 39 })).patches()
  expect patches.map(patch => (patch.tap.spot, patch.area)) == [(winner, 20 * 39), (loser, 19 * 39)]
}

// These patches are 20, 30, 30 and 20 mm wide, and 10 mm high.
fn four_in_a_row(limits: Limits) -> List<Patch> {
  spots = [at(:south, 5, 5), at(:south, 35, 5), at(:south, 65, 5), at(:south, 95, 5)]
  Survey(layout_of(spots, Tower { ..usual_tower, height: 10 }, limits)).patches()
}

fn too_large(limits: Limits) -> List<Bool> {
  four_in_a_row(limits).map(patch => patch.is_too_large())
}

test "a patch may reach its limit, but not pass it" {
  expect too_large(Limits { ..usual_limits, max_area: 300, max_corner_area: 200 })
    == [false, false, false, false]
  expect too_large(Limits { ..usual_limits, max_area: 299, max_corner_area: 200 })
    == [false, true, true, false]
  expect too_large(Limits { ..usual_limits, max_area: 300, max_corner_area: 199 })
    == [true, false, false, true]
}

test "one cell in the corner zone makes a patch a corner patch" {
  (corner_zone, expected) = each(
    (0, [false, false, false, false]),
    (20, [true, false, false, true]),
    (21, [true, true, true, true]),
    (500, [true, true, true, true]),
  )
  expect four_in_a_row(Limits { ..usual_limits, corner_zone }).map(patch => patch.is_near_corner)
    == expected
}
