import ./helpers { at, channels, layout_of }

// Works out the exact place as a fraction, and then tries every millimeter for the nearest.
fn plain_refit(across: Int, from: Int, to: Int, zone: Int) -> Int? {
  (top, bottom) = if from <= 2 * zone or to <= 2 * zone {
    (across * to, from)
  } else if across <= zone {
    (across, 1)
  } else if from - across <= zone {
    (to - (from - across), 1)
  } else {
    (zone * (from - 2 * zone) + (across - zone) * (to - 2 * zone), from - 2 * zone)
  }

  List.filled_by(to + 1, i => i).min_by(x => ((x * bottom - top).abs(), min(x, to - x), x))
}

test "every distance across every small face is copied as the rules say" {
  for from in 1..=24 {
    for to in 1..=24 {
      for zone in 0..=13 {
        for across in 0..=from {
          expect Int(refit(across, from, to, zone)) == plain_refit(across, from, to, zone)
        }
      }
    }
  }
}

test "so is one across a face of any size" (
  across: Offset,
  from: Length,
  to: Length,
  zone: Offset,
) {
  on_face = across % (from + 1)
  expect Int(refit(on_face, from, to, zone)) == plain_refit(on_face, from, to, zone)
}

// The level at 10 has channels 2, 1 and 5 in the schedule's order, around two taps at 30.
fn two_levels() -> Layout {
  layout_of([
    at(:south, 20, 10),
    at(:south, 10, 10),
    at(:east, 10, 30),
    at(:south, 10, 30),
    at(:east, 10, 10),
  ])
}

const low_level = Group.line(:level(10))

test "a group's run of channels can include one that a later tap of its own has" {
  var layout = two_levels()
  expect channels(layout) == [4, 2, 1, 3, 5]
  expect low_level.connect(6, edit layout) == 3 and channels(layout) == [4, 6, 7, 3, 8]
  expect low_level.connect(7, edit layout) == 3 and channels(layout) == [4, 7, 8, 3, 9]
}

test "a run is refused whole by the lowest of its channels that another tap has" {
  (first, taken) = each((1, 3), (2, 3), (3, 3), (4, 4))
  var layout = two_levels()
  expect low_level.connect(first, edit layout) fails :channel_taken(named) and named == taken
  expect layout == two_levels()
}

test "a run can end at the highest channel, but not past it" {
  highest = Int.max_value()
  var layout = two_levels()
  expect low_level.connect(highest - each(0, 1), edit layout) fails :past_last_channel
  expect layout == two_levels()
  expect low_level.connect(highest - 2, edit layout) == 3
  expect channels(layout) == [4, highest - 2, highest - 1, 3, highest]
}
