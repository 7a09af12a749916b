// Works out the exact place as a fraction, and then tries every millimeter for the nearest.
fn plain_refit(across: Int, from: Int, to: Int, zone: Int) -> Int? {
  (top, bottom) = if from <= 2 * zone or to <= 2 * zone {
    (across * to, from)
  } else if across <= zone {
    (across, 1)
  } else if from - across <= zone {
    (to - (from - across), 1)
  } else {
    (zone * (from - 2 * zone) + (across - zone) * (to - 2 * zone), from - 2 * zone)
  }

  List.filled_by(to + 1, i => i).min_by(x => ((x * bottom - top).abs(), min(x, to - x), x))
}

test "every distance across every small face is copied as the rules say" {
  for from in 1..=24 {
    for to in 1..=24 {
      for zone in 0..=13 {
        for across in 0..=from {
          expect Int(refit(across, from, to, zone)) == plain_refit(across, from, to, zone)
        }
      }
    }
  }
}

test "so is one across a face of any size" (
  across: Offset,
  from: Length,
  to: Length,
  zone: Offset,
) {
  on_face = across % (from + 1)
  expect Int(refit(on_face, from, to, zone)) == plain_refit(on_face, from, to, zone)
}
