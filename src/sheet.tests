import ./layout { usual_tower }

const usual = Sheet { tower: usual_tower, scale: 5 }

test "the faces lie side by side, and share their folds" {
  expect Face.all.map(face => usual.left_edge(face)) == [0, 20, 34, 54]
  expect usual.columns() == 69 and usual.rows() == 41
  expect usual.place_of(Spot { face: :east, across: 12, up: 36 }) == (22, 4)
}

test "a step past a face's last column goes around the corner" {
  expect usual.beside(Spot { face: :south, across: 95, up: 7 }, 1)
    == Spot { face: :east, across: 5, up: 7 }
  expect usual.beside(Spot { face: :south, across: 5, up: 7 }, -1)
    == Spot { face: :west, across: 65, up: 7 }
}

test "every line shows a point inside the face, which is drawn on that line" (
  length: tower.Length,
  zoom: u8,
  choice: u16,
) {
  if length < 2 { return }  // No tower is this small.
  axis = Axis { length, step: scales[zoom % scales.size] }
  line = 1 + choice % (axis.end() - 1)
  expect 0 < axis.offset_of(line) < length
  expect axis.line_of(axis.offset_of(line)) == line
}

expect scales[zoom_to_fit(usual_tower, 69)] == 5
expect scales[zoom_to_fit(usual_tower, 68)] == 10
