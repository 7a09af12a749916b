import ./helpers { at, layout_of }

fn channels(layout: Layout) -> List<Int> { layout.taps.map(tap => Int(tap.channel)) }

test "taps are listed face by face, from the top down and from left to right" {
  spots = [at(:west, 10, 90), at(:south, 50, 10), at(:south, 20, 10), at(:south, 70, 30)]
  expect channels(layout_of(spots)) == [4, 3, 2, 1]
}

test "a removed tap's channel goes to the next one, and the others keep theirs" {
  var layout = layout_of([at(:south, 10, 10), at(:south, 20, 10), at(:south, 30, 10)])
  layout.remove(2)
  expect channels(layout) == [1, 3]
  expect layout.place(at(:east, 10, 10)) == 2
  expect layout.place(at(:east, 20, 10)) == 4
}

test "a hole has to clear the wall's thickness and the clearance, on all four sides" {
  var layout = layout_of([at(:east, 5, 5), at(:east, 65, 395), at(:north, 95, 5)])
  spot = each(at(:east, 4, 9), at(:east, 66, 9), at(:east, 9, 4), at(:east, 9, 396))
  expect layout.place(spot) fails :near_edge
}

test "a hole or a channel can't be used twice" {
  var layout = layout_of([at(:south, 10, 10)])
  expect layout.place(at(:south, 10, 10)) fails :spot_taken(1)
  expect layout.add(Tap { spot: at(:north, 10, 10), channel: 1 }) fails :channel_taken(1)
}

test "the tap near a spot is on the same face" {
  layout = layout_of([at(:south, 10, 10), at(:south, 20, 10), at(:east, 5, 10)])
  expect layout.tap_near(at(:south, 99, 10))?.channel == 2
  expect layout.tap_near(at(:north, 1, 10)) is none
}
