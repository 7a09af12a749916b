import ./helpers { Sketch, Small, at, channels, layout_of }

test "taps are listed face by face, from the top down and from left to right" {
  spots = [at(:west, 10, 90), at(:south, 50, 10), at(:south, 20, 10), at(:south, 70, 30)]
  expect channels(layout_of(spots)) == [4, 3, 2, 1]
}

test "a removed tap's channel goes to the next one, and the others keep theirs" {
  var layout = layout_of([at(:south, 10, 10), at(:south, 20, 10), at(:south, 30, 10)])
  layout.remove(2)
  expect channels(layout) == [1, 3]
  expect layout.place(at(:east, 10, 10)) == 2
  expect layout.place(at(:east, 20, 10)) == 4
}

test "placing many taps at once is the same as placing each in turn" (
  sketch: Sketch,
  places: List<(Face, Small, Small)>,
) {
  spots = places.map(((face, across, up)) => at(face, across, up))
  var at_once = sketch.layout(), in_turn = sketch.layout(), refused = List<Spot>()
  for spot in spots + spots {
    _ = in_turn.place(spot) catch _ { refused.push(spot) }
  }

  expect at_once.place_all(spots + spots) == refused and at_once == in_turn
}

test "a hole has to clear the wall's thickness and the clearance, on all four sides" {
  var layout = layout_of([at(:east, 5, 5), at(:east, 65, 395), at(:north, 95, 5)])
  spot = each(at(:east, 4, 9), at(:east, 66, 9), at(:east, 9, 4), at(:east, 9, 396))
  expect layout.place(spot) fails :near_edge
}

test "a hole or a channel can't be used twice" {
  var layout = layout_of([at(:south, 10, 10)])
  expect layout.place(at(:south, 10, 10)) fails :spot_taken(1)
  expect layout.add(Tap { spot: at(:north, 10, 10), channel: 1 }) fails :channel_taken(1)
}

test "the tap near a spot is on the same face" {
  layout = layout_of([at(:south, 10, 10), at(:south, 20, 10), at(:east, 5, 10)])
  expect layout.tap_near(at(:south, 99, 10))?.channel == 2
  expect layout.tap_near(at(:north, 1, 10)) is none
}

const upright = Rib { course: :upright(:south), center: 50, thickness: 4 }
const floor = Rib { course: :floor, center: 100, thickness: 3 }

fn with_ribs() -> Layout {
  Layout.from_plan(Plan { ..Layout.new().plan(), ribs: [upright, floor] })
}

test "an upright blocks its own face, out to the clearance" {
  layout = with_ribs()
  blocked = List
    .filled_by(100, i => i)
    .filter(x => layout.obstacle_at(at(:south, x, 20)) == :on_rib(upright))
  expect blocked == [47, 48, 49, 50, 51, 52, 53]
  expect layout.obstacle_at(at(:north, 50, 20)) is none
}

test "a floor blocks every face, and half a millimeter of it counts" {
  (layout, face) = (with_ribs(), each(Face.all))
  expect layout.obstacle_at(at(face, 20, each(97, 103))) == :on_rib(floor)
  expect layout.obstacle_at(at(face, 20, each(96, 104))) is none
}

test "a rib can't be put behind a tap, or outside the tower" {
  var layout = layout_of([at(:south, 52, 10)])
  expect layout.add_rib(upright) fails :for_tap(1, :on_rib(_))
  expect layout.add_rib(Rib { ..upright, course: :upright(:east), center: 71 }) fails :rib_outside(
    _
  )
  expect layout.ribs.is_empty()
}

test "a tower can't be made too short for its ribs" {
  expect Layout.from_plan(Plan {
    ..with_ribs().plan(),
    tower: Tower { ..usual_tower, height: 99 },
  }) fails :rib_outside(_)
}

expect Scanners { ports: 16 }.scanner_and_port(1) == (1, 1)
expect Scanners { ports: 16 }.scanner_and_port(16) == (1, 16)
expect Scanners { ports: 16 }.scanner_and_port(17) == (2, 1)

test "a tap can take a free channel, or keep its own, but not take another's" {
  var layout = layout_of([at(:south, 10, 10), at(:south, 20, 10)])
  layout.change(1, Tap { spot: at(:south, 10, 10), channel: 9 })
  layout.change(2, Tap { spot: at(:south, 5, 10), channel: 2 })
  expect layout.change(2, Tap { spot: at(:south, 5, 10), channel: 9 }) fails :channel_taken(9)
  expect channels(layout) == [2, 9]
}
