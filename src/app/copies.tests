import ../desk { Desk, after, ring, ring_at }
import ../helpers { at, layout_of }
import ../layout { usual_tower }
import ../tower { Tower }

test "C and a copy a face to the three others" {
  desk = ring()
  expect desk.screen.contains("Copied 15 taps.") and desk.state.mode is :browsing
  expect desk.spots(1, 20) == ring_at(20) and desk.layout().taps.size == 20
}

test "a copy to a narrower face keeps its corner taps at their corners" {
  (setup, message, distances) = each(
    ("", "Copied 5 of 6 taps. First left out: east, 10 across, 100 up.", [10, 11, 30, 49, 55][..]),
    (
      "s\t\t\t\t\t\t\t30\r",
      "Copied 5 of 6 taps. First left out: east, 57 across, 100 up.",
      [6, 7, 8, 30, 52][..],
    ),
    ("s\t61\r", "Copied 6 taps.", [10, 11, 12, 30, 49, 56][..]),
  )
  var desk = after("s\t60\r")
  for across in [10, 11, 13, 50, 87, 95] { desk.press("g{across}\t100\rt") }
  desk.press("{setup}wwwCe")
  expect desk.screen.contains(message)
  expect desk.spots(7, 99) == distances.map(across => at(:east, across, 100))
}

test "the question lists the other faces, and w then means west" {
  var desk = after("\ttwwwC")
  expect desk.screen.contains("East face: 1 tap") and desk.screen.contains("◆")
  expect desk.screen.contains("s south  n north  w west  a all three")
  desk.press("w")
  expect desk.spots(2, 99) == [at(:west, 5, 10)] and desk.screen.contains("Copied 1 tap.")
}

test "a face's copy of over 2,000 holes is refused, and one face can be chosen instead" {
  spots = List.filled_by(667, i => at(:south, 5 + i % 23, 5 + i / 23))
  tower = Tower { ..usual_tower, width: 40, depth: 40, height: 40 }
  var desk = Desk.showing(App.new(layout_of(spots, tower)))
  desk.press("wwwCa")
  expect desk.screen.contains("it would try 2,001 holes, and the most is 2,000.")
  expect desk.layout().taps.size == 667 and desk.state.past.is_empty()
  desk.press("n")
  expect desk.screen.contains("Copied 667 taps.")
}

test "C copies a level up the tower, and one u undoes all of it" {
  var desk = ring()
  desk.press("wC438\t11\r")
  expect desk.screen.contains("Copied 220 taps.") and desk.state.mode is :browsing
  expect desk.screen.lines()[0].contains("240 taps · 96 too large · 0 too close")
  expect desk.spots(1, 240)
    == List.filled_by(12, i => ring_at(20 + 38 * i)).flat_map(level => level)

  copied = desk.layout()
  for left in [20, 5] {
    desk.press("u")
    expect desk.layout().taps.size == left
  }

  desk.press("UU")
  expect desk.layout() == copied
}

test "the README's twelve levels take three steps" {
  desk = after("r\rwwwCawC384\t11\r")
  expect desk.screen.contains("Copied 220 taps.")
  expect desk.layout().taps.count(tap => tap.spot.up % 34 == 10) == 240
}

test "a copy counts the holes that it leaves out, and one that adds none leaves nothing to undo" {
  var desk = ring()
  desk.press("wC280\t2\r")
  expect desk.screen.contains("Copied 20 of 40 taps. First left out: south, 9 across, 150 up.")
  expect desk.spots(21, 99) == ring_at(280)
  desk.press("wC280\r")
  expect desk.screen.contains("Copied 0 of 20 taps. First left out: south, 9 across, 280 up.")
  desk.press("u")
  expect desk.layout() == ring().layout()
}

test "a copy that's refused leaves the form open, and changes nothing" {
  (keys, problem) = each(
    ("wC20", "The last copy can't go where the level already is."),
    ("wC457", "Above the base must be from 1 to 456."),
    ("wC100\t0", "Copies must be from 1 to 80."),
    ("wC23\t4", "Copies must be from 1 to 3."),
    ("wC438\t101", "Can't do that: it would try 2,020 holes, and the most is 2,000."),
    ("wC12.5", "Above the base must be a whole number, in digits only."),
    ("wwC0", "From the left edge must be from 1 to 113."),
    ("\twwC76", "From the left edge must be from 1 to 75."),
    ("wwC6\t4", "Copies must be from 1 to 3."),
  )
  var desk = ring()
  before = copy desk.state
  desk.press("{keys}\r")
  expect desk.problem() == problem
  expect desk.state.survey == before.survey and desk.state.past == before.past
}

test "a copy can go on every millimeter, and try 2,000 holes" {
  (keys, message, last) =
    each(("23\t3", "Copied 60 taps.", 23), ("120\t100", "Copied 2,000 taps.", 120))
  var desk = ring()
  desk.press("wC{keys}\r")
  expect desk.screen.contains(message)
  expect desk.spots(1, 9999)
    == List.filled_by(last - 19, i => ring_at(20 + i)).flat_map(level => level)
}
