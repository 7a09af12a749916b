import ../desk { after }

test "t places a tap, and x removes the nearest one on the face" {
  var desk = after("tllt")
  expect desk.screen.contains("│●·◉·") and desk.screen.contains("Placed tap 2.")
  desk.press("llx")
  expect desk.screen.contains("│◉···+·") and desk.screen.contains("Tap 1 (port 1:1) at 5, 10")
  desk.press("\tx")
  expect desk.screen.contains("There's no tap on this face.")
    and desk.state.survey.layout.taps.size == 1
}

test "m moves a tap, even to another face, and it keeps its channel" {
  var desk = after("tllltm\tjJJJJJJ\r")
  expect desk.screen.contains("too near the edge") and desk.screen.contains("×   ")
  desk.press("k\r")
  expect desk.screen.contains("Moved tap 2.") and desk.screen.contains("Tap 2 (port 1:2) at 20, 20")
  expect desk.state.survey.layout.taps_on(:east).size == 1
  expect after("tmlll\x1b").state.survey == after("t").state.survey
}

test "c connects a tap to a free channel, and N renumbers them all" {
  var desk = after("tkkktc1\r")
  expect desk.screen.contains("channel 1 is in use")
  desk.press("30\r")
  expect desk.screen.contains("Tap 130 (port 3:2) at 5, 40")
  desk.press("s\x1b[A16\r")
  expect desk.screen.contains("Tap 130 (port 9:2) at 5, 40")
  desk.press("N")
  expect desk.screen.contains("Tap 1 (port 1:1) at 5, 40")
}
