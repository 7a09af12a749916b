import ../desk { after }

test "u undoes a whole edit at a time, and U redoes it until there's a new one" {
  expect after("tkkr\ru").state.survey == after("t").state.survey
  expect after("tkkr\ruuUU").state.survey == after("tkkr\r").state.survey
  expect after("tulltU").screen.contains("There's nothing to redo.")
  expect after("ttm\ruu").screen.contains("There's nothing to undo.")
}

test "a refusal is explained until the next key" {
  var desk = after("Ht")
  expect desk.screen.contains("too near the edge") and desk.state.survey.layout.taps.is_empty()
  desk.press("l")
  expect not desk.screen.contains("too near the edge") and desk.screen.contains("quit")
}
