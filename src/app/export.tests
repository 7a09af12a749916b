import ../desk { Desk, after }

// An editor with one tap, which has found a schedule with this many lines.
fn asked_about(lines: Int) -> Desk {
  var desk = after("tll")
  desk.state.mode = :asking_to_replace(Unfamiliar { contents: Frozen.of(copy "old".bytes), lines })
  desk.press("")
  desk
}

test "the question about a schedule and its keys fit an 80 by 24 screen" {
  (count, lines) = each((0, "0 lines"), (1, "1 line"), (1_000_000, "1,000,000 lines"))
  screen = asked_about(count).screen
  expect screen.contains("Replace the schedule? It has {lines}, and this layout has 1 tap.")
  expect screen.contains("y replace it") and screen.contains("n leave it alone")
}

test "only y, n and Escape do anything while the question is up" {
  var desk = asked_about(3)
  before = copy desk.state
  desk.expect_only_keys("y n")

  answer = each("y", "n", "\x1b")
  desk.press(answer)
  expect desk.state.mode is :browsing and desk.state.survey == before.survey
  if answer == "y" {
    expect desk.state.wanted_export == :contents(Frozen.of(copy "old".bytes))
  } else {
    expect desk.state.wanted_export is none and desk.screen.contains("Not exported.")
  }
}
