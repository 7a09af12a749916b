import ../desk { after }
import ../layout { Limits }
import ../tower { Tower }

test "s changes the tower and its limits, and keeps the taps" {
  desk = after("lts200\t150\t900\t4\t1\t5000\t2500\t20\t12\r")
  layout = desk.state.survey.layout
  expect layout.tower == Tower { width: 200, depth: 150, height: 900, wall: 4, clearance: 1 }
  expect layout.limits
    == Limits { max_area: 5000, max_corner_area: 2500, corner_zone: 20, min_spacing: 12 }
  expect desk.screen.contains("Tap 1 (port 1:1) at 10, 10 · 180000 mm²")
    and desk.screen.contains("West")
}

test "a setup that's refused says why, and changes nothing" {
  (keys, reason) = each(
    ("0", "must be from 1 to 10000"),
    ("99999999999999999999999", "must be from 1 to 10000"),
    ("1\x7f", "must be from 1 to 10000"),
    ("9", "leave no room"),
    ("\t\t\t\t\t500", "corner patch must be from 1 to 500"),
    ("\t\t\t4", "for tap 1, the hole"),
  )
  var desk = after("ts{keys}\r")
  expect desk.screen.contains(reason)
  desk.press("\x1b")
  expect desk.state == App { ..after("t").state, notice: none }
}

test "a rib at 12.5 isn't put at 125" {
  desk = after("f12.5\r")
  expect desk.state.survey.layout.ribs == []
  expect desk.screen.contains("12.5") and desk.screen.contains("Center must be a whole number")
}

test "a slip in a form can be erased, with either code that terminals send for Backspace" {
  backspace = each("\x7f", "\x08")
  expect after("f12½{backspace}0\r").screen.contains("Added the floor rib at 120 up")
}

test "a number that's pasted into a form is used" {
  expect after("v\x1b[200~70\r\n\x1b[201~\r").screen.contains("Added the rib at 70 across")
}

// A field of each form: the keys that reach it, and what it allows on the usual tower when there's
// a tap at 5, 10 on the east face.
table Question | keys: Str | low: Int | high: Int {
  height       | "s\t\t"   | 15       | 10_000
  up           | "g\t"     | 1        | 399
  center       | "v"       | 0        | 100
  channel      | "\tc"     | 1        | 99_999
}

fn Question.answer_in(self, state: App) -> Int? {
  layout = state.survey.layout
  match self {
    :height => Int(layout.tower.height)
    :up => Int(state.cursor.up)
    :center => layout.ribs.first().map(rib => Int(rib.center))
    :channel => Int(layout.taps[0].channel)
  }
}

type Digit = Int where 0 <= it <= 9
type Stroke = digit(Digit) | mark(u8) | other(Char)

fn Stroke.character(self) -> Char {
  marks = ".,-+ /em"
  match self {
    :digit(digit) => Char(u8(48 + digit))
    :mark(choice) => Char(marks[choice % marks.size])
    :other(any_char) => if any_char.is_unsafe_to_print() { '?' } else { any_char }
  }
}

test "a form takes exactly the whole number that was typed or pasted, or else refuses" (
  question: Question,
  first: Stroke,
  rest: List<Stroke>,
  is_pasted: Bool,
) {
  typed = ([first] + rest.first_items(4)).map(stroke => "{stroke.character()}").join("")
  var desk = after("\tt\x1b[Z{question.keys}")
  before = copy desk.state
  desk.press(if is_pasted { "\x1b[200~{typed}\x1b[201~\r" } else { "{typed}\r" })

  meant = if is_pasted { typed.trim() } else { typed[..] }
  if meant.parse_digits(10) is some(number) and question.low <= number <= question.high {
    expect desk.state.mode is :browsing and question.answer_in(desk.state) == number
  } else {
    expect desk.state.mode is :filling(open) and not open.problem.is_empty()
    expect desk.state.survey == before.survey and desk.state.cursor == before.cursor
  }
}
