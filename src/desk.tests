// The editor on a screen with no terminal, for the tests that type into it.
import extra/term_ui as ui
import ./app { App }
import ./helpers { along }
import ./layout { Layout, usual_tower }
import ./schedule
import ./tower { Face, Offset, Spot, Tower }
import ./view

pub data Desk { state: App, session: ui.Session, screen: Text = "" }

// Starts with no ribs or taps.
pub fn Desk.new(tower: Tower = usual_tower, size: (Int, Int) = (80, 24)) -> Desk {
  Desk.showing(App.new(Layout.new(tower)), size)
}

pub fn Desk.showing(take state: App, size: (Int, Int) = (80, 24)) -> Desk {
  var desk = Desk { state, session: ui.Session.new(size) }
  desk.press("")
  desk
}

pub fn Desk.press(edit self, keys: Str) {
  @session.send_keys(keys)
  frame =
    @session.render((edit provider) => with ui.View = edit provider { view.show(edit @state) })
  @screen = frame.text()
}

pub fn after(keys: Str) -> Desk {
  var desk = Desk.new()
  desk.press(keys)
  desk
}

pub fn Desk.layout(self) -> Layout { @state.survey.layout }

// Returns where the taps on these channels are.
pub fn Desk.spots(self, first: Int, last: Int) -> List<Spot> {
  @state.survey.layout.taps
    .filter(tap => first <= tap.channel <= last)
    .sorted_by(tap => tap.channel)
    .map(tap => tap.spot)
}

pub fn Desk.schedule_lines(self) -> List<Text> {
  schedule.to_csv(@state.survey).lines()[1..].map(line => "{line}")
}

// Returns what the open form complains of. The screen wraps it.
pub fn Desk.problem(self) -> Text? {
  if @state.mode is :filling(open) { open.problem } else { none }
}

// Returns what the open form's first field has.
pub fn Desk.typed(self) -> Text? {
  if @state.mode is :filling(open) { open.fields[0].typed } else { none }
}

const special_keys: List<Text> = [
  "\r", "\n", "\t", "\x7f", "\x19", "\x1b[A", "\x1b[3~", "\x1b[5~", "\x1b[Z", "\x1b[200~x\x1b[201~",
  "\x1b[200~y\x1b[201~",
]

// `acting` lists keys with a space between them. This presses every other printable or special key,
// and expects nothing to happen.
pub fn Desk.expect_only_keys(edit self, acting: Str) {
  before = copy @state
  for keys in special_keys + List.filled_by(95, i => "{Char(u8(' ' + i))}") {
    if acting.words().has(keys) { continue }
    @press(keys)
    expect @state == before and not @session.has_quit()
  }
}

// The keys that select each kind of group.
pub table Reach | keys: Str {
  level         | "w"
  column        | "ww"
  face          | "www"
}

// Five taps on each face, 20 up, with the cursor on tap 1.
pub fn ring() -> Desk { after("s114\t76\t457\rf150\rf300\rg9\t20\rr\rwwwCa") }

// Returns the spots of those taps, at any height.
pub fn ring_at(up: Offset) -> List<Spot> {
  Face.all.flat_map(face => {
    along(
      face,
      if face is :south | :north { [9, 33, 57, 81, 105] } else { [9, 24, 38, 52, 67] },
      up,
    )
  })
}
