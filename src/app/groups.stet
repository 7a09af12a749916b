// Selecting a level, a column or a face, and removing, moving or connecting it.
part of app

// The group that `w` has selected.
pub fn App.selected_group(self) -> Group? {
  match @mode {
    :selecting(chosen) => chosen
    :filling(open) => open.group()
    :copying_face(face) => Group.face(face)
    else => none
  }
}

// Goes from the nearest tap's level to its column, to its face, and round again.
pub fn App.select_next_group(edit self) {
  tap = @active_tap() else return @complain(no_tap_here)
  @mode = :selecting(match @mode {
    :selecting(:line(:level(_))) => :line(:column(tap.spot.face, tap.spot.across))
    :selecting(:line(:column(_, _))) => :face(tap.spot.face)
    else => :line(:level(tap.spot.up))
  })
}

pub fn App.remove_group(edit self) {
  chosen = @selected_group() else return
  @attempt(
    (edit draft) => "Removed {chosen.remove_from(edit draft).size.with_noun("tap", "taps")}."
  )
}

pub fn App.begin_group_move(edit self) {
  chosen = @selected_group() else return
  match chosen {
    :line(line) => @mode = :filling(form.move_line(line))
    :face(_) => @complain("A face can't be moved.")
  }
}

fn App.move_line(edit self, line: Line, offset: Offset) {
  @apply((edit draft) => "Moved {line.move_to(offset, edit draft).with_noun("tap", "taps")}.")
}

pub fn App.begin_group_channels(edit self) {
  chosen = @selected_group() else return
  first =
    chosen.taps_in(@survey.layout).first() else panic("a group is selected by one of its taps")
  @mode = :filling(form.connect_group(chosen, first.channel))
}

fn App.connect_group(edit self, chosen: Group, first: Channel) {
  @apply((edit draft) => {
    count = chosen.connect(first, edit draft)
    connected_message(count, first, draft.scanners)
  })
}

fn connected_message(count: Int, first: Channel, scanners: Scanners) -> Text {
  from = scanners.port_name(first)
  if count == 1 { return "Connected 1 tap to channel {first} (port {from})." }

  last: Channel = first + (count - 1)
  to = scanners.port_name(last)
  "Connected {count.with_commas()} taps to channels {first} to {last} (ports {from} to {to})."
}
