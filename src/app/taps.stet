// Placing, moving, connecting and removing one tap at a time.
part of app

const no_tap_here = "There's no tap on this face."

// The tap that the keys act on: the one that's being moved, or else the nearest on this face.
pub fn App.active_tap(self) -> Tap? {
  if @mode is :moving(tap) { tap } else { @survey.layout.tap_near(@cursor) }
}

pub fn App.place_tap(edit self) {
  spot = @cursor
  @attempt((edit draft) => "Placed tap {draft.place(spot)}.")
}

pub fn App.remove_tap(edit self) {
  tap = @active_tap() else return @complain(no_tap_here)
  @attempt((edit draft) => {
    draft.remove(tap.channel)
    "Removed tap {tap.channel}."
  })
}

pub fn App.pick_up(edit self) {
  tap = @active_tap() else return @complain(no_tap_here)
  (@mode, @cursor) = (:moving(tap), tap.spot)
}

// If the tap can't go here, it's still being moved.
pub fn App.put_down(edit self) {
  :moving(tap) = @mode else return
  moved = Tap { ..tap, spot: @cursor }
  @attempt((edit draft) => {
    draft.change(tap.channel, moved)
    "Moved tap {tap.channel}."
  })
}

pub fn App.begin_channel(edit self) {
  tap = @active_tap() else return @complain(no_tap_here)
  @mode = :filling(form.new_channel(tap))
}

fn App.change_channel(edit self, tap: Tap, channel: Channel) {
  @apply((edit draft) => {
    draft.change(tap.channel, Tap { ..tap, channel })
    "Tap {tap.channel} is now tap {channel}."
  })
}

pub fn App.renumber(edit self) {
  @attempt((edit draft) => {
    draft.renumber()
    "Renumbered the channels face by face, from the top down."
  })
}
