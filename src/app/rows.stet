// Laying a row of taps.
part of app

// The row's other end starts opposite the cursor, since most rows are centered on their face.
pub fn App.begin_row(edit self, is_upright: Bool) {
  tower = @survey.layout.tower
  @mode = :laying_row(@cursor)
  if is_upright {
    @cursor.up = tower.height - @cursor.up
  } else {
    @cursor.across = tower.face_width(@cursor.face) - @cursor.across
  }
}

pub fn App.pending_row(self) -> Row? {
  :laying_row(first) = @mode else return none
  Row { first, last: @cursor, count: @row_count }
}

// A short row has fewer holes than its count, so this goes by the number that's shown.
pub fn App.change_row_count(edit self, more: Int) {
  pending = @pending_row() else return
  wanted = pending.spots().size + more
  if wanted <= pending.most_holes() { @row_count = max(wanted, 2) }
}

// The cursor goes back to where the row began, ready for the next level.
pub fn App.place_row(edit self) {
  pending = @pending_row() else return
  spots = pending.spots()
  if spots.all(spot => @survey.layout.obstacle_at(spot) is not none) {
    return @complain("None of the row's holes can be drilled.")
  }

  @attempt((edit draft) => {
    placed = spots.size - draft.place_all(spots).size
    if placed == spots.size { return "Placed {placed.with_noun("tap", "taps")}." }
    "Placed {placed.with_commas()} of {spots.size.with_commas()} taps. "
      + "The rest were on a rib, an edge or another tap."
  })

  @cursor = pending.first
}

pub fn App.cancel_row(edit self) {
  if @mode is :laying_row(first) { @cursor = first }
  @mode = :browsing
}
