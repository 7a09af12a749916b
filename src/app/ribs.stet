// Adding a rib, and choosing the one to remove.
part of app

// A new rib starts at the cursor, and as thick as the last one.
pub fn App.begin_rib(edit self, course: Course) {
  layout = @survey.layout
  center = if course is :floor { @cursor.up } else { @cursor.across }
  thickness = layout.ribs.last()?.thickness else layout.tower.wall
  @mode = :filling(form.new_rib(Rib { course, center, thickness }))
}

fn App.add_rib(edit self, rib: Rib) {
  @apply((edit draft) => {
    draft.add_rib(rib)
    "Added {rib.name()}."
  })
}

// Returns the nearest of the ribs that are drawn in the cursor's character or would stop a hole
// there. A tie goes to the one that was added last.
pub fn App.rib_at_cursor(self) -> Rib? {
  claim match result {
    some(found) => @survey.layout.ribs.has(found)
      and (found.covers(@cursor) or every rib in @survey.layout.ribs { not rib.covers(@cursor) })
    none => every rib in @survey.layout.ribs {
      not rib.blocks(@cursor, @survey.layout.tower.clearance)
    }
  }

  layout = @survey.layout
  layout.ribs.reversed()
    .filter(
      rib => @sheet().shows_rib_at(rib, @cursor) or rib.blocks(@cursor, layout.tower.clearance)
    )
    .min_by(rib => rib.distances_to(@cursor))
}

pub fn App.remove_rib(edit self) {
  spec before = old @survey.layout
  spec spot = old @cursor

  // It never removes a rib that the cursor is outside while leaving one that it's inside.
  claim every gone in before.ribs {
    @survey.layout.ribs.has(gone)
      or gone.covers(spot)
      or every rib in before.ribs { not rib.covers(spot) }
  }

  // Where a rib would stop a hole, there's one to remove.
  claim if any rib in before.ribs { rib.blocks(spot, before.tower.clearance) } {
    any gone in before.ribs { not @survey.layout.ribs.has(gone) }
  }

  rib = @rib_at_cursor() else return @complain("There's no rib under the cursor.")
  @attempt((edit draft) => {
    draft.remove_rib(rib)
    "Removed {rib.name()}."
  })
}
