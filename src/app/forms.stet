// Submitting a form. Its numbers are read here, and passed to the edit that it's for.
part of app

// A form that's refused stays open, to be corrected.
pub fn App.submit(edit self) {
  :filling(filled) = copy @mode else return
  @carry_out(filled) catch e {
    problem = match e {
      Invalid(invalid) => invalid.message
      Refusal(refusal) => explain(refusal)
    }

    @mode = :filling(filled.refused(problem))
    return
  }

  @mode = :browsing
}

fn App.carry_out(edit self, filled: Form) {
  claim if fails { @survey.layout == old @survey.layout }

  // A new setup never drops, moves or renumbers a tap or a rib.
  claim if filled.purpose is :setup {
    @survey.layout.taps == old @survey.layout.taps
      and @survey.layout.ribs == old @survey.layout.ribs
  }

  tower = @survey.layout.tower
  match filled.purpose {
    :setup => @change_setup(filled.applied_to(@survey.layout.plan()))
    :channel(tap) => @change_channel(tap, filled.channel())
    :rib(course) => @add_rib(filled.rib(course, tower))
    :move_line(line) => @move_line(line, filled.new_place(line))
    :copy_line(line) => @copy_line(line, filled.copies(line, tower))
    :connect_group(chosen) => @connect_group(chosen, filled.first_channel())
    :go_to => @cursor = filled.spot(@cursor.face, tower)
  }
}

fn App.change_setup(edit self, plan: Plan) {
  @apply((edit draft) => {
    draft = Layout.from_plan(plan)
    "Changed the setup."
  })
}
