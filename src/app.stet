// The state of the editor, and what the technician can do to it. It does no input or output.
part app/cursor, app/history, app/taps, app/rows, app/ribs, app/groups, app/copies

import ./form { Form, Invalid }
import ./group { Copied, Group, Line }
import ./layout { Channel, Layout, Refusal, Scanners, Tap }
import ./rib { Course, Rib }
import ./row { Row }
import ./schedule { Consent, Unfamiliar }
import ./sheet { Sheet }
import ./survey { Survey }
import ./tower { Face, Offset, Spot }

// The columns that an 80-column terminal has for the faces.
const usual_columns = 74

// What came of the last key, to show until the next one.
pub type Notice = done(Text) | problem(Text)

// While a row is being laid, the cursor is its other end.
pub type Mode =
  | browsing
  | filling(Form)
  | laying_row(first: Spot)
  | moving(Tap)
  | selecting(Group)
  | copying_face(Face)
  | reading_help
  | asking_to_replace(Unfamiliar)

pub data App {
  survey: Survey,
  cursor: Spot,
  zoom: Size,
  past: List<Frozen<Layout>> = [],
  undone: List<Frozen<Layout>> = [],
  mode: Mode = :browsing,
  row_count: row.Count = 5,
  notice: Notice? = none,
  save_problem: Text? = none,
  wanted_export: Consent? = none,  // main writes the file, and clears this
}

pub fn App.new(take layout: Layout) -> App {
  tower = layout.tower
  zoom = sheet.zoom_to_fit(tower, usual_columns)
  start = Sheet { tower, scale: sheet.scales[zoom] }
  cursor = Spot {
    face: :south,
    across: start.across(:south).offset_of(1),
    up: start.up().offset_of(1),
  }

  App { survey: Survey(layout), cursor, zoom }
}

pub fn App.agree_to_replace(edit self) {
  :asking_to_replace(found) = @mode else return
  @wanted_export = :contents(found.contents)
  @mode = :browsing
}

pub fn App.decline_to_replace(edit self) {
  @mode = :browsing
  @complain("Not exported.")
}

pub fn App.report_export(edit self) {
  patches = @survey.patches()
  exported = "Exported {patches.size.with_noun("tap", "taps")}"
  flagged = patches.count(patch => patch.is_flagged())
  @notice = if flagged == 0 {
    :done("{exported}.")
  } else {
    :problem("{exported}, with {flagged.with_commas()} flagged.")
  }
}

pub fn App.complain(edit self, problem: Str) { @notice = :problem(problem) }

// A form that's refused stays open, to be corrected.
pub fn App.submit(edit self) {
  :filling(filled) = copy @mode else return
  @carry_out(filled) catch e {
    problem = match e {
      Invalid(invalid) => invalid.message
      Refusal(refusal) => explain(refusal)
    }

    @mode = :filling(filled.refused(problem))
    return
  }

  @mode = :browsing
}

fn App.carry_out(edit self, filled: Form) {
  claim if fails { @survey.layout == old @survey.layout }

  // A new setup never drops, moves or renumbers a tap or a rib.
  claim if filled.purpose is :setup {
    @survey.layout.taps == old @survey.layout.taps
      and @survey.layout.ribs == old @survey.layout.ribs
  }

  tower = @survey.layout.tower
  match filled.purpose {
    :setup => {
      plan = filled.applied_to(@survey.layout.plan())
      @apply((edit draft) => {
        draft = Layout.from_plan(plan)
        "Changed the setup."
      })
    }
    :channel(tap) => @change_channel(tap, filled.channel())
    :rib(course) => @add_rib(filled.rib(course, tower))
    :move_line(line) => @move_line(line, filled.new_place(line))
    :copy_line(line) => @copy_line(line, filled.copies(line, tower))
    :connect_group(chosen) => @connect_group(chosen, filled.first_channel())
    :go_to => @cursor = Spot {
      face: @cursor.face,
      across: filled.number(:across, 1, tower.face_width(@cursor.face) - 1),
      up: filled.number(:up, 1, tower.height - 1),
    }
  }
}
