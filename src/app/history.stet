// Making an edit of the layout, and undoing or redoing it.
part of app

// Every edit of the layout goes through here. `change` edits a draft and says what it did, and the
// draft is dropped if it's refused.
fn App.apply<E>(edit self, change: fn(edit Layout) -> Text fails E) {
  // What's refused changes nothing, and whatever changes the layout can be undone.
  claim if fails { self == old self }
  claim if @survey.layout == old @survey.layout {
    @past == old @past and @undone == old @undone
  } else {
    is_pushed(@past, old @past, old @survey.layout) and @undone.is_empty()
  }

  var draft = copy @survey.layout
  report = change(edit draft)
  @notice = :done(report)
  if draft == @survey.layout { return }

  @past.push(Frozen.of(@survey.layout))
  @undone.clear()
  @set_layout(draft)
}

spec fn is_pushed(stack: [Frozen<Layout>], rest: [Frozen<Layout>], top: Layout) -> Bool {
  stack.size == rest.size + 1 and stack[..rest.size] == rest and stack[rest.size] == top
}

// Makes an edit and goes back to browsing. If it's refused, this says why and stays in the same
// mode, so that it can be tried another way.
fn App.attempt(edit self, change: fn(edit Layout) -> Text fails Refusal) {
  @apply(change) catch refusal { return @complain(explain(refusal)) }
  @mode = :browsing
}

fn explain(refusal: Refusal) -> Text { "Can't do that: {refusal.message()}." }

pub fn App.undo(edit self) {
  claim if (old @past).is_empty() {
    @survey == old @survey and @past == old @past and @undone == old @undone
  } else {
    is_pushed(old @past, @past, @survey.layout)
      and is_pushed(@undone, old @undone, old @survey.layout)
  }

  earlier = @past.pop() else return @complain("There's nothing to undo.")
  @undone.push(Frozen.of(@survey.layout))
  @set_layout(earlier)
}

pub fn App.redo(edit self) {
  claim if (old @undone).is_empty() {
    @survey == old @survey and @past == old @past and @undone == old @undone
  } else {
    is_pushed(old @undone, @undone, @survey.layout)
      and is_pushed(@past, old @past, old @survey.layout)
  }

  later = @undone.pop() else return @complain("There's nothing to redo.")
  @past.push(Frozen.of(@survey.layout))
  @set_layout(later)
}

fn App.set_layout(edit self, layout: Layout) {
  is_same_tower = layout.tower == @survey.layout.tower
  @survey = Survey(layout)
  if is_same_tower { return }

  @zoom = sheet.zoom_to_fit(layout.tower, usual_columns)
  @go_near(@cursor.face, @cursor.across, @cursor.up)
}
