// Copying the selected group.
part of app

pub fn App.begin_group_copy(edit self) {
  chosen = @selected_group() else return
  @mode = match chosen {
    :line(line) => :filling(form.copy_line(line))
    :face(face) => :copying_face(face)
  }
}

fn App.copy_line(edit self, line: Line, targets: [Group]) {
  @apply((edit draft) => copied_message(Group.line(line).copy_to(targets, edit draft)))
}

// If the copy is refused, another face can still be chosen.
pub fn App.copy_face_to(edit self, faces: [Face]) {
  :copying_face(original) = @mode else return
  targets = faces.map(face => Group.face(face))
  @attempt((edit draft) => copied_message(Group.face(original).copy_to(targets, edit draft)))
}

fn copied_message(copied: Copied) -> Text {
  taps = copied.tried.with_noun("tap", "taps")
  first = copied.left_out.first() else return "Copied {taps}."
  "Copied {(copied.tried - copied.left_out.size).with_commas()} of {taps}. "
    + "First left out: {first.face.name}, {first.across} across, {first.up} up."
}
