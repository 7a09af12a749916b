// The answer to an export's question, and the report that follows. main writes the file.
part of app

pub fn App.agree_to_replace(edit self) {
  :asking_to_replace(found) = @mode else return
  @wanted_export = :contents(found.contents)
  @mode = :browsing
}

pub fn App.decline_to_replace(edit self) {
  @mode = :browsing
  @complain("Not exported.")
}

pub fn App.report_export(edit self) {
  patches = @survey.patches()
  exported = "Exported {patches.size.with_noun("tap", "taps")}"
  flagged = patches.count(patch => patch.is_flagged())
  @notice = if flagged == 0 {
    :done("{exported}.")
  } else {
    :problem("{exported}, with {flagged.with_commas()} flagged.")
  }
}
