# Notes

## Open questions about the spec
None.

## Rules that must always hold
1. Every wall cell of a tapped face belongs to the nearest tap on that same face, so no patch wraps
   around a corner.
2. The patches on a tapped face add up exactly to its area.
3. No two taps share a channel.
4. I'm never told to drill into a rib or a neighboring wall, or to drill the same hole twice.
5. Taps that are too close inside the model are flagged, whichever faces they're on.
6. A patch that's too large is highlighted, and near a corner the tighter limit applies.
7. What I export and save is what I laid out, and neither overwrites somebody's other work.
8. An export never replaces anything but an empty file, what it would write now, what this run last
   exported or the schedule of the layout as this run opened it, unless I said yes to replacing
   exactly what the file holds.
9. Every setting of a layout that opens is the one written in its file.
10. A group moves whole or not at all. Its taps keep their channels, and nothing else changes.
11. A copy only adds taps. Each of its holes is placed exactly where the rules say, or counted as
    left out.
12. One `u` undoes a whole copy, move, removal or change of channels. One that changes nothing
    leaves nothing to undo.
13. `c` gives a group's taps channels in the schedule's order with no gaps, or changes none. No
    other tap's channel changes, no tap moves, comes or goes, and every patch keeps its area.
14. A signal ends the program with the work saved or printed, however many keys are waiting.
    README.md gives the limits.
15. `X` never removes a rib that the cursor is outside while leaving one that it's inside.
16. A schedule that a spreadsheet has changed is replaced only after my `y`.

## Other rules
- The tower is a plain box for now, with no setbacks, tapers or roof taps.
- Only its four vertical edges are corners, so the roof line doesn't get the tighter limit.
- A patch is near a corner if any one of its cells is in the corner zone, even if its tap isn't.
- The limits on patches and spacing are settings of the layout.
- A rib has no depth, and an upright blocks only the face that it's entered on.
- Only a rib's center has to be inside the tower, however thick it is.
- For `X`, a cursor that's exactly on a rib's side counts as inside it. Adding a rib that's already
  there doesn't make it the one added last.
- Opening or editing about 1,000 taps takes a few seconds at most, however they're arranged and
  whatever the corner zone.
- Lengths are whole millimeters, up to 10 m. A larger one is refused as a typing mistake.
- Every count of taps or holes on the screen has its comma, as in 2,020. Lengths, areas and channels
  don't.
- A form shows all that's typed or pasted, and refuses anything but digits, such as 12.5 or 1,200.
- A cell that's equally near two taps goes to the higher one, or at one height to the left one.
- Cells over a rib belong to a patch like any others. A face with no taps has no patches or flags.
- A hole's center must be at least the wall's thickness plus the clearance from each edge of its
  face, including the base.
- A patch may equal its limit, and two taps may be exactly the minimum spacing apart.
- The corner limit can't be set above the usual one.
- A flag doesn't stop a tap from being placed or exported. The export says how many are flagged.
- A row leaves out each hole that can't be drilled, says how many it placed, and doesn't shift any.
- `]` does nothing once a row has a hole on every millimeter, and `[` takes one from the number
  shown, down to 2. A row that's shortened and lengthened again, with no `[`, gets its count back.
- A step that's stopped by an edge arrives nowhere, so it doesn't line the cursor up with a row's
  first hole or a moved tap. A moved tap's screen row runs across all four faces.
- A rib or a setup that an existing tap or rib wouldn't fit is refused. Nothing is dropped to make
  room.
- A new tap takes the lowest free channel, and keeps it until `c` or `N` changes it. There are as
  many scanners as the channels need.
- While a group is selected, only `w`, `x`, Delete, `m`, `C`, `c` and Escape act. Finishing an edit
  ends the selection, even if it changed nothing, and so does Escape at any point. A refusal
  doesn't.
- Selecting, moving, copying, connecting or removing a group leaves the cursor where it is.
- A group's run of channels may include those that the group has now. If other taps have some of it,
  the whole run is refused, and the refusal names the lowest. They're never pushed along, since that
  would replug tubes that I didn't select.
- The highest channel is 9,223,372,036,854,775,807. A run that would go past it is refused.
- A group's move that's refused names the first tap in the schedule's order that can't go there, and
  why. A place that's off the face counts as too near its edge.
- After a group's form is refused, typing replaces the number, and Backspace corrects it. In the
  other forms, typing adds to it.
- The form for copying a level or a column refuses a place that `g` would, no copies, or more copies
  than there are millimeters to the last one.
- A tap that's copied to another face is rounded to the nearest millimeter. A half goes toward the
  nearer edge, or left from the exact middle.
- Copies are made in turn: the one nearest the original first, or faces in the schedule's order.
  Within a copy, holes are tried in their originals' order in the schedule.
- A copy that would try more than 2,000 holes is refused as a typing mistake, however many of them
  would be left out. That goes for a face too, and `C` then still waits for a face's letter.
- Copying 1,000 taps must be about as quick as any other edit on the result.
- Undo goes back as far as the start of this run.
- A layout file that's damaged or breaks a rule isn't opened or changed, and the exit code is 1.
- A file that leaves out any of the ten settings is damaged, and the message names one that's
  missing. For a misspelled setting, it names the misspelling.
- If a save fails, or finds that someone else has changed the file, the top line says NOT SAVED until
  a save succeeds, even if the edit is undone. If it still fails at the end, the layout is printed
  and the exit code is 1.
- A run that has saved looks at the file again as it ends. If the file is gone, it's saved again. If
  someone else has changed it, it's left alone, the layout is printed and the exit code is 1.
- Work that can't be saved is printed, and there's no third file. It's one long line of JSON, which
  opens as a layout once it's copied to a file.
- An export is refused, with no question, if the file isn't empty and doesn't start with a
  schedule's header line, or if the file or its folder is write-protected.
- A header with a space after it has been changed, and isn't a schedule's.
- Schedules are compared byte for byte, so `e` asks about one whose line endings were changed, or
  that has gained a byte order mark. A new layout counts as opened with no taps.
- The question counts the lines below the header that aren't empty. CR, LF and CR LF each end one
  line, and a line of spaces counts.
- While the question is up, every key but `y`, `n` and Escape does nothing, even `q`. Ctrl-C and
  signals still end the program, and leave the schedule alone.
- If the file has been changed or deleted since the question was asked, `y` doesn't export. The next
  `e` looks at it afresh.
- If the layout's file is missing, `e` saves it first, so that the export can't take its name.
- A save or an export is refused if its name is a folder, a pipe or a device, such as /dev/stdout.
