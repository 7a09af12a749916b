# Notes

## Open questions about the spec
None.

## Rules that must always hold
1. Every wall cell of a tapped face belongs to the nearest tap on that same face. So the face's
   patches add up exactly to its area, and none wraps around a corner.
2. No two taps share a channel.
3. I'm never told to drill into a rib or a neighboring wall, or to drill the same hole twice.
4. Taps that are too close inside the model are flagged, whichever faces they're on, and so is a
   patch that's too large. Near a corner, the tighter limit applies.
5. What I export and save is what I laid out, and every setting of a layout that opens is the one
   written in its file.
6. A save or an export never overwrites somebody's other work. Unless my `y` was for exactly what
   the file holds, an export replaces only an empty file, what it would write now, what this run
   last exported, or the schedule of the layout as this run opened it. A schedule that a spreadsheet
   has changed is none of those.
7. A signal ends the program with the work saved or printed, however many keys are waiting.
   README.md gives the limits.
8. A group moves whole or not at all. Its taps keep their channels, and nothing else changes.
9. A copy only adds taps. Each of its holes is placed exactly where the rules say, or counted as
   left out.
10. `c` gives a group's taps channels in the schedule's order with no gaps, or changes none. No
    other tap's channel changes, no tap moves, comes or goes, and every patch keeps its area.
11. One `u` undoes a whole copy, move, removal or change of channels. One that changes nothing
    leaves nothing to undo.
12. `X` never removes a rib that the cursor is outside while leaving one that it's inside.

## Other rules
**The layout**
- Lengths are whole millimeters, up to 10 m. The highest channel is 9,223,372,036,854,775,807.
- A hole's center must be at least the wall's thickness plus the clearance from each edge of its
  face, including the base.
- The corner limit can't be set above the usual one.
- Cells over a rib belong to a patch like any others.
- A flag doesn't stop a tap from being placed or exported. The export says how many are flagged.
- A setup that an existing tap or rib wouldn't fit is refused.

**Editing**
- Undo goes back as far as the start of this run.
- Every count of taps or holes on the screen has its comma, as in 2,020. Lengths, areas and channels
  don't.
- A form refuses anything but digits, such as 12.5 or 1,200. After a group's form is refused, typing
  replaces the number, and Backspace corrects it. In the other forms, typing adds to it.
- `]` does nothing once a row has a hole on every millimeter, and `[` takes one from the number
  shown, down to 2. A row that's shortened and lengthened again, with no `[`, gets its count back.
- A step that's stopped by an edge doesn't line the cursor up with a row's first hole or a moved
  tap. A moved tap's screen row runs across all four faces.
- For `X`, a cursor that's exactly on a rib's side is inside it. Adding a rib that's already there
  doesn't make it the one added last.

**Groups**
- While a group is selected, only `w`, `x`, Delete, `m`, `C`, `c` and Escape act, and none moves the
  cursor. Finishing an edit ends the selection, even if it changed nothing, and so does Escape at
  any point. A refusal doesn't.
- A refused move names the first tap in the schedule's order that can't go there, and why. A place
  that's off the face counts as too near its edge. A refused run of channels names the lowest that
  another tap has.
- The form for copying a level or a column refuses a place that `g` would, no copies, or more copies
  than there are millimeters to the last one.
- Copies are made in turn: the one nearest the original first, or faces in the schedule's order.
  Within a copy, holes are tried in their originals' order in the schedule.
- A copy's limit of 2,000 holes counts those that would be left out. If a face's copy is over it,
  `C` still waits for a face's letter.

**The files**
- A layout file that's damaged or breaks a rule is left alone, and the exit code is 1. The message
  names a setting that's missing, or the misspelling of one.
- If a save fails, or finds that someone else has changed the file, the top line says NOT SAVED
  until a save succeeds. If it still fails at the end, the layout is printed and the exit code is 1.
  The printout is one long line of JSON, which opens as a layout once it's copied to a file.
- A run that has saved looks at the file again as it ends. If the file is gone, it's saved again,
  and if someone else has changed it, that last save fails.
- If the layout's file is missing, `e` saves it first, so that the export can't take its name.
- A save or an export is refused if its name is a folder, a pipe or a device, such as /dev/stdout.
  An export is refused, with no question, if the file or its folder is write-protected.
- Schedules are compared byte for byte, so `e` asks about one whose line endings were changed, or
  that has gained a byte order mark. A new layout counts as opened with no taps.
- The question counts the lines below the header that aren't empty, and a line of spaces counts.
- While the question is up, every key but `y`, `n` and Escape does nothing, even `q`. Ctrl-C and
  signals still end the program, and leave the schedule alone.
- If the file has been deleted since the question was asked, that counts as a change. After any
  change, the next `e` looks at it afresh.
