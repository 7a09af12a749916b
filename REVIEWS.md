# Reviews

## 2027-01-07, at f7c1434
I found no wrong position, area, flag or channel, no panic, and no work lost without a warning.
There are three small bugs, each against a line of NOTES.md.

### What I tried
All of it was on the built program, in a terminal.
- 300 random runs of 70 edits on small towers, against a model written for this review that measures
  every cell. They had taps, rows, ribs, setups, channels, every group edit, undo and redo. The
  schedule and the saved taps matched each time.
- README.md's first layout, twelve levels and channels, and a run that ends at the highest channel.
- `q`, Ctrl-C, four signals and a closed terminal, just after an edit. 150 races of two editors.
- About 30 hand-edited layouts: repeated, unknown and missing keys, fractions, a BOM, and a file cut
  short or doubled. Schedules that were cut, doubled or re-encoded. Links, and one name for both.
- Pastes, Escape with a key right behind it, and windows from 1 × 1 to 300 × 100.
- 1,000 taps on a 300 × 300 × 1,800 mm tower, where an edit takes under 0.2 s.

I didn't try a write-protected file, since nothing was protected from the account that I had.

### Bugs, worst first
1. **1,000 taps in one long level aren't quick.** With a new file, type `s` `10000` Tab `10000` Tab
   `10000` Enter, `g` `10` Tab `20` Enter `t`, and `w` `w` `C` `9001` Tab `999` Enter.
   - Right: a second or two. NOTES.md says "About 1,000 taps must be quick", and 1,000 taps in a
     grid on that cube take 0.5 s.
   - Seen: the screen freezes for 34 s. Opening the file takes as long, and so does the next edit.
     With a corner zone of 10,000 it's 100 s. README.md admits to 15 s. Few real models come near
     this: four rows of 250 on a 1 m cube take 0.9 s.
2. **A schedule with CR line endings is called "not a schedule".** Type `t` `e`, change each CR LF
   in taps.csv to CR, as a spreadsheet's Macintosh CSV has, and type `l` `l` `t` `e`.
   - Right: the question. NOTES.md says that `e` "asks about one whose line endings were changed",
     and it does for LF.
   - Seen: "Not exported: the file already holds something that isn't a schedule." The file is
     unharmed, but has to be deleted by hand.
3. **A form hides the end of a long entry.** Type `t` `c` `12345678901234567`.
   - Right: all 17 digits. NOTES.md says "A form shows all that's typed or pasted".
   - Seen: `123456789012345…`, and Enter accepts all 17.

### For the owner to decide
I saw each of these. No rule forbids them, but they could hurt.
- **`e` doesn't notice that the layout's file has changed.** Open a tower that's 76 deep, change
  `depth` to 80 in tower.json, and type `e` `q`. The schedule has the north taps at y = 76, nothing
  warns, and the exit code is 0. Only a run that makes an edit finds out. Should `e` warn?
- **A face with no taps isn't mentioned.** `s` Tab Tab `20` Enter `r` Enter `e` says "Exported 5
  taps." with nothing flagged, though three faces are bare.
- **Closing the window while it says NOT SAVED loses that work,** since it's printed to a terminal
  that has gone. You chose printing over a third file.
- **`N` replaces every channel with no question, and is saved at once.** It's `n` with Shift. After
  `q` there's no undo, so a slip that isn't noticed loses the scanner plan.
- **The clearance is measured from a hole's center,** though the form says "Clearance around a
  hole". With the usual 2 mm, a 4 mm drill may touch a rib.
- **A hole can run into a corner post that's entered on one face only.** You've settled this, and
  README.md explains it.
- **A refusal's reason can be out of sight.** With a path of 75 characters, NOT SAVED and "Not
  exported" show only the path in 80 columns. In a window of 12 rows, a refused setup shows no
  message, so Enter seems to do nothing.
- **A schedule that starts with a BOM,** as a spreadsheet's UTF-8 CSV does, gets bug 2's refusal.

## 2027-01-07, a second review, at 0b31912
This one looked where the first didn't: the screen, the cursor, file permissions and a busy editor.
I found no wrong position, area, flag or channel in a schedule, and no panic. There are three small
bugs. The first loses work, but only when three rare things meet.

### What I tried
All of it was on the built program, in a terminal.
- 4,000 screens from random keys, at many zooms and window sizes, each compared with the schedule:
  the counts, the tap's line, the gap inside, the heights, the marks and which wall is red. Only
  bug 3 differed.
- A layout, a schedule and a folder that are write-protected, and a folder that becomes writable
  again. A save that's cut short by a size limit. Modes are kept.
- A file or its folder renamed while in use, a link pointed at another tower, and files that another
  program has locked. Names of 255 bytes, with control characters, or not in UTF-8.
- A held key on 1,000 taps, and then SIGTERM or a closed terminal. Every edit that the screen had
  shown was in the file. A hangup under `nohup`, and SIGSTOP.
- 5,000 edits on 240 taps, and undoing them all. That takes 5 ms an edit, and under 40 MB.
- About 30 function keys, control keys and terminal replies. Only Alt-x edited anything, as `x` does.
- Unsaved work with 240 taps, copied back out of tmux. It opens.

### Bugs, worst first
1. **A signal to a busy editor loses the work that's NOT SAVED.** With a new file, type `s` `10000`
   Tab `10000` Tab `10000` Enter, `g` `10` Tab `10` Enter, `r`, `]` 11 times, Enter, `w` `C` `9990`
   Tab `15` Enter, and `w` `w` `w` `C` `a`. That's 1,024 taps, and an edit takes about 1 s. Add a
   space to tower.json, type `x`, and wait for NOT SAVED. Send 15 more `x` at once, and SIGTERM half
   a second later.
   - Right: the layout is printed, as it is without the 15 keys. NOTES.md says of a save, "If it
     still fails at the end, the layout is printed".
   - Seen: after 5 s, "stopped: the grace period after a signal ran out", and no layout. All the
     work since the last good save is gone. If saving works, only the waiting keys are lost.
2. **`X` removes a rib that the cursor isn't on, and leaves the one that it is on.** With a new file,
   type `s` `300` Tab `300` Tab `1800` Enter, `f` `100` Enter, `f` `115` Enter, `g` `50` Tab `100`
   Enter, and `X`.
   - Right: the rib at 100 goes. README.md says that `X` "removes the rib at the cursor", and the
     cursor is on its center. Both ribs are 3 mm thick.
   - Seen: "Removed the floor rib at 115 up." The two share a row at the zoom that the program
     chose. The message is true and `u` undoes it, but if it's missed, a hole can go into that rib.
   - Likewise, after `f` `55` Tab `6` Enter and `g` `50` Tab `53` Enter on a new file, `t` says that
     the hole would hit the rib, and `X` says "There's no rib under the cursor."
3. **The tap that the keys act on isn't always drawn as `◉`.** With a new file, type `g` `50` Tab
   `96` Enter `t`, and `g` `50` Tab `104` Enter `t`.
   - Right: `◉`, as README.md and the help say. Neither tap is too close, and both have the same
     flag.
   - Seen: the two share a character, which is `●`, so there's no `◉` on the screen. The line below
     does name the right tap.

### For the owner to decide
I saw each of these. No rule forbids them, but they could hurt.
- **A row can tilt without looking tilted.** Type `g` `9` Tab `24` Enter, and `r` `k` `j` Enter. Up
  and down again leaves the other end at 20, so the holes are at 24, 23, 22, 21 and 20. They're drawn
  on one line, but `w` then finds a level of 1 tap. In the same way, `m` `l` `h` Enter moves a tap
  from 9 across to 10. Should a step and its opposite come back to the same millimeter?
- **Mirrored taps can get different areas and flags.** `s` Tab Tab `36` Enter `r` Enter `e` puts taps
  at 5 and 95 on a face of 100. The left has 612 mm² and is too large, and the right has 576 and
  isn't. That's your rule for ties, but an odd gap always gives its whole middle column to the left
  tap, which would bias a moment that's summed from the areas. Should ties be shared?
- **`q` doesn't say that the schedule is out of date.** After `t` `e` `l` `l` `t` `q`, the layout has
  two taps and taps.csv has one.
- **The corner zones aren't marked on a larger tower.** After `s` `200` Tab `200` Enter, there's no
  `━` until you zoom in. The corner limit still applies.
- **Widening a face leaves its right-hand corner taps behind.** After `r` Enter `s` `120` Enter, the
  tap that was 5 from the right edge is 25 from it. A copy to a wider face would keep it at 5.
- **A schedule with a column added for notes is called "not a schedule",** since its header has
  changed. It's safe, but README.md says that `e` asks about "one with your notes".
