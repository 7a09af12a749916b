# Reviews

## 2027-01-07, at f7c1434
I found no wrong position, area, flag or channel, no panic, and no work lost without a warning.
There are three small bugs, each against a line of NOTES.md.

### What I tried
All of it was on the built program, in a terminal.
- 300 random runs of 70 edits on small towers, against a model written for this review that measures
  every cell. They had taps, rows, ribs, setups, channels, every group edit, undo and redo. The
  schedule and the saved taps matched each time.
- README.md's first layout, twelve levels and channels, and a run that ends at the highest channel.
- `q`, Ctrl-C, four signals and a closed terminal, just after an edit. 150 races of two editors.
- About 30 hand-edited layouts: repeated, unknown and missing keys, fractions, a BOM, and a file cut
  short or doubled. Schedules that were cut, doubled or re-encoded. Links, and one name for both.
- Pastes, Escape with a key right behind it, and windows from 1 × 1 to 300 × 100.
- 1,000 taps on a 300 × 300 × 1,800 mm tower, where an edit takes under 0.2 s.

I didn't try a write-protected file, since nothing was protected from the account that I had.

### Bugs, worst first
1. **1,000 taps in one long level aren't quick.** With a new file, type `s` `10000` Tab `10000` Tab
   `10000` Enter, `g` `10` Tab `20` Enter `t`, and `w` `w` `C` `9001` Tab `999` Enter.
   - Right: a second or two. NOTES.md says "About 1,000 taps must be quick", and 1,000 taps in a
     grid on that cube take 0.5 s.
   - Seen: the screen freezes for 34 s. Opening the file takes as long, and so does the next edit.
     With a corner zone of 10,000 it's 100 s. README.md admits to 15 s. Few real models come near
     this: four rows of 250 on a 1 m cube take 0.9 s.
2. **A schedule with CR line endings is called "not a schedule".** Type `t` `e`, change each CR LF
   in taps.csv to CR, as a spreadsheet's Macintosh CSV has, and type `l` `l` `t` `e`.
   - Right: the question. NOTES.md says that `e` "asks about one whose line endings were changed",
     and it does for LF.
   - Seen: "Not exported: the file already holds something that isn't a schedule." The file is
     unharmed, but has to be deleted by hand.
3. **A form hides the end of a long entry.** Type `t` `c` `12345678901234567`.
   - Right: all 17 digits. NOTES.md says "A form shows all that's typed or pasted".
   - Seen: `123456789012345…`, and Enter accepts all 17.

### For the owner to decide
I saw each of these. No rule forbids them, but they could hurt.
- **`e` doesn't notice that the layout's file has changed.** Open a tower that's 76 deep, change
  `depth` to 80 in tower.json, and type `e` `q`. The schedule has the north taps at y = 76, nothing
  warns, and the exit code is 0. Only a run that makes an edit finds out. Should `e` warn?
- **A face with no taps isn't mentioned.** `s` Tab Tab `20` Enter `r` Enter `e` says "Exported 5
  taps." with nothing flagged, though three faces are bare.
- **Closing the window while it says NOT SAVED loses that work,** since it's printed to a terminal
  that has gone. You chose printing over a third file.
- **`N` replaces every channel with no question, and is saved at once.** It's `n` with Shift. After
  `q` there's no undo, so a slip that isn't noticed loses the scanner plan.
- **The clearance is measured from a hole's center,** though the form says "Clearance around a
  hole". With the usual 2 mm, a 4 mm drill may touch a rib.
- **A hole can run into a corner post that's entered on one face only.** You've settled this, and
  README.md explains it.
- **A refusal's reason can be out of sight.** With a path of 75 characters, NOT SAVED and "Not
  exported" show only the path in 80 columns. In a window of 12 rows, a refused setup shows no
  message, so Enter seems to do nothing.
- **A schedule that starts with a BOM,** as a spreadsheet's UTF-8 CSV does, gets bug 2's refusal.
