# Wind Model Tap Layout
Wind engineers measure the pressure on a scale model of a tower through *taps*, which are tiny holes
in its walls. A tube joins each tap to its own *channel*, which is a port on a pressure scanner. The
tap's reading stands for its *patch*, the part of that face that's nearer to it than to any other tap.

This terminal program helps you decide where to drill. You place taps on the four unfolded faces of
a box-shaped tower, clear of the *ribs* that stiffen it inside. The program flags patches that are
too large, with a tighter limit near the corners, and taps that are too close together inside the
model. Then it exports a *schedule* of each tap's position, area and channel.

## From a new file to a schedule
Build the program, and start it with the names of two files that don't exist yet. It saves your
layout in the first as you work, and exports the schedule to the second.

    stet build
    tmp/main tower.json taps.csv

1. Type `s` Tab Tab `60` Enter to make the tower 60 mm high. That form sets the limits too.
2. Type `v` `40` Enter to add an upright rib behind the south face.
3. Type `r` Enter to place a row of five taps. All five patches are too large.
4. Type `g` `5` Tab `45` Enter to go to 5 mm across and 45 mm up, and `r` Enter to place another
   row. Now no patch is too large.
5. Type Tab `t` to put one tap on the east face. The screen, without its empty lines, shows this:

```text
100 × 70 × 60 mm · 11 taps · 1 too large · 2 too close · 5 mm/column
              South            East             North            West
   60 ┌━━───────────────━━┬━━─────────━━┬━━───────────────━━┬━━─────────━━┐
   50 │● ▕  ●▕║ ● ▕ ● ▕  !│!············│                   │             │
      │  ▕   ▕║   ▕   ▕   │·············│                   │             │
      │  ▕   ▕║   ▕   ▕   │·············│                   │             │
      │  ▕   ▕║   ▕   ▕   │·············│                   │             │
      │● ▕  ●▕║ ● ▕ ● ▕  ●│·············│                   │             │
    0 └━━───────────────━━┴━━─────────━━┴━━───────────────━━┴━━─────────━━┘
East, 5 across, 45 up
Tap 11 (port 1:11) at 5, 45 · 4200 mm², over the corner limit of 600
Tap 10 on the south face is 2.8 mm from it inside, and the minimum is 8.
Placed tap 11.
```

A tap is `●`, the rib is `║`, and `━` marks the *corner zones*, which are strips along the vertical
edges. The new tap's patch is dotted, and red on a terminal, because it's too large. The tap and its
neighbor around the corner are both `!` because they're too close.

Type `x` to remove that tap, `e` to export and `q` to quit. Now taps.csv has this:

```text
channel,scanner,port,face,from_left_mm,from_base_mm,x_mm,y_mm,z_mm,area_mm2,max_area_mm2,near_corner,too_large,too_close_to
6,1,6,south,5,45,5,0,45,561,600,true,false,
7,1,7,south,28,45,28,0,45,726,1200,false,false,
8,1,8,south,50,45,50,0,45,726,1200,false,false,
9,1,9,south,72,45,72,0,45,759,1200,false,false,
10,1,10,south,95,45,95,0,45,528,600,true,false,
1,1,1,south,5,10,5,0,10,459,600,true,false,
2,1,2,south,28,10,28,0,10,594,1200,false,false,
3,1,3,south,50,10,50,0,10,594,1200,false,false,
4,1,4,south,72,10,72,0,10,621,1200,false,false,
5,1,5,south,95,10,95,0,10,432,600,true,false,
```

## What's proved
`stet prove` proves these rules for every layout.

**Patches and flags**
- A patch's area is the number of 1 mm cells that are nearest to its tap, among the taps on that
  face. A tied cell goes to the higher tap, or else the left one. A tapped face's patches add up
  exactly to its area, and none wraps around a corner.
- A patch is too large just when it's over the usual limit, or has a cell in a corner zone and is
  over the corner limit.
- A tap is too close just when its hole's inner end is less than the minimum spacing from another's,
  on any face. The nearest is named.

**Edits**
- No two taps share a channel, a port or a hole. Every hole is at least the clearance from its
  face's ribs, the neighboring walls, the roof and the base, even in a file that was edited by hand.
- Placing, moving or reconnecting a tap, or adding a rib, is refused just when it would break those
  rules or put a rib's center outside the tower. Then nothing changes.
- Those edits, and removing a tap or a rib, leave everything else alone. Renumbering changes only
  channels, and a new setup keeps every tap and rib.
- A row or a copy only adds taps. Each of its holes gets one if it can be drilled, and is otherwise
  counted as left out. No hole is shifted, and new taps always take the lowest free channels.
- Removing a rib never takes one that the cursor is outside while leaving one that it's inside, and
  always takes one if a rib would stop a hole there.
- Undo brings back the layout from before an edit, and redo the one from after it.

**Groups, which are levels, columns or faces**
- Removing a group removes just its taps.
- A level or a column moves whole or not at all, and is refused just when an edge, a rib or another
  tap is in the way. Its taps keep their channels, and nothing else changes.
- Its copies are within half a millimeter of an even spacing, and a face's copy goes where the
  reference says. Once its form is accepted, a copy is refused just when it would try more than
  2,000 holes.
- A group's taps get a run of channels in the schedule's order, or nothing changes. That's refused
  just when another tap has one of them, or the last is too large. No other channel, position or
  area changes.

**The files**
- The schedule has one line for each tap, face by face from the top down, with true values for its
  position, channel, port, area, limit and flags. No two lines have the same point or port.
- A layout that's saved or printed reads back exactly. Once a file's settings, ribs and taps have
  been read, they're refused just when a tap or a rib breaks a rule under "Edits". Otherwise all are
  kept, though a rib that's listed twice counts once.
- A save goes ahead only if it finds no file, or what this run read or wrote. After one fails, no
  layout counts as saved, even one that undo brings back.
- An export goes ahead only if it finds no file, an empty one, or one with a schedule's header.
  Without a yes, the only schedules that it replaces are the one that it's writing, this run's last
  export and the one that it remembered at the start. A yes covers exactly the contents it was for.
- Only opening, saving and exporting touch a file, and the last two first check that it isn't a pipe
  or a device.
- When you quit, the exit code is 0 only if any work has just been written, or just been seen in the
  file.

## What's only tested
`stet test --scripts` tests the rest. The proofs don't rule out a crash, since a number that isn't
proved to be in range is checked as the program runs.

- **The keys and the screen.** This covers which edit a key makes, which numbers a form offers and
  uses, and that each edit is one step of undo. It also covers every color, mark, count and message.
  The editing keys are compared with a plain model, on generated sequences.
- **The choices behind an edit.** These are where a row's holes fall, which group `w` selects, which
  places `C` copies to, which way a half goes in a level's or a column's copies, the order in which
  new taps get their channels, and the rest of `X`'s choice of a rib.
- **The schedule's text.** Its header and columns are compared with a model that measures every cell.
- **Opening.** A good file opens, a hand-edited one is read as it's written, and one that lacks any
  of the ten settings is refused.
- **Saving.** The layout on the screen is the one that's saved, exported or printed. It's saved as
  you work, and the top line warns when it isn't. A signal ends with it saved or printed. A kill, a
  power cut, a failing disk or another editor leaves a whole file.
- **Exporting.** The header line is picked out correctly, and the remembered schedule is the opened
  layout's. `e` asks just when it should, and only `y` gives a yes, which is for the file that it
  asked about. An export never takes the layout's own name.

## Reference
### Keys
| Key | What it does |
|-|-|
| arrows or `h` `j` `k` `l` | Moves the cursor by a character, or with Shift by 1 mm |
| PgUp, PgDn, Tab, Shift-Tab | Moves it by ten rows, or to another face |
| `g`, `n` | Goes to an exact point, or to the next flagged tap |
| `+` `-` | Zooms in or out |
| `t` or Space | Places a tap |
| `r`, `R` | Starts a row across the face, or up it. The cursor is its other end, `[` and `]` set the count, and Enter places it |
| `m`, `x`, `c` | Moves, removes or changes the channel of the nearest tap on this face, `◉` |
| `w` | Selects a group |
| `N` | Renumbers all channels in the schedule's order |
| `v`, `f`, `X` | Adds an upright or a floor rib, or removes the rib at the cursor |
| `s` | Sets the tower's size, the limits and the ports on a scanner |
| `u`, `U` | Undoes or redoes |
| `e`, `?`, `q` | Exports, shows the keys, or saves and quits |

While you lay a row or move a tap, a step onto the screen row or column of its starting point lines
up with that point exactly. So does PgUp or PgDn.

### Levels, columns and faces
`w` selects the nearest tap's level, which is every tap at its height on all four faces. Another `w`
selects its column on this face, and a third the whole face. The group's taps are drawn as `◆`, or
as `‼` if they're too close to another.

| Key | What it does to the group |
|-|-|
| `x` or Delete | Removes its taps |
| `m` | Moves a level to another height, or a column across its face. A face can't be moved |
| `C` | Copies a level or a column. You give the last copy's place and the number of copies, and they're spaced as a row's holes would be. For a face, you choose `s`, `e`, `n` or `w`, or `a` for all three |
| `c` | Asks for a first channel, and gives the taps a run from there. The run can cross scanners and include the group's own channels, and those that it gives up become free |
| Escape | Ends the selection |

A row or a copy says how many taps it placed, and a copy names the first hole that it left out.

A copy to another face keeps its heights, and left stays left as seen from outside. A tap in a
corner zone keeps its distance from that edge, and any other keeps its proportion of the stretch
between the zones. If either face has no such stretch, each keeps its proportion of the whole width.
That's rounded to a millimeter, and a half goes toward the nearer edge, or left from the middle.

For example, with a new file, `r` Enter `w` `w` `w` `C` `a` puts a row on each face, and then `w` `C`
`384` Tab `11` Enter makes twelve levels of 20 taps. To put three levels on each scanner, go to the
top one and type `w` `c` `233` Enter. Going down, the next eight start at 213, 193, 169, 149, 129,
105, 85 and 65.

### Ribs
A floor rib runs around all four faces. A rib has no depth, and an upright blocks only the face that
it's entered on. So enter a corner post or a cross web on each face that it touches, or a hole in
the other face can run into it. For a 10 mm post in the south-east corner of a 114 mm tower with
3 mm walls, type `v` `106` Tab `10` Enter on the south face, and `v` `8` Tab `10` Enter on the east.

`X` chooses among the ribs that are drawn in the cursor's character or would stop a hole there. It
removes the one whose side is nearest, counting 0 anywhere inside it. A tie goes to the nearest
center, and then to the rib added last. The cursor's line names that rib.

### The schedule
| Columns | What they hold |
|-|-|
| `channel`, `scanner`, `port` | Where the tap's tube plugs in. All count from 1, and there are as many scanners as the channels need |
| `face`, `from_left_mm`, `from_base_mm` | Where to drill, as seen from outside |
| `x_mm`, `y_mm`, `z_mm` | The same point, east, north and up from the base's south-west corner |
| `area_mm2`, `max_area_mm2`, `near_corner`, `too_large` | Its patch, and the limit that applies |
| `too_close_to` | The channel of the nearest tap that's too close, if there is one |

`e` writes at once if the file is missing or empty, or holds exactly what it would write now, what
this run last exported, or the schedule of the layout as this run opened it. It asks before it
replaces any other schedule. `n` or Escape leaves the file alone, and so does `y` if the file has
changed since the question was asked.

A file that doesn't start with a schedule's header line is never replaced. Its lines may end in CR,
LF or CR LF, and a UTF-8 byte order mark may come first. A header that's changed in any other way,
such as by a column for notes, isn't a schedule's.

### Signals
SIGTERM, SIGINT, SIGHUP and SIGQUIT drop any keys that are waiting, and end the program with the work
saved, or printed if it can't be saved. A typed Ctrl-C ends it too, but waits behind earlier keys.

After a signal, the program has 10 s to finish the edit in hand, and gives the last save up to 5 s
of that. So unsaved work can still be lost if one edit takes over 5 s, if the disk or the terminal
has stopped responding, or if the terminal that it would be printed on has been closed. SIGKILL, or
a SIGINT that follows another signal, ends the program at once.

### Speed
Opening a layout, or any edit of it, works out every patch again. With 1,000 taps, that takes about
0.1 s on a 1 m cube, and under 1 s on a 10 m one, however they're arranged and whatever the corner
zone. On the 10 m cube, 4,000 taps take 1 to 3 s, and 8,000 take 3 to 5 s.

### Known limits
- The tower has no setbacks, tapers or roof taps.
- Spacing and clearance are measured from a hole's center, so allow for the drill and the tube.
- The rule for ties can give mirrored taps different areas and flags.
- A new setup moves no tap, even in a corner zone.
- Nothing warns of a face with no taps, which has no patches, or of a schedule that's out of date at
  `q`. `N` doesn't ask first.
- `e` exports what's on the screen, with no warning if the layout's file has changed since you
  opened it.
- Another program's write is lost if it comes in the instant before a save or an export.
- The tap that the keys act on isn't always drawn as `◉` when it shares a character with another.
- A corner zone that's narrower than a character isn't marked until you zoom in.
- A form keeps all that's typed, but shows only the start of an entry of over 16 characters.
- A long path can hide the reason after NOT SAVED or "Not exported", and a short window can hide a
  form's refusal.

### The code
A module's tests are beside it, in a .tests file. NOTES.md has the finer rules.

| Files | What they have |
|-|-|
| src/tower, rib, layout, row, group | The model, and the edits that are allowed |
| src/cells, spacing, survey | Patches and flags, with lemmas for their claims in src/proofs/ |
| src/storage, schedule, plain_file | The layout's file and the schedule's |
| src/app, form | The editor's state, and its forms |
| src/app/ | The editor's actions and messages: cursor, history, taps, rows, ribs, groups, copies, forms and export. model.tests has a plain model of it all |
| src/sheet, drawing, view | The screen and the keys |
| src/main | Starting, saving as you work, and ending |
| src/scenarios/ | Tests of opening, saving, exporting and signals, on a simulated machine |
| src/helpers.tests, desk.tests | Layouts for tests, and an editor for them to type into |
| test/ | Scripts that run the built program. The Python ones share editor.py |
