# Wind Model Tap Layout
A full-screen terminal program for placing pressure taps on the unfolded faces of a model tower. It
shows the patch of wall that each tap stands for, flags patches that are too large and taps that are
too close inside the model, and exports a schedule for drilling and connecting them.

    stet build
    tmp/main tower.json taps.csv

The layout is saved in tower.json as you work, and `e` exports the schedule to taps.csv. If you
edit tower.json by hand, it has to keep all ten settings, or it isn't opened.

## A first layout
With a new file:
1. `s` Tab Tab `120` Enter makes the tower 120 mm high. That form has the limits too.
2. `v` `40` Enter adds an upright rib, and `f` `60` Enter adds a floor rib.
3. `r` Enter places a row. `kkk` `r` Enter and `kkkk` `r` Enter place two more above it.
4. Tab `t` puts one tap on the east face, too near the one around the corner.

```text
100 × 70 × 120 mm · 16 taps · 6 too large · 2 too close · 5 mm/column
              South            East             North            West
  120 ┌━━───────────────━━┬━━─────────━━┬━━───────────────━━┬━━─────────━━┐
      │··▕···▕║···▕···▕···│·············│                   │             │
  100 │··▕···▕║···▕···▕···│·············│                   │             │
      │··▕···▕║···▕···▕···│·············│                   │             │
      │●·▕··●▕║·●·▕·●·▕··!│!············│                   │             │
      │··▕···▕║···▕···▕···│·············│                   │             │
      │═══════╬═══════════│═════════════│═══════════════════│═════════════│
   50 │  ▕   ▕║   ▕   ▕   │·············│                   │             │
      │● ▕  ●▕║ ● ▕ ● ▕  ●│·············│                   │             │
      │  ▕   ▕║   ▕   ▕   │·············│                   │             │
      │  ▕   ▕║   ▕   ▕   │·············│                   │             │
      │● ▕  ●▕║ ● ▕ ● ▕  ●│·············│                   │             │
    0 └━━───────────────━━┴━━─────────━━┴━━───────────────━━┴━━─────────━━┘
East, 5 across, 80 up
Tap 16 (port 1:16) at 5, 80 · 8400 mm², over the corner limit of 600
Tap 15 on the south face is 2.8 mm from it inside, and the minimum is 8.
```

On a terminal, each patch also has a color and a full outline. Those that are too large are red and
dotted, and a tap that's too close to another is a yellow `!`.

## Keys
| Key | What it does |
|-|-|
| arrows or `h` `j` `k` `l` | Moves the cursor by a character, or with Shift by 1 mm |
| PgUp, PgDn, Tab, Shift-Tab | Moves it by ten rows, or to another face |
| `g`, `n` | Goes to an exact point, or to the next flagged tap |
| `+` `-` | Zooms |
| `t` or Space | Places a tap |
| `r`, `R` | Starts a row across the face, or up it. The cursor is its other end, `[` and `]` set the count, and Enter places it |
| `m`, `x`, `c` | Moves, removes or changes the channel of the nearest tap on this face, which is drawn as `◉` |
| `w` | Selects the nearest tap's level, then its column, then its face. `x`, `m` and `C` then remove, move or copy that group, and `c` gives it its channels |
| `N` | Renumbers all channels, face by face from the top down |
| `v`, `f`, `X` | Adds an upright or a floor rib, or removes the rib at the cursor |
| `s` | Sets the tower's size, the limits and the ports on a scanner |
| `u`, `U` | Undoes or redoes |
| `e`, `?`, `q` | Exports, shows the keys, or saves and quits |

While a row is being laid, a step that arrives on the screen row of its first hole takes that hole's
exact height, and so does PgUp or PgDn. A step that arrives on its screen column takes its exact
distance across. While `m` moves a tap, the same goes for the tap's old place.

## Levels, columns and faces
`w` selects the nearest tap's level, which is every tap at its height on all four faces. Another `w`
selects its column on this face, and a third the whole face. The group's taps are drawn as `◆`, or
as `‼` if they're too close to another.

| Key | For a level or a column | For a face |
|-|-|-|
| `x` or Delete | Removes it | Removes its taps |
| `m` | Asks for its new height or distance across. All of its taps move and keep their channels, or none moves | A face can't be moved |
| `C` | Asks where the last copy goes, and how many copies. They're spaced as a row's holes would be, with the original as the first | Asks for another face, `s`, `e`, `n` or `w`, or `a` for all three |
| `c` | Asks for its first channel. Its taps get that one and those after it, in the schedule's order | The same |
| Escape | Ends the selection | Ends the selection |

A copied hole that can't be drilled, or already has a tap, is left out and never shifted. The
message counts those and names the first. One `u` undoes a whole copy, move, removal or
change of channels.

A copy to another face keeps its heights, and left stays left as seen from outside. A tap in a
corner zone keeps its distance from that edge, and any other keeps its proportion of the stretch
between the zones. If either face has no such stretch, each keeps its proportion of the whole width.

With a new file, this makes twelve levels of 20 taps:
1. `r` Enter places a row on the south face.
2. `w` `w` `w` `C` `a` copies that face to the other three.
3. `w` `C` `384` Tab `11` Enter copies the level every 34 mm, up to 384.

`c` gives a group a run of channels with no gaps, which may go on from one scanner to the next. The
run can include the group's own channels, and those that it gives up are free for new taps. If a tap
outside the group has one of the run's channels, the form names it and nothing changes.

So to put three of those twelve levels on each scanner, start with the top one, which has the
highest channels. `w` `c` `233` Enter moves it out of the way of the next. Going down, the others
start at 213, 193, 169, 149, 129, 105, 85 and 65, and the lowest three stay as they are.

## Ribs
A rib has no depth, and an upright blocks only the face that it's entered on. So enter a corner
post, or a web across the model, as an upright on each face that it touches. Otherwise a hole in the
other face can run into it, and isn't refused.

For a 10 mm post in the south-east corner of a tower that's 114 mm wide, with 3 mm walls, type
`v` `106` Tab `10` Enter on the south face, and `v` `8` Tab `10` Enter on the east face.

`X` chooses among the ribs that are drawn in the cursor's character or would stop a hole at the
cursor. It removes the one whose side is nearest, counting 0 anywhere inside it. A tie goes to the
nearest center, and then to the rib added last. The cursor's line names that rib.

## The schedule
It has a line for each tap, face by face from the top down.

| Columns | What they hold |
|-|-|
| `channel`, `scanner`, `port` | The tap's channel, and where its tube plugs in. All count from 1 |
| `face`, `from_left_mm`, `from_base_mm` | Where to drill, as seen from outside |
| `x_mm`, `y_mm`, `z_mm` | The same point, east, north and up from the base's south-west corner |
| `area_mm2`, `max_area_mm2`, `near_corner`, `too_large` | Its patch, and the limit that applies |
| `too_close_to` | The channel of the nearest tap that's too close, if there is one |

`e` writes at once if the file is missing or empty, or holds exactly what it would write now, what
this run last exported, or the schedule of the layout as this run opened it. For any other schedule,
such as one with your notes or another tower's, it asks first:

```text
Replace the schedule? It has 3 lines, and this layout has 2 taps.
y replace it  n leave it alone
```

Escape also leaves it alone, and so does `y` if the file has changed since the question was asked. A
file that doesn't start with a schedule's header line is never replaced. Its lines may end in CR, LF
or CR LF, and a UTF-8 byte order mark may come first, as a spreadsheet saves it. A header that's
changed in any other way, such as by a column for notes, isn't a schedule's.

## What's proved
The proofs cover the rules below, and not the keys or the screen. So throughout, it's only tested
which edit a key makes, that a form offers the right numbers and uses those that are typed, and that
the editor keeps each edit as one step of undo. The screen is only tested too: its colors, marks,
counts and messages, and which tap or channel a refusal names. The editing keys are compared with a
plain model, on generated sequences.

The proofs don't rule out a crash. Where a number or an index isn't proved to be in range, it's
checked as the program runs.

**Patches and flags**
- A patch's area is the number of 1 mm cells on its face that are nearest to its tap, among the taps
  on that face. So none wraps around a corner. A tied cell goes to the higher tap, or the left one.
- The patches on a tapped face add up exactly to its area.
- A patch counts as too large just when it's over the usual limit, or has a cell in a corner zone
  and is over the corner limit.
- A tap counts as too close just when the inner end of its hole is less than the minimum spacing
  from another's, on the same face, around a corner or across the model. The nearest is named.

A hole has no diameter here. The spacing and the clearance are measured from its center, so allow
for the drill and the tube when you set them.

**Edits**
- No two taps share a channel, a scanner port or a hole. Every hole is at least the clearance from
  the ribs entered on its face, the floor ribs, the neighboring walls, the roof and the base. The
  taps stay in order, face by face from the top down. That holds after any edit, and for a file that
  was edited by hand.
- Placing, moving or reconnecting a tap, or adding a rib, is refused just when it would break one of
  those rules or put a rib's center outside the tower, and then the layout is as it was.
- Those edits, and removing a tap or a rib, leave every other tap and rib and the setup alone.
  Renumbering changes only channels, and a new setup keeps every tap and rib.
- Removing the rib at the cursor never takes one that the cursor is outside while leaving one that
  it's inside, and always takes one if a rib would stop a hole there. The rest of that choice is
  only tested.
- A new tap takes the lowest free channel, and so do a row's taps.
- A row gets a tap at each of its spots that can be drilled, and nowhere else. Where its spots fall
  is only tested.
- Undo brings back the layout from before an edit, and redo the one from after it.

**Groups**
- Removing a group removes just its taps.
- A level or a column moves whole or not at all, and is refused just when an edge, a rib or another
  tap is in the way of one of its taps. They keep their channels, and nothing else changes.
- A copy only adds taps. Each of its holes gets a tap if it can be drilled, or else is counted as
  left out, and no other spot gets one. No channel below a new tap's is left free. Once the form has
  accepted its numbers, a copy is refused just when it would try more than 2,000 holes.
- A copy to another face puts each hole where "Levels, columns and faces" says, to the nearest
  millimeter. A half goes toward the nearer edge, or left from the exact middle.
- The copies of a level or a column are within half a millimeter of an even spacing. Which way a
  half goes is only tested.
- A group's taps get the channels from the first one on, in the schedule's order and with no gaps,
  or nothing changes. That's refused just when a tap outside the group has one of them, or the last
  is too large to be a channel. No other tap's channel changes, no tap moves, comes or goes, and
  every patch keeps its area.

It's only tested which group `w` selects, which faces or places `C` copies to, and the order in
which a copy's holes are tried and get their channels.

**The schedule**
- It has one line for each tap, in order, with that tap's position on its face and in the model, its
  channel, scanner and port, its patch's area and limit, and its flags.
- No two lines have the same point or the same port, and a tapped face's lines add up to its area.

That's proved of each line's values. The CSV text, with its header and the order of its columns, is
only tested, against a slow model that measures every cell.

**Opening a layout**
- The text that's saved for a layout, or printed if it can't be saved, reads back as exactly that
  layout.
- Once a file's settings, ribs and taps have been read, they're refused just when a tap or a rib
  breaks a rule under "Edits". Otherwise all are kept, though a rib that's listed twice counts once.

It's only tested that a good file does open in the editor, that a hand-edited one is read as it's
written, and that one with a missing setting is refused.

**Saving and exporting**
- A save goes ahead only if it finds no file, or what this run read or wrote.
- An export goes ahead only if it finds no file, an empty one, or one that starts with a schedule's
  header line. Picking out that line is only tested.
- Without a yes, an export replaces only an empty file, what it's about to write, what this run last
  exported or the schedule that it remembered at the start. That this is the opened layout's
  schedule is only tested.
- With a yes, it replaces only exactly the contents that the yes was for. It's only tested that `e`
  asks just when it should, that only `y` gives a yes, and that the yes is for what it asked about.
- Nothing but opening, saving and exporting touches a file. A save or an export checks that it isn't
  about to read a pipe or a device.
- After a save has failed, no layout counts as saved, even one that undo brings back.
- When you quit, the exit code is 0 only if the last save succeeded. If there's work to lose,
  that means that the layout has just been written, or just been seen in the file.

It's only tested that the layout on the screen is the one that's saved, exported or printed, that
it's saved as you work, that the top line warns when it isn't, that an export never takes the
layout's own name, that a signal ends with the work saved or printed, and that a kill, a power cut,
a failing disk or another editor leaves a whole file.

Two things aren't noticed. Another program's write is lost if it comes in the instant before a save
or an export replaces the file. And `e` exports what's on the screen, with no warning if the
layout's file has been changed since you opened it.

## Signals
SIGTERM, SIGINT, SIGHUP and SIGQUIT end the program with the work saved, or printed if it can't be
saved. Keys that are still waiting are dropped, however many there are.

The program has 10 s for that. It finishes the edit in hand, and gives the last save up to 5 s. So
the work since the last good save can still be lost if one edit takes over 5 s (see "Speed"), if the
disk or the terminal has stopped responding, or if the terminal that it would be printed on has been
closed. SIGKILL, or a SIGINT that follows an earlier signal, ends it at once.

## Speed
Each edit works out every patch again. With 1,000 taps, that takes about 0.1 s on a 1 m cube, and
under 1 s on a 10 m one, however they're arranged and whatever the corner zone. On the 10 m cube,
4,000 taps take 1 to 3 s, and 8,000 take 3 to 5 s. Opening a layout, a copy, or a group's change of
channels takes about as long as any other edit on its result.

## The code
| In src/ | What it has |
|-|-|
| tower, rib, layout, row, group | The model, and the edits that are allowed |
| cells, spacing, survey | Patches and flags |
| storage, schedule, plain_file | The two files |
| app, form | The editor's state |
| sheet, drawing, view, main | The screen and the keys |
| proofs/ | Lemmas for the survey's claims |
