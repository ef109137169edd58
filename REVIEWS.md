# Reviews

## 2027-01-08, at a3782b0
Three bugs, none of them in the cuts, the thin spots or the mix-ups. All were seen in the built
program, on a terminal of 80 by 24. "The four bars" is the drawer of TICKET.md's cases 1 to 4.

### Bugs
1. **Quitting can leave an old template beside a newer drawer, without a word.**
   - Input: open the four bars and press `t`. Press `L` twice, which moves Punch 50 mm, and wait a
     second. With the program still open, change "Drift" to "Awl" in drawer.json. Press `q`.
   - Right: README.md says that quitting writes template.svg and mix-ups.txt. So either they're
     written, or she's told that they weren't, as `t` tells her. She cuts foam from that file.
   - Seen: no warning on the screen, nothing printed, and exit code 0. drawer.json has Punch in
     column 18. template.svg is byte for byte the earlier one, with Punch in column 8.
2. **Holding an arrow key on a 1 mm grid freezes the program for minutes.**
   - Input: squares of 1 mm, a drawer of 1000 by 700, clearance 1, thickness 10 and notch 20. It has
     40 round sockets: number i, from 0, is 16 + i / 2 squares across, with its left at
     30 + 70 * (i % 10) and its top at 30 + 70 * (i / 10). Choose the last, and hold Down for 10 s,
     at 30 keys a second, to move it 300 mm.
   - Right: the tool is there within a few seconds of letting go. README.md allows 0.5 s for a move,
     and the layout at the far end takes no longer than that.
   - Seen: it took 140 s, and the screen stood still for over 80 s at a stretch. After a hold of 5 s,
     Ctrl-C took 54 s to end the program. Closing the terminal during the wait dropped the moves that
     hadn't been shown and wrote no outputs, so an earlier template.svg no longer matched drawer.json.
3. **Undoing a removal can change which tool is chosen.** This one is small, since the screen shows it.
   - Input: open the four bars. Press `x` to remove Punch, Tab twice to choose File, `u`, and `T`.
   - Right: the page is File's, since "the trial page is for the tool that I chose". Going to Punch,
     which came back, would be fair too.
   - Seen: "Wrote trial.svg for Chisel.", which she neither left chosen nor brought back.

### For the owner to decide
These are gaps that NOTES.md names. Each behaves as it says.
- **A tool of 300 mm gets no trial page.** A rule of 60 by 5 squares is refused as 310 x 50 mm, and the
  last tool's trial.svg stays. Many hammers and ratchets are that long. This is NOTES.md's open question.
- **A tall cut runs through the trial page's words.** A block of 50 by 32 squares has its red line
  197.5 mm down the page, along the foot of "Print at 100%. The cut is 260 x 185 mm.", and its left
  side crosses both lines. Those words are how she checks the print's scale.
- **Work is lost if a second window is closed.** Open one drawer twice, and move a tool in the first.
  A tool that's then drawn in the second is flagged "Not saved", and can only be had as the JSON that
  quitting prints. If that terminal is closed instead, it's gone. Should it be kept in a file?

### Tried, and found right
- 500 random drawers on seven grids, with the three outputs read back by a separate model: pockets,
  enclosed foam, 3,745 mix-ups, likeness, looking full, and the chosen tool's thin spots at the edge
  and at its neighbors. Each trial page's outline, turn, centering, words and refusal agreed too.
- 400 runs of 300 random keys, each reopened afterwards. Ten screens and zooms, shrunk to 2 by 2.
- Names with markup, U+FFFF, Chinese, Hindi, Arabic, emoji and 300 accents. Both pictures stay valid XML.
- Pasting, and keys in a burst, such as a rename followed at once by `T` and `u`.
- Closing the terminal just after a move, and in the middle of a drawing. Both are saved.
- A drawer.json that's empty, cut short, doubled or invalid is refused and left alone. So is one that's
  a link out of its folder. A linked folder works, and a folder in an output's place is reported.
- Drawers of up to 200 tools, and the largest clearance, thickness and notch. No move took over 1.1 s.

Not tried: drawing the pictures in a viewer, or printing them.

## 2027-01-08, at 004c669
A second look at the same code, where the review above didn't go. Its bugs are still open. There are
three more, and again no missed thin spot or mix-up. All were seen in the built program, on a terminal
of 80 by 24.

### Bugs
1. **A window that was refused for being out of date later writes over the other's work.**
   - Input: open the four bars in two windows, A and B, and leave a second between keys. Press `L` in B.
     In A, press `L`, `L`, Tab and `x`, which removes Drift. A says "Not saved: someone else has changed
     drawer.json". So go to B and make the second move there, with `L`. Press `q` in B.
   - Right: drawer.json has B's four tools. NOTES.md: "If someone else changes drawer.json during a run,
     it isn't written over."
   - Seen: just after B's move, with no key pressed in A, A wrote its own drawer over B's. B showed no
     warning, and quit with exit code 0 and no outputs. drawer.json has no Drift. It happens when B saves
     a drawer that A once failed to save, as when she repeats her steps in the window that works.
2. **Alt-F in a name closes the box and flips the tool, and further typing can remove it.**
   - Input: a drawer whose first tool is the L shape `#.....`, `#.....`, `######`. Press `N`, Home and Alt-F,
     the usual key for "forward a word". Or, on the four bars, press `N` and Alt-B, and type "Hex ".
   - Right: the cursor moves by a word, as `stet doc term_ui.text_input` says for this field, or nothing
     happens. Editing a name shouldn't change a pocket.
   - Seen: the box closed, and the L was saved as its mirror image, with no message. In the second case
     the `x` removed Punch, and the space then cleared "Removed Punch. Press u to undo." Quitting saved
     three tools. Both show on the screen, and `u` is there until she quits.
3. **A tool "can't be lifted out" though moving one notch aside would free it.** This one is small: it errs
   toward a warning, and came up in 2 of 6,000 tight drawers.
   - Input: the usual sizes, in a drawer of 28 by 29 squares. Six solid blocks, in this order, as left, top,
     width and depth: A 17, 19, 3, 6; B 8, 5, 3, 3; C 3, 24, 5, 2; D 16, 3, 3, 7; E 3, 14, 3, 3; F 10, 12, 2, 4.
   - Right: all six have a notch. NOTES.md: "A notch is moved aside if that gives another tool its only
     place, and nobody loses theirs." It excuses a chain, but here only C's has to move, from column 3 and
     row 20 to column 8 and row 22. With F listed before E, the program finds just that, and the cuts for
     A, B, D and F are the same.
   - Seen: "E can't be lifted out: no place was found for a notch."

### For the owner to decide
- **Saved work can be lost without a warning if drawer.json is replaced.** Open the file in an editor, draw a
  new tool in the program, and then save the editor's older copy. The screen still shows the tool, and `q`
  exits with 0 and prints nothing, so the drawing is gone. Deleting the file loses the whole drawer the same
  way. This is a worse end to the first review's bug 1. Should she be warned, and get the JSON?
- **A notch may touch its tool for only 1 mm.** README.md asks for one square. Take squares of 1 mm, a drawer
  of 141 by 86, clearance 2, thickness 10 and notch 20, with a bar of 100 by 10 at 12, 64 and a block of 87
  by 16 at 12, 34. The bar's notch is off its corner, along its last millimeter, and no problem is reported.
  A finger could hardly lift it there. Should a notch need some least length of the tool's side?
- **A fit on the slant isn't reported,** as README.md says. At the usual sizes, a scriber of 90 by 5 mm and a
  block of 60 by 60 give "0 mix-ups". By measurement, the scriber lies corner to corner in the block's pocket.
- **Undo grows with the acceptances.** With 40 tools and 780 accepted mix-ups, memory rose by about 255 MB for
  each 1,000 moves, from 7 MB to 790 MB after 3,000. The moves stayed quick.

### Tried, and found right
- Real shapes on a 1 mm grid: wrenches, pliers, a hacksaw, a caliper, a toothed blade, and a 600 mm square with
  39 sockets. Opening, a move and quitting each took 0.5 s at most. Tracing that square with the pen took 1.3 s.
- In those 6,000 drawers, wherever a tool had no notch, the others' were read back from the template. Each
  was in a place that a separate model allows, and the list named just the tools that had none.
- Folders that are nested and new, or have `..`, spaces, accents or `[1]*` in their names. `-`, and drawer.json
  given as the folder, are refused.
- A drawer.json with an unknown field or a repeated key is refused. One with a byte-order mark and CRLF opens.
- Arrows, Tab and command letters in the name and reason boxes, and Esc or Ctrl-C halfway through a reason.
- Ctrl-Z just after a move, and then closing the terminal. The move is saved, and both outputs are written.

Not tried: a viewer or a printer, a full disk, or a folder that can't be written.
