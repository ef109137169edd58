# Reviews

## 2027-01-08, at a3782b0
Three bugs, none of them in the cuts, the thin spots or the mix-ups. All were seen in the built
program, on a terminal of 80 by 24. "The four bars" is the drawer of TICKET.md's cases 1 to 4.

### Bugs
1. **Quitting can leave an old template beside a newer drawer, without a word.**
   - Input: open the four bars and press `t`. Press `L` twice, which moves Punch 50 mm, and wait a
     second. With the program still open, change "Drift" to "Awl" in drawer.json. Press `q`.
   - Right: README.md says that quitting writes template.svg and mix-ups.txt. So either they're
     written, or she's told that they weren't, as `t` tells her. She cuts foam from that file.
   - Seen: no warning on the screen, nothing printed, and exit code 0. drawer.json has Punch in
     column 18. template.svg is byte for byte the earlier one, with Punch in column 8.
2. **Holding an arrow key on a 1 mm grid freezes the program for minutes.**
   - Input: squares of 1 mm, a drawer of 1000 by 700, clearance 1, thickness 10 and notch 20. It has
     40 round sockets: number i, from 0, is 16 + i / 2 squares across, with its left at
     30 + 70 * (i % 10) and its top at 30 + 70 * (i / 10). Choose the last, and hold Down for 10 s,
     at 30 keys a second, to move it 300 mm.
   - Right: the tool is there within a few seconds of letting go. README.md allows 0.5 s for a move,
     and the layout at the far end takes no longer than that.
   - Seen: it took 140 s, and the screen stood still for over 80 s at a stretch. After a hold of 5 s,
     Ctrl-C took 54 s to end the program. Closing the terminal during the wait dropped the moves that
     hadn't been shown and wrote no outputs, so an earlier template.svg no longer matched drawer.json.
3. **Undoing a removal can change which tool is chosen.** This one is small, since the screen shows it.
   - Input: open the four bars. Press `x` to remove Punch, Tab twice to choose File, `u`, and `T`.
   - Right: the page is File's, since "the trial page is for the tool that I chose". Going to Punch,
     which came back, would be fair too.
   - Seen: "Wrote trial.svg for Chisel.", which she neither left chosen nor brought back.

### For the owner to decide
These are gaps that NOTES.md names. Each behaves as it says.
- **A tool of 300 mm gets no trial page.** A rule of 60 by 5 squares is refused as 310 x 50 mm, and the
  last tool's trial.svg stays. Many hammers and ratchets are that long. This is NOTES.md's open question.
- **A tall cut runs through the trial page's words.** A block of 50 by 32 squares has its red line
  197.5 mm down the page, along the foot of "Print at 100%. The cut is 260 x 185 mm.", and its left
  side crosses both lines. Those words are how she checks the print's scale.
- **Work is lost if a second window is closed.** Open one drawer twice, and move a tool in the first.
  A tool that's then drawn in the second is flagged "Not saved", and can only be had as the JSON that
  quitting prints. If that terminal is closed instead, it's gone. Should it be kept in a file?

### Tried, and found right
- 500 random drawers on seven grids, with the three outputs read back by a separate model: pockets,
  enclosed foam, 3,745 mix-ups, likeness, looking full, and the chosen tool's thin spots at the edge
  and at its neighbors. Each trial page's outline, turn, centering, words and refusal agreed too.
- 400 runs of 300 random keys, each reopened afterwards. Ten screens and zooms, shrunk to 2 by 2.
- Names with markup, U+FFFF, Chinese, Hindi, Arabic, emoji and 300 accents. Both pictures stay valid XML.
- Pasting, and keys in a burst, such as a rename followed at once by `T` and `u`.
- Closing the terminal just after a move, and in the middle of a drawing. Both are saved.
- A drawer.json that's empty, cut short, doubled or invalid is refused and left alone. So is one that's
  a link out of its folder. A linked folder works, and a folder in an output's place is reported.
- Drawers of up to 200 tools, and the largest clearance, thickness and notch. No move took over 1.1 s.

Not tried: drawing the pictures in a viewer, or printing them.
