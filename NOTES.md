# Notes

## Rules that must always hold
1. Every tool goes into its own pocket, with the clearance that I chose all round it.
2. Pockets and notches leave the thickness of foam that I chose, or the thin spot is marked.
3. Every tool has room for my finger in a notch that's alongside it, which the template really cuts,
   or I'm told that it can't be lifted out.
4. If a tool fits in another's pocket, however it's turned or flipped, I'm told.
5. Every mix-up that I'm shown is real: the tool lies wholly inside that pocket.
6. The template cuts exactly what was checked, at its true size. So does the trial page.
7. My drawings aren't lost. No window writes over another's work, or over a file that it can't read.
   If I quit and my drawer isn't in drawer.json, or the template isn't for it, I'm told, and I get
   my drawer.
8. I'm told of every drawing that's in pieces, and of no other.
9. A widened notch hides no thin spot and no mix-up.
10. A mix-up shows as accepted only if I accepted that tool in that pocket, with the same drawings,
    square and clearance, and it's no more dangerous now.
11. I'm told that the drawer can look full exactly when it can.
12. Ranking and accepting never drop a mix-up or change a cut.
13. The trial page is for the tool that I chose, as it is when I press `T`. Writing it changes no
    tool, size or acceptance, and is no step for undo.
14. Old warnings are never shown as current.

## Other rules

### Sizes and drawings
- Sizes are whole squares. A square is 1 to 100 mm, the drawer up to 1,000 squares each way, the
  clearance 0 to 50, and the thickness and the notch 1 to 50.
- A silhouette can't leave the drawer, and the drawer can't shrink past one.
- A name or a reason is trimmed, and refused if it's blank or can't be printed. Two tools can't have
  the same name, even in different cases.
- A new drawing starts below the tools, or in the middle if there's no room there. A copy goes below
  its original, and stops at the drawer's edge.
- Esc keeps a drawing, as Enter does. A box isn't part of it until `b` or `d` fills it, so Enter drops
  one that's still open.
- Squares that touch at a side or a corner are one piece. A drawing in several is still saved, cut
  and checked as drawn.

### Cuts and notches
- Distances are straight lines between the nearest points of two squares.
- Pockets may be too close, or overlap. That's marked, on the template too, and never refused.
- Cuts go right through, so foam that one encloses, as inside a ring or behind a notch that closes a
  jaw, counts as cut away. Another tool that lies there is marked as a thin spot, and a sliver there
  is no longer one.
- A tool has one notch, which is measured from its side, and so includes the clearance. If the
  clearance is as wide as the notch, that may be inside an outline, even one that's crowded on every side.
- A notch goes as near as it can to where its tool balances, without leaving a sliver or closing a
  jaw. If every free place does one or the other, it closes a jaw before it leaves a sliver.
- Tools get their notches in order. One that has no free place gets a single try at moving the notches
  in its way to other free places, and nobody loses theirs. No chain of notches is moved, and the
  try isn't repeated once other notches have moved, so the search errs toward a warning.

### Mix-ups and acceptances
- Each tool and wrong pocket has one mix-up, even if the two tools are identical. Its fit avoids the
  notch if it can, and then a flip.
- Accepted mix-ups count toward the drawer looking full, and so do those that use a notch.
- Likeness is the smaller pocket's squares as a percentage of the larger's, rounded down. Notches
  don't count, and foam that a pocket encloses does. Mix-ups that rank alike are in the tools' order,
  by the tool and then by the pocket.
- `a` accepts a mix-up one way round, or withdraws that for good. `A` is refused on one that's
  accepted. Each is one step for undo, and leaves the same row number chosen.
- The last reason that was used in this run is offered, even after an undo.
- An acceptance is kept, even while its fit is gone, until it's withdrawn or replaced or either tool
  is removed. It outlasts moving, turning, flipping and renaming, and a copy has none. While it
  doesn't cover its mix-up, that says "Changed since it was accepted".

### The screens
- Drawings that are in pieces are listed first, in the tools' order, and mix-ups last.
- The list of tools gives the first word that applies of "pieces", "thin", "stuck" and "mix-up".
  The last is only for a tool that goes in the wrong pocket, in a mix-up that's open.
- The counts end with the tools in pieces, and say "8 mix-ups (3 accepted)", only if there are any of
  those. They lose their warning color once the only problems are accepted mix-ups. To make room for
  them, the title cuts the drawer's size short, and then takes a second row.
- Below its sentence, a mix-up gives its likeness, and a shortest round of moves that leaves the drawer
  looking full, or "It leaves a pocket empty." If the screen is short of room, the advice gives way.
  Then the round, the reason and the sentence are cut short with "…", in that order, to no fewer than
  three rows each.
- The screens scroll to the chosen tool, the fit, the marks or a smallest piece, even in a pocket
  that's too large to show.
- A name that's too long for the list of tools loses its middle, and keeps at least six characters
  at its end. Below the sheet it's whole, if the screen is wide enough. The position there is from
  the drawer's edges to the silhouette's leftmost and topmost squares.
- A held key's tool arrives within the time of five single moves, and neither the screen nor Ctrl-C
  waits longer. No key is dropped, each move is one step for undo, and later keys act on the moved
  tool. `p`, `t`, `T` and the problems screen wait for "Checking..." to end.

### The template and the trial page
- On the template, a name is centered on its tool's longest row or column, with any "(no notch)".
  If that needs letters under 2.5 mm, the tool gets a number, and the words go below the sheet. The
  page grows to hold those words and the counts.
- The trial page has the cut centered, with its thin spots of every cause. Its 10 mm margins are
  measured to the middle of the red line. A refusal gives the cut's size, and leaves any earlier
  page. With no tools, `T` does nothing.
- Two lines at the trial page's foot give the name, with any "(no notch)", and the cut's size on the
  page. The first holds 69 letters, where a wide one such as 工 counts as two, and a name that's too
  long for that loses its middle. A cut that's over about 165 mm high is drawn over them.

### Saving
- Acceptances and a drawing that isn't finished are saved too, and an older drawer opens with no
  acceptances. A tool that's renamed by hand in drawer.json loses its own, unless they're edited too.
- A folder with no drawer.json opens as a new drawer, which needs no file until it's changed. If it
  still has none, quitting writes nothing and says nothing, even if an old template is there.
- A window saves only over the drawer that it last opened or saved. Different spacing is no change,
  and a file that comes to hold just what the window shows counts as saved. If a save fails and the
  file can't be read either, the window takes that drawer for its own if it's there at the next read.
- "Not saved" waits for a check that's under way. It goes, and saving resumes, once the file is put
  back or the disk works again.
- `t`, `T` and quitting save the drawer first, and write nothing if they can't, even if I changed
  nothing. Quitting also prints the drawer, and exits with 1, if it can't write the template and the
  list, or if drawer.json changes while it writes them.
