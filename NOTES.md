# Notes

## Open questions about the spec
- **Should quitting warn of an old template in a folder that has no drawer.json?** That folder opens as
  a new drawer, and quitting at once says nothing and leaves the template there. Rule 15 could be read
  as asking for a warning, but there's no drawer to hand back yet.

## Rules that must always hold
1. Every tool goes into its own pocket, with the clearance that I chose all round it.
2. Pockets and notches leave the thickness of foam that I chose, or the thin spot is marked.
3. Every tool has room for my finger in a notch that's alongside it, which the template really cuts,
   or I'm told that it can't be lifted out.
4. If a tool fits in another's pocket, however it's turned or flipped, I'm told.
5. Every mix-up that I'm shown is real: the tool lies wholly inside that pocket.
6. The template cuts exactly what was checked, at its true size. So does the trial page.
7. My drawings aren't lost, and a file that the program can't read is never written over.
8. I'm told of every drawing that's in pieces, and of no other.
9. A widened notch hides no thin spot and no mix-up.
10. A mix-up shows as accepted only if I accepted that tool in that pocket, with the same drawings,
    square and clearance, and it's no more dangerous now.
11. I'm told that the drawer can look full exactly when it can.
12. Ranking and accepting never drop a mix-up or change a cut.
13. The trial page is for the tool that I chose, as it is when I press `T`.
14. Writing the trial page changes no tool, size or acceptance, and is no step for undo.
15. If I quit and my drawer isn't in drawer.json, or the template isn't for it, I'm told, and I get
    my drawer.
16. No window writes over another's work.
17. Old warnings are never shown as current.

## Other rules
- Distances are straight lines between the nearest points of two squares.
- The chosen thickness also applies at the foam's edge, and inside one pocket, as between jaws.
- Cuts go right through, so foam that one encloses, as inside a ring, counts as cut away.
- One notch is enough for a tool.
- If the notch is larger than the clearance, it has a square outside its own pocket, even for a real
  ring. Foam that the pocket encloses counts as pocket. A tool with no such place has no notch.
- If the clearance is as wide as the notch, it has room for a finger, so the notch may be inside an
  outline. An outline that's crowded on every side then gets a thin spot, and still has its notch.
- A notch is measured from the tool's side, so it includes the clearance. It goes as near as it can
  to where the tool balances, without leaving a sliver or closing a jaw.
- If every free place does one or the other, a notch closes a jaw before it leaves a sliver. The foam
  behind it then counts as cut away, so another tool that lies there is marked as a thin spot.
- A sliver that the chosen notch leaves in its own cut is cut away as part of the notch. So is any
  sliver or enclosed foam that this leaves, and nothing more.
- Squares that would be a sliver without any notch stay uncut and are marked. But if a notch or its
  widening encloses them, they fall out, and then they're no longer a thin spot.
- The widened cut is what's shown, cut, tried for mix-ups and measured. Notches are placed as plain
  squares, so a widening can come too near another cut, and is then marked.
- A notch is moved aside if that gives another tool its only place, and nobody loses theirs. The
  search needn't move a chain of notches, since it errs toward a warning.
- Pockets may be too close, or overlap. That's marked, on the template too, and never refused.
- A silhouette can't leave the drawer, and the drawer can't shrink past one.
- Squares that touch at a side or a corner are one piece. A drawing in several is a problem, but is
  still saved, cut and checked as drawn. These problems come first, in the tools' order, and the
  screen scrolls to a smallest piece.
- The list of tools gives the first word that applies of "pieces", "thin", "stuck" and "mix-up".
  The last is only for the stray tool of an open mix-up.
- The counts end with the tools in pieces, only if there are any. To make room for the counts, the
  title cuts the drawer's size short, and a narrow drawer's template gets a wider page. Counts
  that are wider than the screen take a second row.
- The counts say "8 mix-ups (3 accepted)", with the brackets only if there are any. They lose their
  warning color once the only problems are accepted mix-ups.
- A notch counts in a mix-up, which is then reported as using the notch.
- Two identical tools are reported as mix-ups.
- Each tool and wrong pocket has one mix-up. Its fit avoids the notch if it can, and then a flip.
- A mix-up can look full if the displaced tool fits another pocket, and so on round, until one fills
  the stray tool's. Accepted mix-ups count in a round, and so do those that use a notch.
- Likeness is the smaller pocket's squares as a percentage of the larger's, rounded down. Notches
  don't count, and foam that a pocket encloses does.
- Mix-ups follow the other problems. Open ones come first, then those that can look full, then higher
  likeness, and then the tools' order, by the stray tool and then the pocket.
- Below its sentence, a mix-up gives its likeness, and a shortest round or "It leaves a pocket empty."
  If the screen is short of room, the advice gives way. Then the round, the reason and the sentence
  are cut short with "…", in that order, to no fewer than three rows each.
- On the problems screen, `a` accepts an open mix-up, one way round, or withdraws an acceptance for
  good. `A` accepts the chosen open mix-up and every open one after it, and is refused on one that can
  look full or is accepted. Each is one step for undo, and leaves the same row number chosen.
- A reason is trimmed, and refused if it's blank or, like a name, can't be printed. The last one that
  was used in this run is offered, even after an undo.
- An accepted mix-up is open again, as "Changed since it was accepted", while either drawing, the
  square or the clearance differs from then, or it can look full and couldn't then. Moving, turning
  and flipping are no difference.
- An acceptance is kept, even while its fit is gone, until it's withdrawn or replaced or either tool
  is removed. A renamed tool keeps its acceptances, and a copy or a new tool has none.
- Acceptances are saved with the drawer, and an older drawer opens with none.
- A tool that's renamed by hand in drawer.json loses its acceptances, unless they're edited too.
- A held key's tool arrives within the time of five single moves, and neither the screen nor Ctrl-C
  waits longer. No key is dropped, each move is one step for undo, and later keys act on the moved tool.
- If a key comes before a change has been checked, the counts say "Checking...", and the screen shows
  just the tools. `p`, `t`, `T` and the problems screen wait for the check.
- The screens scroll to the chosen tool, the fit or the marks, even in a pocket that's too large to show.
- A name that's too long for the list of tools loses its middle, and keeps at least six characters
  at its end.
- While I arrange, the chosen tool's whole name is shown, if the screen is wide enough, and always its
  position: from the drawer's edges to the silhouette's leftmost and topmost squares.
- On the template, a name is centered on its tool's longest row or column, with any "(no notch)".
  If that needs letters under 2.5 mm, the tool gets a number, and the words go below the sheet.
- The trial page is one A4 sheet lying sideways, with nothing within 10 mm of its edges, measured to
  the middle of the red line. It has just the chosen tool's cut, centered, and its thin spots of every
  cause. A cut that's deeper than it's wide is turned a quarter right.
- A cut that's over 277 by 190 mm, once it's turned, is refused with its size, and isn't spread over
  pages. Any earlier trial.svg stays.
- Two lines at the trial page's foot give the name, with any "(no notch)", and the cut's size on the
  page. A cut that's over about 165 mm high can reach them, and its line is then drawn over them.
- The first of those lines holds 69 letters, where a wide one such as 工 counts as two. A name that's
  too long for that loses its middle, and "(no notch)" is kept whole.
- Only `T` writes trial.svg, and with no tools it does nothing. Like `t`, it saves the drawer first,
  and is refused if that fails or someone else has changed drawer.json.
- Two tools can't have the same name, even in different cases.
- Sizes are whole squares. A square is 1 to 100 mm, the drawer up to 1,000 squares each way, the
  clearance 0 to 50, and the thickness and the notch 1 to 50.
- Esc keeps a drawing, as Enter does, and one that's unfinished is saved too. Undo lasts for one run.
- Alt with a letter never closes a box or acts as a command. Even Alt-D deletes nothing.
- A box isn't part of a drawing until `b` or `d` fills it, so Enter drops one that's still open.
- If someone else changes, deletes or damages drawer.json, the screen says "Not saved" within two
  seconds. Different spacing is no change, and nor is a new drawer that has no file yet. The warning
  goes, and saving resumes, if the file is put back. A check that's under way finishes first.
- A window saves only over the drawer that it last opened or saved. If the file comes to hold just
  what a window shows, that counts as saved.
- Saving resumes after a disk failure. If a save fails and the file can't be read either, the window
  takes that drawer for its own if it's there at the next read.
- Quitting with a drawer that can't be saved writes no file, even if I changed nothing. It prints the
  drawer as JSON, says that template.svg and mix-ups.txt weren't written, and exits with 1.
- The drawer is also printed, with exit code 1, if quitting can't write those two, or if drawer.json
  changes while it writes them.
