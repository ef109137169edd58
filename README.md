# foam

This terminal program lays out tool-shaped pockets in the foam of a tool drawer, and gives you a
template to cut them from.

On an assembly line, an empty pocket warns that a tool may have been left inside a car. That only
works if each tool goes back in its own pocket. A tool that also fits in another's pocket is called a
*mix-up*. Once it's put back there, the wrong tool seems to be missing. If the other tool then fits a
wrong pocket too, the drawer can even *look full* with its tools in the wrong places.

You draw each tool on a grid and move it into place. The program adds clearance, finds a place for a
finger notch, and marks foam that's too thin. It looks for mix-ups by trying every tool in every other
pocket, turned and flipped. It also warns of a drawing that's in several pieces, since a stray square
can hide a mix-up.

## A first drawer
Build the program, and give it a folder for the drawer. The folder can be empty, or not exist yet.

    stet build
    tmp/main tmp/top-drawer

Then press these keys. `L` is a capital, and `j` and `b` aren't.

| Keys | What they do |
|-|-|
| `n`, `Chisel`, Enter | They name a new tool, and start its drawing. |
| `b`, `LLL`, `j`, `b`, Enter | They draw it as a box of 80 by 10 mm. |
| `n`, `Punch`, Enter | They start a second tool, below the first. |
| `b`, `LL`, `j`, `b`, Enter | They draw it 55 by 10 mm. The top line now ends with "1 mix-up". |
| `p` | This shows the punch lying in the chisel's pocket. |
| `p`, `q` | They go back to the drawer, and quit. |

The folder now has three files. `drawer.json` is your work, which the same command opens again.
`template.svg` is the cutting template, to print at 100%. `mix-ups.txt` lists the problems, with a
picture of each mix-up, and this one says:

    Punch fits in the pocket for Chisel, as it lies.
    Likeness 72%. It leaves a pocket empty.

For a drawer with six tools, run `cp -r example tmp/demo && tmp/main tmp/demo`.

## Using it
Each screen lists its keys at the bottom. `h`, `j`, `k` and `l` work as arrows, and Shift moves five
squares at a time.

1. `s` sets the sizes: the drawer, the clearance, the foam's thickness, the notch and the grid.
   Choose the grid first, since the others and your drawings are measured in its squares.
2. `n` names a new tool and starts its drawing. Space inks a square, `d` puts the pen down or lifts
   it, `b` starts a box and then fills it, `f` fills an outline and `e` erases. Enter finishes.
3. Tab chooses a tool, the arrows move it, `r` turns it, and `f` and `v` flip it. `z` zooms, and `u`
   undoes. Pockets are brown or yellow, notches are green, and thin spots are a red `!`. The chosen
   tool's name and position are below the sheet.
4. `p` goes through the problems. The most dangerous mix-ups come first: those that can leave the
   drawer looking full, and then those whose pockets are most alike. On a terminal without colors,
   press `z` until the view is close, to tell the tool from the pocket.
5. On a mix-up, `a` accepts it with a reason, or withdraws that. `A` accepts it and all the open ones
   after it, unless it can look full. Accepted mix-ups are listed last. One is open again while either
   drawing, the square or the clearance differs from then, or if it can now look full and couldn't.
6. While you arrange, `T` writes `trial.svg`, which has the chosen tool's cut and thin spots on one A4
   page, to try on an offcut. Print it sideways, at 100%. It stays as it is until the next `T`. A cut
   that's over 277 by 190 mm is refused, and never shrunk or spread over pages.
7. `t` writes the template and the list of problems, and so does quitting with `q`.

In a name or a reason, Alt-B and Alt-F move the cursor by a word. Otherwise Alt with a letter does
nothing. A key that comes within a twentieth of a second of Esc may be read as Alt with that key.

With 40 tools, checking a move takes about 0.01 s on the usual 5 mm grid, and up to a second on a 1 mm
one, even with hundreds of acceptances. If you press keys faster, as by holding an arrow, the tool
keeps up, and the screen says "Checking..." in place of the cuts and warnings until you pause.

The drawer is saved as you work. If someone else changes, deletes or damages `drawer.json`, even from
another window, the screen says "Not saved" within two seconds. Quitting then writes no file. It prints
your drawer as JSON, warns that the template and the list may be out of date, and exits with 1.

## What's cut
A tool's *cut* is all that's cut away for it: its pocket, and its notch. A *sliver* is foam that's
thinner than you chose, between two parts of one cut. A notch is *widened* to take away any that it makes.

A notch must touch its tool. It must also have at least half of its columns, rounded up, within the
tool's columns, or half of its rows within the tool's rows. If the tool has fewer than that, sharing
all of them is enough. This goes by the tool's overall extent, whatever its shape: its columns run from
its leftmost square to its rightmost, and its rows likewise. A tool with no such place can't be lifted out.

## Known limits
- Tools are only tried at quarter turns, so one that fits a pocket on the slant isn't reported.
- A tool can be flagged as stuck though moving just one other notch would free it.
- Work that's "Not saved" is lost if its terminal is closed.
- Undo lasts for one run, and undoing a removal can change which tool is chosen.
- Undo takes more memory as acceptances grow: about 70 MB for 300 moves, with 780 accepted.

## What's proved
`stet prove` shows that these hold for every drawer, at any size. They're about the shapes and the list
that the program works out, before those reach a screen or a file. The main claims are on `Layout` in
src/layout.stet, and on `list` in src/problems.stet.

- **Pockets.** Each holds its tool, with the chosen clearance all round, and any foam that those
  enclose. Nothing is cut away beyond that, the notch, its widening, and any foam that those enclose.
- **Thin foam.** Wherever one tool's cut is nearer than the chosen thickness to another's, or to the
  foam's edge, that square is marked. So is a sliver: the foam between two squares of one cut that are
  that near, if they're in one row or column, or have only foam in the rectangle between them.
  Nothing else is marked, and each mark has the right tool and cause.
- **Notches.** Each is a finger-sized square that isn't under its tool, and lies along it as "What's
  cut" says. If it's larger than the clearance, it cuts at least one square outside its pocket, so it
  isn't hidden in a ring. Before any widening, it keeps the chosen thickness from the edge, and from
  other tools' pockets and notches. A tool only goes without if no such place is left, with the other
  notches where they are.
- **Widening.** Any sliver that's left in a cut would be there without its notch. Widening takes only
  the slivers that the notch or the widening itself makes, and what they enclose. It may come too near
  another cut, and is then marked, since thin foam and mix-ups are judged on the widened cut.
- **Mix-ups.** If a tool fits wholly in another's cut, at any quarter turn, flipped or not, and at any
  position on the grid, that's found. Each fit puts all of the tool inside the other's pocket, or
  inside its whole cut if it says that it uses the notch.
- **Looking full.** A mix-up is said to leave the drawer looking full exactly if the pocket's own tool
  fits another's cut, and so on, until one fills the first tool's. Every move that's given for that
  fits, and there's no way with fewer.
- **Ranking.** Open mix-ups come before accepted ones. Within each, those that can look full come
  first, and then those with the higher figure for likeness.
- **Acceptances.** A mix-up counts as accepted exactly if that tool was accepted in that pocket, with
  the same square, clearance and fingerprints of the two drawings, and either it can't look full or it
  could then too.
- **Accepting** or withdrawing one changes no tool, size or other acceptance. Removing a tool removes
  just its own acceptances, other changes to tools or sizes keep them all, and a new tool has none.
  From an open mix-up that can't look full, `A` takes none that can.
- **The list of problems** has every drawing that's in pieces, every thin spot, every tool without a
  notch and every mix-up, and nothing else.
- **Drawings.** One that's put in the drawer keeps all its squares. Adding, changing, moving or
  removing a tool leaves the others as they were, and a change that's refused alters nothing.
- **Trial cuts.** A tool's trial has its whole cut and all its thin spots, and no other shape. It's
  turned a quarter right exactly if the cut's bounds are deeper than they're wide, and the cut is placed
  at least 10 mm from the page's edges. It's refused exactly if those bounds won't fit in 277 by 190 mm
  either way round.
- **Files.** Only the code that saves the drawer or writes the three outputs can change a file.

Two more rules are checked on every call, and it's proved that the checks are made. The screens are
only given cuts and warnings for the drawer as it is now. An output is only written if drawer.json
holds the same drawer.

## What's only tested
`stet test --scripts` checks the rest, including that the program doesn't panic. Most tests run on
generated drawers: crowded ones of 20 by 12 squares, and large ones of up to 1,000 squares a side, on
any grid, with tools of up to 36 squares a side.

- **Notches.** The tests check which of its places a notch takes, and moving one aside. A notch only
  closes a jaw or needs widening if every free place would, and the foam that it or its widening
  encloses counts as cut away.
- **Drawings.** The tests cover drawing and undo, and that a tool keeps its shape when it's moved or
  turned. They check how many pieces a drawing is in, and which is the smallest.
- **Fingerprints.** A drawing's is a SHA-256, which is the same wherever it lies and however it's turned
  or flipped. No two unlike drawings of up to 4 by 3 squares share one.
- **Likeness and accepting.** Likeness agrees with a count of squares. Over random work, each mix-up's
  standing and rank agree with a slow model that keeps whole drawings, accepting changes no cut, and `A`
  is refused where it should be.
- **The words and counts.** Each problem is counted once, is listed in its order, and names the right
  tools. Turning a tool as the words say gives the fit, in all eight poses. The pictures in mix-ups.txt
  read back as the fits.
- **The template** is read back. Its lines follow each cut's outline once and go nowhere else, at
  true size on all 100 grids, and for every shape of up to 4 by 4 squares. Each label is centered on
  its tool, can be read, and says if that has no notch. No test draws it with an SVG viewer.
- **The trial page** is read back too. Its lines follow the cut and the thin spots, centered and at true
  size, and its words give the name and the size. The cut's bounds have no blank margin. Only `T` writes
  it, and that leaves the drawer and undo alone. No test measures words in a real font.
- **The screens** show each cut, tool, mark and fit on the right squares, and scroll to each problem
  and to the chosen tool. The zoom that shows the whole drawer has just a few examples.
- **Keys** do the right thing to the chosen tool, whether they come at once or one at a time, and Alt
  with a letter leaves every screen alone. The built program is timed with 40 sockets on a 1 mm grid, to
  see that it keeps up and that the warnings soon follow.
- **Saving** is tried with a failing disk, a kill, a signal, a damaged or edited file, and several runs
  on one drawer. Whatever others do to drawer.json, quitting either leaves your drawer and its outputs
  in the folder, or says so and prints the drawer.

NOTES.md has the finer rules, and AGENTS.md says where things are in the code.
