# foam

Lays out tool-shaped pockets in a drawer's foam, on a terminal. You draw each tool on a grid and
move it into place. The program adds clearance, finds a place for each finger notch, marks foam
that's too thin, and tries every tool in every other pocket, turned and flipped. It also warns of a
drawing that's in several pieces, since a stray square can hide a mix-up.

    stet build
    tmp/main tmp/top-drawer                      # start a drawer, or carry on with it
    cp -r example tmp/demo && tmp/main tmp/demo  # try one with six tools: press p to see its mix-ups

Each drawer has a folder of its own. `drawer.json` is saved there as you work. When you press `t` or
quit, you also get `template.svg`, the cutting template at true size, and `mix-ups.txt`, which lists
the problems and has a picture of each fit. `T` writes `trial.svg`, which has one tool's cut on A4.

If someone else changes, deletes or damages `drawer.json`, the screen says "Not saved" within two
seconds. Quitting then writes no file. It prints your drawer as JSON, warns that the template and the
list may be out of date, and exits with 1. A window only saves over the drawer that it last opened or
saved, so two windows on one drawer can't write over each other's work.

A notch must touch its tool. It must also have at least half of its columns, rounded up, within the
tool's columns, or half of its rows within the tool's rows. If the tool has fewer than that, sharing
all of them is enough. This goes by the tool's overall extent, whatever its shape: its columns run from
its leftmost square to its rightmost, and its rows likewise. A tool with no such place can't be lifted out.

## Keys
Each screen lists its keys at the bottom. `h`, `j`, `k` and `l` work as arrows, and Shift moves five
squares at a time.

In a name or a reason, Alt-B and Alt-F move the cursor by a word. Otherwise Alt with a letter does
nothing. A key that comes within a twentieth of a second of Esc may be read as Alt with that key.

1. `s` sets the sizes: the drawer, the clearance, the foam's thickness, the notch and the grid.
   Choose the grid first, since the others and your drawings are measured in its squares.
2. `n` names a new tool and starts its drawing. Space inks a square, `d` puts the pen down or lifts
   it, `b` starts a box and then fills it, `f` fills an outline and `e` erases. Enter finishes.
3. Tab chooses a tool, the arrows move it, `r` turns it, and `f` and `v` flip it. `z` zooms, and `u`
   undoes. Pockets are brown or yellow, notches are green, and thin spots are a red `!`. The chosen
   tool's name and position are below the sheet.
4. `p` goes through the problems. For a mix-up, it shows the tool lying in the wrong pocket.
   On a terminal without colors, press `z` until the view is close, to tell the two apart.
   The most dangerous mix-ups come first: those that can leave the drawer looking full, and then
   those whose pockets are most alike.
5. On a mix-up, `a` accepts it with a reason, or withdraws that. `A` accepts it and all the open ones
   after it, unless it can look full. Accepted mix-ups are listed last. One is open again while either
   drawing, the square or the clearance differs from then, or if it can now look full and couldn't.
6. While you arrange, `T` writes the chosen tool's cut and thin spots on one A4 page, to try on an
   offcut. Print it sideways, at 100%. It stays as it is until the next `T`. A cut that's over 277 by
   190 mm is refused, and never shrunk or spread over pages.

## Known limits
- Work that's "Not saved" is lost if its terminal is closed.
- Undo lasts for one run, and undoing a removal can change which tool is chosen.
- Undo takes more memory as acceptances grow: about 70 MB for 300 moves, with 780 accepted.

## What's proved
These hold for every layout that the program works out, at any size. The main claims are on `Layout`
in src/layout.stet, and on `list` in src/problems.stet.

A tool's *cut* is all that's cut away for it: its pocket, and its notch. A *sliver* is foam that's
thinner than you chose, between two parts of one cut. A notch is *widened* to take away any that it makes.

- **Pockets.** Each holds its tool, with the chosen clearance all round, and any foam that those
  enclose. Nothing is cut away beyond that, the notch, its widening, and any foam that those enclose.
- **Thin foam.** Wherever one tool's cut is nearer than the chosen thickness to another's, or to the
  foam's edge, that square is marked. So is a sliver: the foam between two squares of one cut that are
  that near, if they're in one row or column, or have only foam in the rectangle between them.
  Nothing else is marked, and each mark has the right tool and cause.
- **Notches.** Each is a finger-sized square that isn't under its tool, lies against at least one
  square of it, and shares its columns or rows as the rule above says. If it's larger than the
  clearance, it cuts at least one square outside its pocket, so it isn't hidden in a ring. That
  finger-sized square keeps the chosen thickness from the edge, and from other tools' pockets and
  notches. A tool only goes without if no such place is left, with the other notches where they are.
- **Widening.** Any sliver that's left in a cut would be there without its notch. Widening takes only
  the slivers that the notch or the widening itself makes, and what they enclose. It may come too near
  another cut, and is then marked, since thin foam and mix-ups are judged on the widened cut.
- **Mix-ups.** If a tool fits wholly in another's cut, at any quarter turn, flipped or not, and at any
  position on the grid, that's found. Other angles aren't tried. Each fit puts all of the tool inside
  the other's pocket, or inside its whole cut if it says that it uses the notch.
- **Looking full.** A mix-up is said to leave the drawer looking full exactly if the displaced tool
  fits another's cut, and so on, until one fills the stray tool's. Every move that's given for that
  fits, and there's no way with fewer.
- **Ranking.** Open mix-ups come before accepted ones. Within each, those that can look full come
  first, and then those whose pockets are most alike. Measuring how alike they are is only tested.
- **Acceptances.** A mix-up counts as accepted exactly if that tool was accepted in that pocket, with
  the same drawings, square and clearance, and either it can't look full or it could then too.
  Drawings are compared by a fingerprint, and it's only tested that this tells them apart.
- **Accepting** or withdrawing one changes no tool, size or other acceptance. Removing a tool removes
  just its own acceptances, other changes to tools or sizes keep them all, and a new tool has none.
  From an open mix-up that can't look full, `A` takes none that can. That `A` is refused on the others
  is only tested.
- **The list of problems** has every drawing that's in pieces, every thin spot, every tool without a
  notch and every mix-up, and nothing else.
- **Fresh warnings.** The layout that the screens are given is for the drawer as it is now, or else
  there's none yet. That's checked each time that one is worked out. That it soon arrives is only tested.
- **Drawings.** One that's put in the drawer keeps all its squares. Adding, changing, moving or
  removing a tool leaves the others as they were, and a change that's refused alters nothing.
  That a tool keeps its own shape when it's moved or turned is only tested.
- **Trial cuts.** A tool's trial has its whole cut and all its thin spots, and no other shape. It's
  turned a quarter right exactly if the cut is deeper than it's wide, and the cut is placed at least
  10 mm from the page's edges. It's refused as too large exactly if the cut won't fit in 277 by 190 mm
  either way round. That the cut's size is measured without any blank margin is only tested.
- **Files.** Only the code that saves the drawer or writes the three outputs can change a file. Before
  an output is written, drawer.json must hold the same drawer, which is checked on every call.

The proofs stop at those shapes and that list. It's only tested that the screens, the counts and the
files show them faithfully and at true size, that each key does the right thing to the chosen tool,
and that undo and saving keep your work. It's also only tested that foam which a notch encloses, as
when it closes a jaw, counts as part of the cut. Nothing is proved about panics, or about speed.

## What's only tested
Most of these run on generated drawers: crowded ones of 20 by 12 squares, and large ones of up to
1,000 squares a side, on any grid, with tools of up to 36 squares a side.

- **The template** is read back. Its lines follow each cut's outline once and go nowhere else, at
  true size on all 100 grids, and for every shape of up to 4 by 4 squares. Each label is centered on
  its tool, in letters of at least 2.5 mm, and says if that has no notch. A name that won't fit is
  listed below the sheet by its number. No test draws it with an SVG viewer.
- **The trial page** is read back too. Its lines follow the cut and the thin spots, centered and at true
  size, and its words give the name and the size. A long name is cut to allow 4 mm for each letter, but
  no test measures a real font. That only `T` writes it, that the drawer and undo are left alone, and
  a page that can't be written have examples.
- **The words and counts.** Each problem is counted once, and names the right tools. Turning a tool
  as the words say gives the fit, in all eight poses. The pictures in mix-ups.txt read back as the fits.
- **The screens** show each cut, tool, mark and fit on the right squares, and scroll to each problem
  and to the chosen tool. The zoom that shows the whole drawer only has a few examples.
  Warnings are fresh after any keys. The chosen tool's position is right, and a long name's end shows.
- **Keys.** Alt with a letter leaves every screen alone. Keys do the same whether they come at once or
  one at a time, and a run of changes is timed in the built program, with 40 sockets on a 1 mm grid.
- **Signing off.** Over random work, each mix-up's standing and rank agree with a slow model that
  keeps whole drawings, and the drawer reads back from its file. The keys, the reasons, the counts'
  color and width, a round that's cut short and edits to drawer.json have examples.
- **Fingerprints.** A drawing's is a SHA-256, which is the same wherever it lies and however it's turned
  or flipped. No two unlike drawings of up to 4 by 3 squares share one.
- That the list of problems keeps the mix-ups' order, and that accepting changes no cut.
- How many pieces a drawing is in, which is the smallest, and that these problems come first.
- That foam which a notch or its widening encloses is counted as cut away.
- Which of its places a notch takes, and moving one aside. It only closes a jaw or needs widening if
  every free place would. The search doesn't try every combination, so in a tight drawer it may flag
  a tool that could have had a notch.
- Drawing, undo, and that a tool keeps its shape when it's moved or turned.
- Saving, including a failing disk, a kill, a damaged file and several runs on one drawer.
- That whatever others do to drawer.json, quitting either leaves your drawer and its outputs in the
  folder, or says so and prints the drawer.

With 40 tools, a move takes about 0.01 s on the usual 5 mm grid, and up to a second on a 1 mm one.
Hundreds of acceptances make no difference to that. If you press keys faster, as by holding an arrow,
the tool keeps up, and the screen says "Checking..." in place of the cuts and warnings until you pause.
