# foam

Lays out tool-shaped pockets in a drawer's foam, on a terminal. You draw each tool on a grid and
move it into place. The program adds clearance, finds a place for each finger notch, marks foam
that's too thin, and tries every tool in every other pocket, turned and flipped.

    stet build
    tmp/main tmp/top-drawer                      # start a drawer, or carry on with it
    cp -r example tmp/demo && tmp/main tmp/demo  # try one with six tools: press p to see its mix-ups

Each drawer has a folder of its own. `drawer.json` is saved there as you work. When you press `t` or
quit, you also get `template.svg`, the cutting template at true size, and `mix-ups.txt`, which lists
the problems and has a picture of each fit.

## Keys
Each screen lists its keys at the bottom. `h`, `j`, `k` and `l` work as arrows, and Shift moves five
squares at a time.

1. `s` sets the sizes: the drawer, the clearance, the foam's thickness, the notch and the grid.
   Choose the grid first, since the others and your drawings are measured in its squares.
2. `n` names a new tool and starts its drawing. Space inks a square, `d` puts the pen down or lifts
   it, `b` draws a box, `f` fills an outline and `e` erases. Enter finishes.
3. Tab chooses a tool, the arrows move it, `r` turns it, and `f` and `v` flip it. `z` zooms, and `u`
   undoes. Pockets are brown or yellow, notches are green, and thin spots are a red `!`.
4. `p` goes through the problems. For a mix-up, it shows the tool lying in the wrong pocket.

## What's proved
These hold for every layout that the program works out (see the claims on `Layout` in
src/layout.stet).

- Each pocket holds its tool, with at least the chosen clearance all round.
- Wherever one tool's pocket or notch is nearer than the chosen thickness to another's, or to the
  foam's edge, that square is marked.
- Each notch is a finger-sized square that lies against its tool's side, and not under the tool.
- If a tool fits wholly in another's pocket and notch, at any quarter turn, flipped or not, and at
  any position on the grid, that's reported.
- The fit that comes with a mix-up puts all of the tool inside the other's pocket, or inside the
  pocket and notch if it says that it uses the notch.

## What's only tested
- That a pocket is no larger than it has to be, and that foam which is thick enough isn't marked.
- Finding thin foam between two parts of the same cut.
- That a tool goes without a notch only if no place is left beside the other notches. The search
  doesn't try every combination, so in a tight drawer it may flag a tool that could have had one.
- Everything that shows the layout: the screens, the template and the list.
- Drawing, undo and saving, including a failing disk and two copies that save at once.

With 40 tools, a move takes about 0.01 s on the usual 5 mm grid, and 0.4 s on a 1 mm one.
