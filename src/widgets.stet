// Pieces that several screens share.
import extra/term_ui as ui
import extra/tui { Key, Style }
import ./drawer { Drawer }
import ./grid { Rect }
import ./layout { Layout }
import ./picture { Camera, Picture }

pub const bad = Style { color: :red, bold: true }
pub const good = Style { color: :green }
pub const heading = Style { bold: true }

const side_width = 26
const long_step = 5

table Direction | arrow: Key | letter: Char | capital: Char | dx: Int | dy: Int {
  left          | :left      | 'h'          | 'H'           | -1      | 0
  down          | :down      | 'j'          | 'J'           | 0       | 1
  up            | :up        | 'k'          | 'K'           | 0       | -1
  right         | :right     | 'l'          | 'L'           | 1       | 0
}

// How far an arrow key, or one of h, j, k and l, has just asked to move.
pub fn pressed_move() -> (Int, Int)? {
  var move: (Int, Int)? = none
  for way in Direction.all {
    if ui.is_pressed(way.arrow) or ui.is_pressed(:char(way.letter)) { move = (way.dx, way.dy) }
    if ui.is_pressed(way.arrow, mods: :shift) or ui.is_pressed(:char(way.capital)) {
      move = (way.dx * long_step, way.dy * long_step)
    }
  }

  move
}

// Shows keys and what they do, given as in "n new tool, q quit".
pub fn key_hints(hints: Str) {
  var runs = List<tui.Run>()
  for hint in hints.split(',') {
    (key, some(action)) = hint.trim().cut(' ') else panic("a hint has a key and an action")
    runs.push(tui.Run { text: key, style: Style { color: :cyan, bold: true } })
    runs.push(tui.Run { text: " {action}  " })
  }

  ui.styled_text(runs)
}

// The sheet of foam, with a panel beside it. It's scrolled to each area of `focus` in turn, so the
// last one counts most.
pub fn sheet_with_panel(
  edit camera: Camera,
  sheet: Rect,
  focus: [Rect],
  paint: fn(edit Picture),
  title: Str,
  panel: fn(),
) {
  ui.row(height: :fill, () => {
    ui.canvas((edit frame) => {
      for area in focus { camera.follow(area, sheet, frame.columns, frame.rows) }
      var picture = Picture.new(camera, sheet, frame.columns, frame.rows)
      paint(edit picture)
      picture.put_on(edit frame)
    })

    ui.panel(title, width: :fixed(side_width), height: :fill, () => panel())
  })
}

pub fn paint_cuts(edit picture: Picture, laid_out: Layout, chosen: Size?) {
  for index, cut in laid_out.cuts {
    picture.paint(cut.opening, if index == chosen { :chosen_pocket } else { :pocket })
    if cut.notch is some(notch) { picture.fill(notch, :notch) }
    picture.paint_where(cut.opening.bounds, :notch, (x, y) => cut.is_widened_at(x, y))
  }
}

// Until the drawer has been checked, there are only its tools to show.
pub fn paint_drawer(
  edit picture: Picture,
  drawn: Drawer,
  layout_if_ready: Frozen<Layout>?,
  chosen: Size?,
) {
  for index, tool in drawn.tools {
    picture.paint(tool.silhouette, if index == chosen { :chosen_tool } else { :tool })
  }

  laid_out = layout_if_ready else return
  paint_cuts(edit picture, laid_out.value, chosen)
  for spot in laid_out.thin_spots { picture.paint(spot.marked, :thin) }
}
