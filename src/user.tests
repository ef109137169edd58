// Types at the screens with no terminal, for their tests.
import extra/term_ui as ui
import extra/tui { Color, Frame }
import ./app { App }
import ./drawer { Drawer }
import ./grid { Shape }
import ./layout { Layout }
import ./picture { Ink }
import ./samples { drawer_of, drawn, small }
import ./view

pub type User {
  pub readonly state: App,
  pub readonly screen: Text = "",
  pub session: ui.Session,
  frame: Frame,
}

pub fn User.new(drawn: Drawer) -> User {
  var user = User {
    state: App.new(drawn),
    session: ui.Session.new((80, 24)),
    frame: Frame.new((0, 0)),
  }

  user.press("")
  user
}

pub fn with_two_tools() -> User {
  User.new(drawer_of(small, [drawn("#.. ###", 3, 4), drawn("#######", 10, 4)]))
}

// She waits for the drawer to be checked before she looks.
pub fn User.press(edit self, keys: Str) {
  @press_and_glance(keys)
  _ = @state.wait_for_layout()
  @press_and_glance("")
}

pub fn User.press_and_glance(edit self, keys: Str) {
  @session.send_keys(keys)
  @frame =
    @session.render((edit provider) => with ui.View = edit provider { view.show(edit @state) })
  @screen = @frame.text()
}

pub fn User.layout(self) -> Layout {
  (@state.layout_if_ready else panic("it's been checked")).value
}

pub fn User.silhouettes(self) -> List<Shape> { @state.drawer.tools.map(tool => tool.silhouette) }

// The words in the panel beside the sheet, as one line.
pub fn User.panel(self) -> Text {
  @screen.lines().filter_map(line => line.split_text("│").get(1)?.trim()).join(" ")
}

// A tool's row in the list, with single spaces and no scroll bar.
pub fn User.listed(self, tool: Size) -> Text {
  @screen.lines()[2 + tool].split_text("│").list()[1].trim_suffix("┃").words().list().join(" ")
}

pub fn User.title(self) -> Str { @screen.lines()[0] }

pub fn User.is_title_red(self) -> Bool { @frame.runs()[0].any(run => run.style.color == :red) }

// A character, and the colors of its two halves.
data Cell { glyph: Char, upper: Color?, lower: Color? }

fn User.cells(self) -> List<List<Cell>> {
  @frame.runs().map(row => row.flat_map(run => run.text.char_list().map(glyph => Cell {
    glyph,
    upper: if glyph is '▀' | '█' { run.style.color } else { run.style.background },
    lower: if glyph is '▄' | '█' { run.style.color } else { run.style.background },
  })))
}

pub fn User.sees(self, ink: Ink) -> Bool {
  color: Color = :numbered(ink.shade)
  @cells().any(row => row.any(cell => cell.upper == color or cell.lower == color))
}

// Checks the color of every square in the first 50 columns and 15 rows of the sheet's picture. At
// the normal zoom, a thin spot takes up both halves of its character.
pub fn User.expect_to_see(self, ink_at: fn(Int, Int) -> Ink) {
  (camera, sheet, cells) = (@state.camera, @state.drawer.sheet(), @cells())
  for row in 0..15 {
    for column in 0..50 {
      (across, down) = if camera.zoom is :close {
        (column / 2, [row, row])
      } else {
        (column, [2 * row, 2 * row + 1])
      }

      inks = down.map(step => {
        (x, y) = (camera.left + across, camera.top + step)
        ink = ink_at(x, y)
        if ink is :foam and not sheet.has(x, y) { Ink.outside } else { ink }
      })

      // The title takes a row.
      cell = cells[1 + row][column]

      // An arrow at the side points to what has scrolled out of sight.
      if cell.glyph == '<' and column == 0 and camera.left > 0 { continue }
      if cell.glyph == '^' and row == 0 and camera.top > 0 { continue }
      shades = inks.map(ink => if inks.has(:thin) { Ink.thin.shade } else { ink.shade })
      expect cell.upper == :numbered(shades[0]) and cell.lower == :numbered(shades[1])
      expect (cell.glyph == '!') == inks.has(:thin)
    }
  }
}

// The ink that a square should have while the drawer is empty.
pub fn User.ink_of_cuts(self, chosen: Size, x: Int, y: Int) -> Ink {
  cuts = @layout().cuts
  if cuts.any(cut => cut.notch is some(notch) and notch.has(x, y)) { return :notch }
  if cuts.any(cut => cut.opening.has(x, y) and not cut.unwidened.has(x, y)) { return :notch }
  if cuts.get(chosen) is some(own) and own.opening.has(x, y) { return :chosen_pocket }
  if cuts.any(cut => cut.opening.has(x, y)) { :pocket } else { :foam }
}

// The ink that a square should have while every tool is in its place.
pub fn User.ink_of_layout(self, chosen: Size, x: Int, y: Int) -> Ink {
  tools = @state.drawer.tools
  if @layout().thin_spots.any(spot => spot.marked.has(x, y)) { return :thin }
  if tools.get(chosen) is some(own) and own.silhouette.has(x, y) { return :chosen_tool }
  if tools.any(tool => tool.silhouette.has(x, y)) { :tool } else { @ink_of_cuts(chosen, x, y) }
}
