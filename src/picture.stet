// Paints squares of the grid on the terminal.
import extra/tui { Color, Frame, Style }
import ./grid { Rect, Shape }

// Where several inks fall on one dot, the last of these shows. The glyphs tell them apart on a
// terminal that has no colors.
pub table Ink   | shade: u8 | glyph: Str | glyph_shade: u8 {
  outside       | 16        | "  "       | 16
  foam          | 236       | "· "       | 240
  pocket        | 94        | "░░"       | 94
  chosen_pocket | 178       | "░░"       | 178
  notch         | 35        | "()"       | 22
  tool          | 246       | "▓▓"       | 246
  chosen_tool   | 231       | "██"       | 231
  fitted_tool   | 201       | "██"       | 201
  thin          | 160       | "!!"       | 231
  cursor        | 33        | "[]"       | 231
  inked_cursor  | 123       | "##"       | 16
}

// A dot is two characters when it's `close`, and otherwise half of one. It stands for one square,
// or with `whole`, for as many as it takes to show all of the drawer.
pub type Zoom = normal | close | whole

// `left` and `top` are the first square on the screen.
pub data Camera { zoom: Zoom, left: Int = 0, top: Int = 0 }

pub fn Camera.next_zoom(edit self) { @zoom = Zoom.all[(Int(@zoom) + 1) % Zoom.all.size] }

// Scrolls no more than it has to, to show `focus` on a canvas of this size.
pub fn Camera.follow(edit self, focus: Rect, sheet: Rect, columns: Size, rows: Size) {
  (across, down) = @dots(columns, rows)
  scale = @scale(sheet, across, down)
  @left = scrolled(@left, across * scale, focus.left, focus.right, sheet.right)
  @top = scrolled(@top, down * scale, focus.top, focus.bottom, sheet.bottom)
}

fn scrolled(first: Int, shown: Int, from: Int, to: Int, total: Int) -> Int {
  wanted = if to - from > shown { (from + to - shown) / 2 } else { first.clamp(to - shown, from) }
  max(min(wanted, total - shown), 0)
}

fn Camera.dots(self, columns: Size, rows: Size) -> (Int, Int) {
  if @zoom is :close { (columns / 2, rows) } else { (columns, rows * 2) }
}

fn Camera.scale(self, sheet: Rect, across: Int, down: Int) -> Int {
  if @zoom is not :whole or across == 0 or down == 0 { return 1 }
  max(sheet.width().ceil_div(across), sheet.height().ceil_div(down))
}

pub type Picture { zoom: Zoom, scale: Int, sheet: Rect, visible: Rect, dots: List<List<Ink>> }

// A bare sheet of foam, on a canvas of this size.
pub fn Picture.new(camera: Camera, sheet: Rect, columns: Size, rows: Size) -> Picture {
  (across, down) = camera.dots(columns, rows)
  scale = camera.scale(sheet, across, down)
  var picture = Picture {
    zoom: camera.zoom,
    scale,
    sheet,
    visible: Rect.at(camera.left, camera.top, across * scale, down * scale),
    dots: List.filled(down, List.filled(across, Ink.outside)),
  }

  picture.fill(sheet, :foam)
  picture
}

pub fn Picture.fill(edit self, area: Rect, ink: Ink) { @paint_where(area, ink, (_, _) => true) }

pub fn Picture.paint(edit self, shape: Shape, ink: Ink) {
  @paint_where(shape.bounds, ink, (x, y) => shape.has(x, y))
}

pub fn Picture.paint_where(edit self, area: Rect, ink: Ink, is_in: fn(Int, Int) -> Bool) {
  shown = area.overlap(@visible)
  for y in shown.top..shown.bottom {
    for x in shown.left..shown.right {
      (column, row) = ((x - @visible.left) / @scale, (y - @visible.top) / @scale)
      if Int(ink) > Int(@dots[row][column]) and is_in(x, y) { @dots[row][column] = ink }
    }
  }
}

pub fn Picture.put_on(self, edit frame: Frame) {
  if @zoom is :close {
    for row, line in @dots {
      for column, ink in line {
        style = Style { color: :numbered(ink.glyph_shade), background: ink.color() }
        frame.put(column * 2, row, ink.glyph, style)
      }
    }
  } else {
    for row in 0..@dots.size / 2 {
      for column, upper in @dots[row * 2] {
        (glyph, style) = half_blocks(upper, @dots[row * 2 + 1][column])
        frame.put(column, row, "{glyph}", style)
      }
    }
  }

  @point_to_the_rest(edit frame)
}

// Puts an arrow at each side beyond which the sheet goes on.
fn Picture.point_to_the_rest(self, edit frame: Frame) {
  style = Style { color: :cyan, reverse: true }
  (column, row) = (frame.columns / 2, frame.rows / 2)
  if @sheet.left < @visible.left { frame.put(0, row, "<", style) }
  if @sheet.right > @visible.right { frame.put(frame.columns - 1, row, ">", style) }
  if @sheet.top < @visible.top { frame.put(column, 0, "^", style) }
  if @sheet.bottom > @visible.bottom { frame.put(column, frame.rows - 1, "v", style) }
}

fn Ink.color(self) -> Color { :numbered(@shade) }

// Foam is always the background, so that the cuts show without colors too.
fn half_blocks(upper: Ink, lower: Ink) -> (Char, Style) {
  if upper is :thin or lower is :thin {
    return ('!', Style { color: :numbered(Ink.thin.glyph_shade), background: Ink.thin.color() })
  }

  if Int(upper) > Int(lower) {
    return ('▀', Style { color: upper.color(), background: lower.color() })
  }

  glyph = if upper != lower { '▄' } else if upper is :outside | :foam { ' ' } else { '█' }
  (glyph, Style { color: lower.color(), background: upper.color() })
}
