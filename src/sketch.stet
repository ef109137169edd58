// A silhouette that's being drawn.
import ./foam
import ./grid { Rect, Shape, Square }

// A box stretches from its corner to the cursor.
pub type Pen = lifted | drawing | erasing | box(corner: Square)

pub type Sketch {
  pub readonly drawing: Shape,
  pub readonly cursor: Square,
  pub readonly pen: Pen = :lifted,
  sheet: Rect,
  past: List<Shape> = [],
}

pub fn Sketch.blank(sheet: Rect, near: Square) -> Sketch {
  cursor = sheet.nearest(near.x, near.y)
  Sketch { drawing: Shape.select(Rect.between(cursor, cursor), (_, _) => false), cursor, sheet }
}

pub fn Sketch.of(sheet: Rect, drawing: Shape) -> Sketch {
  Sketch { drawing, cursor: drawing.middle(), sheet }
}

// The square under the cursor, or all of the box.
pub fn Sketch.selection(self) -> Rect {
  Rect.between(if @pen is :box(corner) { corner } else { @cursor }, @cursor)
}

fn Sketch.redraw(edit self, drawing: Shape) {
  if drawing.bounds.has_any((x, y) => drawing.has(x, y) != @drawing.has(x, y)) {
    @past.push(replace(edit @drawing, drawing))
  }
}

fn Sketch.set(edit self, area: Rect, is_inked: Bool) {
  bounds = @drawing.bounds.joined(area)
  changed =
    Shape.select(bounds, (x, y) => if area.has(x, y) { is_inked } else { @drawing.has(x, y) })
  @redraw(changed)
}

pub fn Sketch.move(edit self, dx: Int, dy: Int) {
  from = @cursor
  @cursor = @sheet.nearest(from.x + dx, from.y + dy)
  if @pen is :drawing | :erasing { @set(Rect.between(from, @cursor), @pen is :drawing) }
}

pub fn Sketch.toggle_square(edit self) {
  @set(Rect.between(@cursor, @cursor), not @drawing.has(@cursor.x, @cursor.y))
}

// Puts the pen or the eraser down, or lifts it if it's down. With a box, it draws or erases that.
pub fn Sketch.press_pen(edit self, is_inked: Bool) {
  wanted: Pen = if is_inked { :drawing } else { :erasing }
  if @pen == wanted { return @lift_pen() }
  @set(@selection(), is_inked)
  @pen = if @pen is :box(_) { :lifted } else { wanted }
}

// Starts a box, or fills the one that has been started.
pub fn Sketch.press_box(edit self) {
  if @pen is :box(_) { @press_pen(true) } else { @pen = :box(@cursor) }
}

pub fn Sketch.lift_pen(edit self) { @pen = :lifted }

pub fn Sketch.fill_outlines(edit self) { @redraw(foam.without_islands(@drawing)) }

pub fn Sketch.undo(edit self) {
  @lift_pen()
  if @past.pop() is some(earlier) { @drawing = earlier }
}
