// The screen on which a silhouette is drawn.
import extra/term_ui as ui
import ./app { App, Easel }
import ./drawer { Drawer }
import ./grid { Rect, Shape }
import ./layout { Layout }
import ./picture { Picture }
import ./sketch { Pen, Sketch }
import ./title_bar
import ./widgets

pub fn show(edit state: App) {
  title_bar.show(state)
  var is_finished = ui.is_pressed(:enter)
  if edit state.mode is :drawing(easel) {
    if ui.is_pressed(:escape) {
      is_finished = easel.sketch.pen is :lifted
      easel.sketch.lift_pen()
    }

    show_easel(edit easel, state.drawer.value, state.layout_if_ready)
    pen_keys(edit easel)
  }

  if is_finished { state.finish_drawing() }
}

fn pen_keys(edit easel: Easel) {
  if widgets.pressed_move() is some((dx, dy)) { easel.sketch.move(dx, dy) }
  if ui.is_pressed(:char(' ')) { easel.sketch.toggle_square() }
  if ui.is_pressed(:char('d')) { easel.sketch.press_pen(true) }
  if ui.is_pressed(:char('e')) { easel.sketch.press_pen(false) }
  if ui.is_pressed(:char('b')) { easel.sketch.press_box() }
  if ui.is_pressed(:char('f')) { easel.sketch.fill_outlines() }
  if ui.is_pressed(:char('u')) { easel.sketch.undo() }
  if ui.is_pressed(:char('z')) { easel.camera.next_zoom() }
  widgets.key_hints("Arrows move, Space square, d pen, e eraser, b box, f fill outline")
  widgets.key_hints("Shift-Arrows move 5, z zoom, u undo, Enter done")
}

fn show_easel(edit easel: Easel, drawn: Drawer, layout_if_ready: Frozen<Layout>?) {
  (current, tool) = (easel.sketch, easel.tool)
  widgets.sheet_with_panel(
    edit easel.camera,
    drawn.sheet(),
    [Rect.at(current.cursor.x, current.cursor.y, 1, 1).grown(5)],
    (edit picture) => {
      for index, other in drawn.tools {
        if index == tool { continue }
        pocket = if layout_if_ready is some(laid_out) {
          laid_out.cuts[index].pocket
        } else {
          other.silhouette
        }

        picture.paint(pocket, :pocket)
      }

      paint_sketch(edit picture, current)
    },
    easel.name,
    () => measurements(current, drawn.sizes.square_mm),
  )
}

fn paint_sketch(edit picture: Picture, current: Sketch) {
  picture.paint(current.drawing, :chosen_tool)
  picture.fill(current.selection(), :cursor)
  picture.paint(
    Shape.select(current.selection(), (x, y) => current.drawing.has(x, y)),
    :inked_cursor,
  )
}

fn measurements(current: Sketch, square_mm: Int) {
  ui.label("Square  {square_mm} mm")
  ui.label("Cursor  {current.cursor.x * square_mm}, {current.cursor.y * square_mm} mm")
  tool = current.drawing.trimmed().map(drawing => size_in_mm(drawing.bounds, square_mm))
  ui.label("Tool    {tool else "not drawn yet"}")
  if current.pen is :box(_) {
    ui.label("Box     {size_in_mm(current.selection(), square_mm)}")
  }

  ui.separator()
  ui.text(pen_advice(current.pen))
}

fn size_in_mm(area: Rect, square_mm: Int) -> Text {
  "{area.width() * square_mm} x {area.height() * square_mm} mm"
}

table pen_advice(pen: Pen) -> Str {
  :lifted  => "The pen is up. Draw the tool at its real size. Clearance is added for you."
  :drawing => "Drawing as you move. Press d to lift the pen."
  :erasing => "Erasing as you move. Press e to stop."
  :box(_)  => "Move to the far corner. Then b fills the box, e erases it and Esc drops it."
}
