import ./samples { drawn }

fn blank() -> Sketch { Sketch.blank(Rect.at(0, 0, 5, 5), Square { x: 1, y: 1 }) }

test "the pen draws all along its way, and stops at the sheet's edge" {
  var made = blank()
  made.press_pen(true)
  made.move(9, 0)
  made.press_pen(true)
  made.move(0, 1)
  expect made.drawing.trimmed() == drawn("####", 1, 1)
}

test "a box is filled or erased, from any corner" {
  var made = blank()
  made.press_box()
  made.move(2, 2)
  made.press_box()
  made.press_box()
  made.move(-1, -1)
  made.press_pen(false)
  expect made.drawing.trimmed() == drawn("### #.. #..", 1, 1) and made.pen is :lifted
}

test "an outline is filled, and undo skips what changed nothing" {
  ring = drawn("### #.# ###")
  var made = Sketch.of(Rect.at(0, 0, 5, 5), ring)
  made.fill_outlines()
  made.fill_outlines()
  expect made.drawing == drawn("### ### ###")
  made.undo()
  expect made.drawing == ring
}
