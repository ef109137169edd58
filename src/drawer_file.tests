import ./samples { Sample, drawer_of, drawn, four_bars, small }

test "a drawer reads back as it was" (sample: Sample) {
  made = sample.drawer()
  expect decode(encode(made)) == made
}

test "any name that's accepted reads back" (name: Text) {
  var made = Drawer.new(small)
  made.put(0, name, drawn("#")) catch _ { return }
  expect decode(encode(made)) == made
}

test "a damaged file is refused" {
  good = encode(drawer_of(small, [drawn("##", 3, 4), drawn("#", 9, 9)]))
  expect decode(good.replace(`"B"`, `"A"`)) fails :name_taken("A")
  expect decode(good.replace("##", "..")) fails :nothing_drawn("A")
  expect decode(good.replace(`"left": 3`, `"left": 19`)) fails :outside("A")

  damaged = each(
    "",
    good.replace("##", "#x"),
    good.replace(`"left": 3`, `"left": 9223372036854775807`),
    good.replace(`"wall": 1`, `"wall": 0`),
    good.replace(`"wall": 1`, `"wall": 1, "color": 2`),
  )
  expect decode(damaged) fails json.Error { .. }
}

test "a drawer that was saved before there were acceptances opens with none" {
  older = `{"sizes": {"square_mm": 5, "width": 20, "depth": 12, "clearance": 1, "wall": 1, `
    + `"finger": 2}, "tools": [{"name": "A", "left": 3, "top": 4, "picture": ["##"]}]}`
  expect decode(older) == drawer_of(small, [drawn("##", 3, 4)])
}

test "any acceptance reads back, even one that has lapsed" (reason: Text, can_look_full: Bool) {
  var made = four_bars()
  made.accept(2, 1, can_look_full, reason) catch _ { return }
  made.resize(Sizes { ..made.sizes, clearance: each(1, 2) })
  expect decode(encode(made)) == made
}

// Accepts Drift in the pocket for File, and reads the file back after this edit.
fn after_editing(change: fn(edit SavedDrawer)) -> Drawer {
  var made = four_bars()
  made.accept(1, 3, false, "Red")
  var saved = json.decode_saved<SavedDrawer>(encode(made))
  change(edit saved)
  decode(json.encode(saved))
}

test "an acceptance lapses if a drawing or the clearance is edited in the file" {
  redrawn = after_editing((edit saved) => saved.tools[each(1, 3)].picture = ["#############"])
  expect redrawn.standing(1, 3, false) == :changed("Red")
  loosened = after_editing((edit saved) => saved.sizes.clearance = 2)
  expect loosened.standing(1, 3, false) == :changed("Red")
}

test "turning a drawing in the file, or giving it a blank margin, is no difference" {
  turned = after_editing((edit saved) => saved.tools[1].picture = List.filled(12, ".##.."))
  expect turned.standing(1, 3, false) == :accepted("Red")
}

test "an acceptance stays with its own tools when they're rearranged or removed in the file" {
  expect after_editing((edit saved) => saved.tools.reverse()).acceptances.keys() == [(2, 0)]
  expect after_editing((edit saved) => saved.tools.truncate(3)).acceptances.is_empty()
}

test "a tool that's renamed in the file loses its acceptances, unless they're edited too" {
  renamed = after_editing((edit saved) => saved.tools[each(1, 3)].name = "Rasp")
  expect renamed.acceptances.is_empty()

  edited_too = after_editing((edit saved) => {
    saved.tools[3].name = "Rasp"
    saved.acceptances[0].host = "Rasp"
  })

  expect edited_too.standing(1, 3, false) == :accepted("Red")
}

test "a file with a blank reason is refused" {
  expect after_editing((edit saved) => saved.acceptances[0].reason = " ") fails :bad_reason
}
