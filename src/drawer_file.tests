import ./samples { Sample, drawer_of, drawn, small }

test "a drawer reads back as it was" (sample: Sample) {
  made = sample.drawer()
  expect decode(encode(made)) == made
}

test "any name that's accepted reads back" (name: Text) {
  var made = Drawer.new(small)
  made.put(0, name, drawn("#")) catch _ { return }
  expect decode(encode(made)) == made
}

test "a damaged file is refused" {
  good = encode(drawer_of(small, [drawn("##", 3, 4), drawn("#", 9, 9)]))
  expect decode(good.replace(`"B"`, `"A"`)) fails :name_taken("A")
  expect decode(good.replace("##", "..")) fails :nothing_drawn("A")
  expect decode(good.replace(`"left": 3`, `"left": 19`)) fails :outside("A")

  damaged = each(
    "",
    good.replace("##", "#x"),
    good.replace(`"left": 3`, `"left": 9223372036854775807`),
    good.replace(`"wall": 1`, `"wall": 0`),
    good.replace(`"wall": 1`, `"wall": 1, "color": 2`),
  )
  expect decode(damaged) fails json.Error { .. }
}
