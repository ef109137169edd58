import ./samples { Blot, Small, drawn, picture_of }

test "a pocket is the silhouette with its clearance" {
  expect pocket(drawn("##", 4, 4), 1) == drawn("#### #### ####", 3, 3)
}

test "foam inside a ring falls out, even if it's held by a corner, and foam in a jaw stays" {
  expect picture_of(pocket(drawn("### #.# ###"), 0)) == "### ### ###"
  expect picture_of(pocket(drawn(".## #.# ###"), 0)) == ".## ### ###"
  expect picture_of(pocket(drawn("#.# #.# ###"), 0)) == "#.# #.# ###"
}

test "exactly the chosen thickness between two cuts is enough" {
  expect too_near(drawn("###"), drawn("#", 5, 0), 2).is_empty()
  expect too_near(drawn("###"), drawn("#", 4, 0), 2).trimmed() == drawn("#", 2, 0)
}

test "exactly the chosen thickness at the edge is enough" {
  sheet = Rect.at(0, 0, 7, 5)
  expect too_near_edge(drawn("###", 2, 2), sheet, 2).is_empty()
  expect picture_of(too_near_edge(drawn("###", 3, 2), sheet, 2)) == "..#"
}

test "a thin tongue of foam is a sliver, even on a slant, and an inside corner isn't" {
  expect picture_of(slivers(drawn("#.# #.# ###"), 2)) == ".#. .#. ..."
  expect slivers(drawn("#..# #..# ####"), 2).is_empty()
  expect picture_of(slivers(drawn("#..## ##..#"), 2)) == ".##.. ..##."
  expect slivers(drawn("#... ##.. ####"), 9).is_empty()
}

test "slivers agree with trying every pair of squares" (blot: Blot, extra: Small) {
  (cut, wall) = (blot.shape(), extra + 1)
  var expected = Set<Square>()
  for a in cut.squares() {
    for b in cut.squares() {
      between = Rect.around([a, b]) else panic("there are two squares")
      foam = Shape.select(between, (x, y) => not cut.has(x, y)).squares()
      gap = F64(max(between.width() - 2, 0)).hypot(F64(max(between.height() - 2, 0)))
      if gap < F64(wall) and foam.size == between.width() * between.height() - 2 {
        expected.extend(foam)
      }
    }
  }

  expect Set.of(slivers(cut, wall).squares()) == expected
}
