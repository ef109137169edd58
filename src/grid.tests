import ./samples { Blot, drawn, picture_of }

test "trimming drops the blank margin and moves nothing" {
  expect drawn("... .#. .##", 5, 7).trimmed() == drawn("#. ##", 6, 8)
  expect drawn("... ...").trimmed() is none
}

test "a margin of 0 adds nothing, and one of 1 includes the corners" {
  expect drawn("#. ##").grown(0) == drawn("#. ##")
  expect drawn("#. ##").grown(1) == drawn("###. #### #### ####", -1, -1)
}

test "a wide margin has rounded corners" {
  expect picture_of(drawn("#").grown(5)).starts_with("..#######.. .#########. ###########")
}

test "distance is measured in a straight line" {
  // Three columns and four rows lie between the squares.
  expect not drawn("#").is_near(4, 5, 5)
  expect drawn("#").is_near(4, 5, 6)
}

test "a shape's picture reads back" (blot: Blot) {
  shape = blot.shape(-2, 3)
  expect Shape.from_picture(shape.bounds.left, shape.bounds.top, shape.picture()) == shape
}
