import ./fit { Pose }
import ./samples { Sample, drawn, numbered_shape }

// This is the SHA-256 of "##\n#.\n#.".
test "a fingerprint is what it was when acceptances were first saved" {
  expect of(drawn("..# ###", 7, 3))
    == "a138a4008ff19c88a09832616ac4ef29dbf23952a1b0de6e9290fae9814e836b"
}

test "moving, turning and flipping leave a fingerprint alone" (
  sample: Sample,
  pose: Pose,
  dx: i16,
) {
  for tool in sample.drawer().tools {
    expect of(Placement { pose, dx }.apply(tool.silhouette)) == tool.fingerprint
  }
}

test "of all the drawings of up to 4 by 3 squares, only those that are alike share a fingerprint" {
  var first_with = Map<Text, Shape>()
  for pattern in 1..1 << 12 {
    drawing = numbered_shape(pattern, 3).trimmed() else panic("it has a square")
    first = copy first_with.get_or_insert(of(drawing), drawing)
    expect Pose.all.any(pose => Placement { pose }.apply(drawing).picture() == first.picture())
  }
}
