expect spot_at(3, 2) == 27
expect not is_dark(0) and is_dark(1) and is_dark(12) and not is_dark(13)

test "each heading leads to its own neighbor" {
  expect Heading.all.filter_map(heading => toward(27, heading, 1))
    == [15, 16, 28, 40, 39, 38, 26, 14]
  expect toward(27, :southeast, 3) == 66
}

test "the floor doesn't wrap round at a wall" {
  expect toward(11, :east, 1) is none and toward(12, :west, 1) is none
  expect toward(5, :north, 1) is none and toward(90, :south, 1) is none
}

test "left and right are the vacuum's own" {
  expect Turn.all.map(turn => Heading.south.turned(turn))
    == [:south, :southeast, :southwest, :east, :west, :northeast, :northwest, :north]
}
