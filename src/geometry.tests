fn square(left: Int, top: Int) -> Rect { Rect.at(left, top, Extent { width: 4, height: 4 }) }

test "the gap is negative for an overlap, and zero for a touch" {
  expect square(0, 0).gap_to(square(3, 3)) == -1
  expect square(0, 0).gap_to(square(4, 0)) == 0
  expect square(0, 9).gap_to(square(6, 0)) == 5
}

test "a rectangle contains itself, but not one that sticks out" {
  expect square(1, 1).contains(square(1, 1))
  expect not square(1, 1).contains(each(square(0, 1), square(2, 1), square(1, 0), square(1, 2)))
}
