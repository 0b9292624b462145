fn rect(left: Int, top: Int, right: Int, bottom: Int) -> Rect { Rect { left, top, right, bottom } }

test "an item in the middle leaves four spaces, each the padding away from it" {
  var free: List<Rect> = [rect(0, 0, 10, 10)]
  carve(edit free, rect(4, 3, 6, 7), 1)
  expect free == [rect(0, 0, 3, 10), rect(7, 0, 10, 10), rect(0, 0, 10, 2), rect(0, 8, 10, 10)]
}

test "a strip that's no wider than the padding isn't free" {
  var free: List<Rect> = [rect(0, 0, 10, 10)]
  carve(edit free, rect(0, 0, 8, 10), 2)
  expect free.is_empty()
}

test "an item that cuts through a staircase leaves each step above it, and one space below" {
  var free: List<Rect> = [rect(6, 0, 10, 10), rect(4, 1, 10, 10), rect(2, 2, 10, 10)]
  carve(edit free, rect(2, 4, 10, 6), 0)
  expect free == [rect(6, 0, 10, 4), rect(4, 1, 10, 4), rect(2, 2, 10, 4), rect(2, 6, 10, 10)]
}

const side = 8

type Cell = Int where 0 <= it < side
type SmallLength = Int where 1 <= it <= 3
type SmallPadding = Int where 0 <= it <= 2

// The model looks at single cells. It's false for any area that leaves the bin.
fn is_free(blocked: Set<(Int, Int)>, left: Int, top: Int, right: Int, bottom: Int) -> Bool {
  for x in left..right {
    for y in top..bottom {
      if not (0 <= x < side and 0 <= y < side) or blocked.has((x, y)) { return false }
    }
  }

  true
}

fn maximal_rects(blocked: Set<(Int, Int)>) -> List<Rect> {
  var found = List<Rect>()
  for left in 0..side {
    for top in 0..side {
      for right in left + 1..=side {
        for bottom in top + 1..=side {
          if not is_free(blocked, left, top, right, bottom) { break }
          can_stretch = is_free(blocked, left - 1, top, left, bottom)
            or is_free(blocked, right, top, right + 1, bottom)
            or is_free(blocked, left, top - 1, right, top)
            or is_free(blocked, left, bottom, right, bottom + 1)
          if not can_stretch { found.push(rect(left, top, right, bottom)) }
        }
      }
    }
  }

  found
}

test "the list is exactly the maximal free rectangles" (
  items: List<(Cell, Cell, SmallLength, SmallLength)>,
  padding: SmallPadding,
) {
  var free: List<Rect> = [rect(0, 0, side, side)], blocked = Set<(Int, Int)>()
  for (left, top, width, height) in items {
    if not is_free(blocked, left, top, left + width, top + height) { continue }
    carve(edit free, rect(left, top, left + width, top + height), padding)
    for x in left - padding..left + width + padding {
      for y in top - padding..top + height + padding { blocked.add((x, y)) }
    }

    expect free.sorted_by(r => (r.left, r.top, r.right, r.bottom)) == maximal_rects(blocked)
  }
}

expect largest_square([]) == 0
expect largest_square([rect(0, 0, 9, 2), rect(0, 0, 3, 4), rect(0, 0, 1, 9)]) == 3
