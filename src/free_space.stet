// A bin's free space, as a list of its maximal free rectangles: those that keep the padding from
// every item, and can't be stretched in any direction. They may overlap each other.

import ./geometry { Distance, Rect, are_apart, is_inside }

pub spec fn covers(free: [Rect], rect: Rect) -> Bool {
  any space in free { is_inside(rect, space) }
}

// No rectangle in the list lies inside a different one.
pub spec fn none_nested(free: [Rect]) -> Bool {
  every inner in free {
    every outer in free { inner == outer or not is_inside(inner, outer) }
  }
}

// No rectangle in the list could be stretched up, down or sideways into another.
pub spec fn none_stretch(free: [Rect]) -> Bool {
  every space in free {
    every other in free { not stretches_into(space, other) }
  }
}

// `other` runs along the whole of one side of `space`, and reaches out beyond it.
pub spec fn stretches_into(space: Rect, other: Rect) -> Bool {
  spans_width = other.left <= space.left and space.right <= other.right
  spans_height = other.top <= space.top and space.bottom <= other.bottom
  (spans_width and other.top < space.top <= other.bottom)
    or (spans_width and other.top <= space.bottom < other.bottom)
    or (spans_height and other.left < space.left <= other.right)
    or (spans_height and other.left <= space.right < other.right)
}

// Takes `used`, and the padding around it, out of the free space.
pub fn carve(edit free: List<Rect>, used: Rect, padding: Distance) {
  claim every space in free { are_apart(space, used, padding) and covers(old free, space) }

  // No other free space is lost.
  claim every rect: Rect {
    if covers(old free, rect) and are_apart(rect, used, padding) { covers(free, rect) }
  }

  claim if none_stretch(old free) { none_nested(free) }

  // Every piece touches the padding, so a space that contains one does too. The spaces that are
  // further off can stay as they are.
  nearby = free.filter(space => space.gap_to(used) <= padding)
  free.retain(space => space.gap_to(used) > padding)
  free.append(outermost(cut_up(nearby, used, padding), used, padding))
}

// Returns the pieces that are left of some spaces that reach `used` or its padding.
fn cut_up(nearby: [Rect], used: Rect, padding: Distance) -> List<Rect> {
  require nearby.all(space => space.gap_to(used) <= padding)
  claim every piece in result { piece.gap_to(used) == padding and covers(nearby, piece) }
  claim every rect: Rect {
    if covers(nearby, rect) and are_apart(rect, used, padding) { covers(result, rect) }
  }

  claim if none_stretch(nearby) { nest_in_lanes(result, used, padding) }

  var pieces = List<Rect>()
  for space in nearby {
    invariant every piece in pieces {
      any whole in nearby { is_piece_of(piece, whole, used, padding) }
    }

    pieces.append(pieces_around(space, used, padding))
  }

  pieces
}

// Returns what's left of `space` on each of the four sides of `used`. If it only touches the
// padding, that's all of it.
fn pieces_around(space: Rect, used: Rect, padding: Distance) -> List<Rect> {
  require space.gap_to(used) <= padding
  claim every piece in result { is_piece_of(piece, space, used, padding) }
  claim every rect: Rect {
    if is_inside(rect, space) and are_apart(rect, used, padding) { covers(result, rect) }
  }

  if space.gap_to(used) == padding { return [space] }
  var pieces = List<Rect>()
  if used.left - space.left > padding { pieces.push(Rect { ..space, right: used.left - padding }) }
  if space.right - used.right > padding {
    pieces.push(Rect { ..space, left: used.right + padding })
  }

  if used.top - space.top > padding { pieces.push(Rect { ..space, bottom: used.top - padding }) }
  if space.bottom - used.bottom > padding {
    pieces.push(Rect { ..space, top: used.bottom + padding })
  }

  pieces
}

// Leaves out each piece that's inside another. One item can cut through thousands of spaces, so it
// would be too slow to compare every pair. But a piece can only be inside one of its own lane, and
// once they're sorted, the last one that was kept reaches furthest along it.
fn outermost(take pieces: List<Rect>, used: Rect, padding: Distance) -> List<Rect> {
  claim every piece in result { (old pieces).has(piece) }
  claim every piece in old pieces { covers(result, piece) }
  claim if nest_in_lanes(old pieces, used, padding) { none_nested(result) }

  pieces.sort_by(piece => strip_of(piece, used, padding).order())
  var kept = List<Rect>()
  for at, piece in pieces {
    invariant every each in kept { pieces[..at].has(each) }
    invariant every each in pieces[..at] { covers(kept, each) }
    invariant if kept.last() is some(last) {
      every each in kept {
        (a, b) = (strip_of(each, used, padding), strip_of(last, used, padding))
        a.order() <= b.order() and (a.lane != b.lane or a.end <= b.end)
      }
    }

    if kept.last() is some(last) and last.contains(piece) { continue }
    kept.push(piece)
  }

  kept
}

// A piece to the left or right of an item lies in the lane between its own left and right edges,
// and runs down it from `start` to `end`. One that's above or below runs across.
data Strip { lane: Lane, start: Distance, end: Distance }
data Lane { runs_across: Bool, edges: (Int, Int) }

Lane is Ordered

fn strip_of(piece: Rect, used: Rect, padding: Distance) -> Strip {
  if used.left - piece.right >= padding or piece.left - used.right >= padding {
    lane = Lane { runs_across: false, edges: (piece.left, piece.right) }
    Strip { lane, start: piece.top, end: piece.bottom }
  } else {
    lane = Lane { runs_across: true, edges: (piece.top, piece.bottom) }
    Strip { lane, start: piece.left, end: piece.right }
  }
}

// Sorts a strip before any that it contains.
fn Strip.order(self) -> (Lane, Int, Int) { (@lane, @start, -@end) }

// Returns the side of the largest square that's free. No item with a longer short side can fit.
pub fn largest_square(free: [Rect]) -> Distance {
  claim every space in free {
    min(space.right - space.left, space.bottom - space.top) <= result
  }

  var side: Distance = 0
  for space in free { side = max(side, space.extent().shorter_side()) }
  side
}

// The claims of the private functions are written in these terms.

// The piece is all that `space` has on one side of `used` and its padding.
spec fn is_piece_of(piece: Rect, space: Rect, used: Rect, padding: Distance) -> Bool {
  if space.gap_to(used) == padding { return piece == space }
  edges = (piece.left, piece.top, piece.right, piece.bottom)
  space.gap_to(used) < padding
    and (edges == (space.left, space.top, used.left - padding, space.bottom)
      or edges == (used.right + padding, space.top, space.right, space.bottom)
      or edges == (space.left, space.top, space.right, used.top - padding)
      or edges == (space.left, used.bottom + padding, space.right, space.bottom))
}

// A piece is only inside those of its own lane, or else its space could have stretched.
spec fn nest_in_lanes(pieces: [Rect], used: Rect, padding: Distance) -> Bool {
  every inner in pieces {
    every outer in pieces {
      if is_inside(inner, outer) {
        strip_of(inner, used, padding).lane == strip_of(outer, used, padding).lane
      }
    }
  }
}
