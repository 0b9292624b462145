// A bin's free space, as a list of its maximal free rectangles: those that keep the padding from
// every item, and can't be stretched in any direction. They may overlap each other.

import cost
import ./geometry { Distance, Rect, are_apart, is_inside }

pub spec fn covers(free: [Rect], rect: Rect) -> Bool {
  any space in free { is_inside(rect, space) }
}

// No rectangle in the list lies inside a different one.
pub spec fn none_nested(free: [Rect]) -> Bool {
  every inner in free {
    every outer in free { inner == outer or not is_inside(inner, outer) }
  }
}

// Takes `used`, and the padding around it, out of the free space.
pub fn carve(edit free: List<Rect>, used: Rect, padding: Distance) {
  claim every space in free { are_apart(space, used, padding) and covers(old free, space) }

  // No other free space is lost.
  claim every rect: Rect {
    if covers(old free, rect) and are_apart(rect, used, padding) { covers(free, rect) }
  }

  claim if none_nested(old free) { none_nested(free) }

  // However many spaces it cuts through, there's no more work than sorting them. The factor has
  // room for the logarithm of any list's size.
  claim cost.steps() <= 2000 * (old free.size + 1)

  nearby = free.filter(space => space.gap_to(used) <= padding)
  free.retain(space => space.gap_to(used) >= padding)

  // Every piece touches the padding, so a space that contains one does too. Only those few are
  // compared with the pieces.
  touching = nearby.filter(space => space.gap_to(used) == padding)
  var pieces = List<Rect>()
  for at, space in nearby {
    invariant none_nested(pieces)
    invariant every kept in pieces { kept.gap_to(used) == padding and not covers(touching, kept) }
    invariant every kept in pieces { covers(old free, kept) }
    invariant every rect: Rect {
      if covers(nearby[..at], rect) and are_apart(rect, used, padding) {
        covers(touching, rect) or covers(pieces, rect)
      }
    }

    if space.gap_to(used) == padding { continue }
    spec earlier = pieces
    around = pieces_around(space, used, padding)
    for done, piece in around {
      invariant none_nested(pieces)
      invariant every kept in pieces { kept.gap_to(used) == padding and not covers(touching, kept) }
      invariant every kept in pieces { covers(old free, kept) }
      invariant every rect: Rect {
        if covers(earlier, rect) or covers(around[..done], rect) {
          covers(touching, rect) or covers(pieces, rect)
        }
      }

      if not touching.any(other => other.contains(piece)) { add_maximal(edit pieces, piece) }
    }
  }

  free.append(pieces)
}

// Returns what's left of `space` on each of the four sides of `used`, which it's too close to.
fn pieces_around(space: Rect, used: Rect, padding: Distance) -> List<Rect> {
  require space.gap_to(used) < padding
  claim every piece in result { are_apart(piece, used, padding) and is_inside(piece, space) }
  claim every piece in result { piece.gap_to(used) == padding }
  claim every rect: Rect {
    if is_inside(rect, space) and are_apart(rect, used, padding) { covers(result, rect) }
  }

  var pieces = List<Rect>()
  if used.left - space.left > padding { pieces.push(Rect { ..space, right: used.left - padding }) }
  if space.right - used.right > padding {
    pieces.push(Rect { ..space, left: used.right + padding })
  }

  if used.top - space.top > padding { pieces.push(Rect { ..space, bottom: used.top - padding }) }
  if space.bottom - used.bottom > padding {
    pieces.push(Rect { ..space, top: used.bottom + padding })
  }

  pieces
}

// Adds a piece to a list in which no rectangle contains another, and keeps it that way.
fn add_maximal(edit pieces: List<Rect>, piece: Rect) {
  claim every kept in pieces { kept == piece or (old pieces).has(kept) }
  claim every rect: Rect {
    if covers(old pieces, rect) or is_inside(rect, piece) { covers(pieces, rect) }
  }

  claim if none_nested(old pieces) { none_nested(pieces) }

  if pieces.any(other => other.contains(piece)) { return }
  pieces.retain(other => not piece.contains(other))
  pieces.push(piece)
}

// Returns the side of the largest square that's free. No item with a longer short side can fit.
pub fn largest_square(free: [Rect]) -> Distance {
  claim every space in free {
    min(space.right - space.left, space.bottom - space.top) <= result
  }

  var side: Distance = 0
  for space in free { side = max(side, space.extent().shorter_side()) }
  side
}
