// How large a bin starts, and how it grows.

import ./geometry { Extent, Length, Rect }

// With `doubling`, a side that's too short doubles until it's long enough or reaches its limit, as
// suits a texture. With `exact`, it grows by just what's needed, as suits a roll of paper.
pub type Growth = doubling | exact

// A fixed bin is one that starts at its limit.
pub data Sizing { start: Extent, limit: Extent, growth: Growth = :doubling }
  where start.fits_in(limit)

// Returns the size that a bin has to grow to, if any, to hold a rectangle within its limit.
internal fn Sizing.grown(self, size: Extent, rect: Rect) -> Extent {
  require rect.right <= @limit.width, rect.bottom <= @limit.height

  Extent {
    width: grown_side(@growth, size.width, rect.right, @limit.width),
    height: grown_side(@growth, size.height, rect.bottom, @limit.height),
  }
}

fn grown_side(growth: Growth, side: Length, needed: Length, limit: Length) -> Length {
  require needed <= limit
  claim result >= side and result >= needed and result <= max(side, limit)
  claim result == side_to_reach(growth, side, needed, limit)
  claim result == side or is_called_for(growth, result, needed)

  match growth {
    :exact => max(side, needed)
    :doubling => {
      var length = side
      while length < needed {
        length = if length > limit / 2 { limit } else { length * 2 }
      }

      length
    }
  }
}

// The claims use these terms, which share no code with the functions above.

// The first length that's enough, of those that a side passes through as it grows.
pub spec fn side_to_reach(growth: Growth, side: Int, needed: Int, limit: Int) -> Int {
  claim if 1 <= side <= limit and needed <= limit { max(side, needed) <= result <= limit }
  decreases needed - side

  if side >= needed or side < 1 { return side }
  match growth {
    :exact => needed
    :doubling => if 2 * side >= limit {
      limit
    } else {
      side_to_reach(growth, 2 * side, needed, limit)
    }
  }
}

// The width and height that a bin grows to, if it has to grow, to reach a right and a bottom edge.
pub spec fn size_to_reach(sizing: Sizing, size: Extent, right: Int, bottom: Int) -> (Int, Int) {
  (
    side_to_reach(sizing.growth, size.width, right, sizing.limit.width),
    side_to_reach(sizing.growth, size.height, bottom, sizing.limit.height),
  )
}

// A side that has grown ends at an item's far edge, or is less than twice as far if it doubles.
pub spec fn is_called_for(growth: Growth, side: Int, edge: Int) -> Bool {
  match growth {
    :exact => side == edge
    :doubling => side < 2 * edge
  }
}

// Reaching further never takes a shorter side.
pub proof fn further_takes_more(growth: Growth, side: Int, near: Int, far: Int, limit: Int) {
  require 1 <= side <= limit, near <= far <= limit
  claim side <= side_to_reach(growth, side, near, limit) <= side_to_reach(growth, side, far, limit)
  decreases far - side

  if side < far and 2 * side < limit { further_takes_more(growth, 2 * side, near, far, limit) }
}
