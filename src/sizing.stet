// How large a bin starts, and how it grows.

import ./geometry { Extent, Length, Rect }

// With `doubling`, a side that's too short doubles until it's long enough or reaches its limit, as
// suits a texture. With `exact`, it grows by just what's needed, as suits a roll of paper.
pub type Growth = doubling | exact

// A fixed bin is one that starts at its limit.
pub data Sizing { start: Extent, limit: Extent, growth: Growth = :doubling }
  where start.fits_in(limit)

// Returns the size that a bin has to grow to, if any, to hold a rectangle within its limit.
internal fn Sizing.grown(self, size: Extent, rect: Rect) -> Extent {
  require rect.right <= @limit.width, rect.bottom <= @limit.height

  Extent {
    width: grown_side(@growth, size.width, rect.right, @limit.width),
    height: grown_side(@growth, size.height, rect.bottom, @limit.height),
  }
}

fn grown_side(growth: Growth, side: Length, needed: Length, limit: Length) -> Length {
  require needed <= limit
  claim result >= side and result >= needed and result <= max(side, limit)

  match growth {
    :exact => max(side, needed)
    :doubling => {
      var length = side
      while length < needed {
        length = if length > limit / 2 { limit } else { length * 2 }
      }

      length
    }
  }
}
