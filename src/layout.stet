// The terms that claims use for what a bin holds, and for how two bins compare.

part of bin

// An item could take this rectangle without breaking a rule, though the bin might have to grow.
pub spec fn is_vacant<Item: Owned>(
  rect: Rect,
  placements: [Placement<Item>],
  limit: Extent,
  padding: Int,
) -> Bool {
  is_within(rect, limit)
    and every placement in placements { are_apart(rect, placement.rect, padding) }
}

pub spec fn can_take<Item: Owned>(bin: Bin<Item>, rect: Rect) -> Bool {
  is_vacant(rect, bin.placements, bin.sizing.limit, bin.padding)
}

pub spec fn has_settings<Item: Owned>(bin: Bin<Item>, sizing: Sizing, padding: Int) -> Bool {
  bin.sizing == sizing and bin.padding == padding
}

// The two bins have the same settings, size and rectangles, whichever items are in those.
pub spec fn has_same_layout<A: Owned, B: Owned>(a: Bin<A>, b: Bin<B>) -> Bool {
  has_settings(a, b.sizing, b.padding)
    and a.size == b.size
    and a.placements.size == b.placements.size
    and every i, placed in a.placements {
      placed.rect == b.placements[i].rect and placed.is_turned == b.placements[i].is_turned
    }
}

// They also keep the same record of their free space, so nothing but their items can differ.
spec fn differ_only_in_items<A: Owned, B: Owned>(a: Bin<A>, b: Bin<B>) -> Bool {
  has_same_layout(a, b) and a.free == b.free and a.largest_square == b.largest_square
}

// One item has taken the place of another at this corner, and nothing else has changed.
pub spec fn only_swapped<Item: Owned>(
  before: Bin<Item>,
  after: Bin<Item>,
  left: Int,
  top: Int,
  taken_out: Item,
  put_in: Item,
) -> Bool {
  differ_only_in_items(before, after)
    and (any placed in before.placements { has_corner(placed.rect, left, top) })
    and every i, placed in before.placements {
      if has_corner(placed.rect, left, top) {
        identical(placed.item, taken_out) and identical(after.placements[i].item, put_in)
      } else {
        identical(after.placements[i].item, placed.item)
      }
    }
}
