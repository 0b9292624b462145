// README.md's "How it chooses", as the terms that the claims use. They look only at a bin's items
// and settings, and share no code with the search, its scores or its list of free space.

part of bin

// A vacant rectangle that can't be stretched in any direction, even with the bin at its limit.
spec fn is_maximal<Item: Owned>(bin: Bin<Item>, space: Rect) -> Bool {
  can_take(bin, space) and every larger: Rect {
    if can_take(bin, larger) and is_inside(space, larger) { larger == space }
  }
}

spec fn may_lie(piece: Piece, is_turned: Bool) -> Bool {
  piece.turn == :either or is_turned == (piece.turn == :turned)
}

// The rectangle is just the piece's size, with the piece a way up that's allowed.
pub spec fn lies_in(piece: Piece, rect: Rect, is_turned: Bool) -> Bool {
  may_lie(piece, is_turned) and has_size(rect, is_turned, piece.width, piece.height)
}

// One way to place an item: in the top left corner of a space, and one way up. The width and height
// are the item's as it would lie.
spec data Choice { space: Rect, width: Int, height: Int, is_turned: Bool }

spec fn choice_of(space: Rect, piece: Piece, is_turned: Bool) -> Choice {
  if is_turned {
    Choice { space, width: piece.height, height: piece.width, is_turned }
  } else {
    Choice { space, width: piece.width, height: piece.height, is_turned }
  }
}

spec fn fits(choice: Choice) -> Bool {
  choice.space.left + choice.width <= choice.space.right
    and choice.space.top + choice.height <= choice.space.bottom
}

// The piece may lie this way up, and then fits the space.
spec fn is_open(space: Rect, piece: Piece, is_turned: Bool) -> Bool {
  may_lie(piece, is_turned) and fits(choice_of(space, piece, is_turned))
}

// Of two choices, the one with the lower rank wins. The parts are compared in order.
type Rank = (Int, Int, Int, Int, Bool, Int, Int)

spec fn rank(choice: Choice, sizing: Sizing, size: Extent) -> Rank {
  right = choice.space.left + choice.width
  bottom = choice.space.top + choice.height
  (bin_width, bin_height) = size_to_reach(sizing, size, right, bottom)
  across = min(choice.space.right, bin_width) - right
  down = min(choice.space.bottom, bin_height) - bottom
  (
    max(bin_width, bin_height),
    min(bin_width, bin_height),
    min(across, down),
    max(across, down),
    choice.is_turned,
    choice.space.top,
    choice.space.left,
  )
}

// The piece is in the corner of a maximal space, and no other such space would rank better.
pub spec fn is_best_fit<Item: Owned>(
  bin: Bin<Item>,
  rect: Rect,
  is_turned: Bool,
  piece: Piece,
) -> Bool {
  any space: Rect {
    chosen = choice_of(space, piece, is_turned)
    is_maximal(bin, space)
      and fits(chosen)
      and rect.left == space.left
      and rect.top == space.top
      and every other: Rect {
        if is_maximal(bin, other) {
          is_unbeaten_in(other, rank(chosen, bin.sizing, bin.size), piece, bin.sizing, bin.size)
        }
      }
  }
}

// The piece would rank no better in this space, either way up that's allowed.
spec fn is_unbeaten_in(
  space: Rect,
  best: Rank,
  piece: Piece,
  sizing: Sizing,
  size: Extent,
) -> Bool {
  (not is_open(space, piece, false) or best <= rank(choice_of(space, piece, false), sizing, size))
    and (not is_open(space, piece, true)
      or best <= rank(choice_of(space, piece, true), sizing, size))
}

// The rules below look at every position in the bin, and not just at the corners that are tried.

pub spec fn is_position_for<Item: Owned>(bin: Bin<Item>, rect: Rect, piece: Piece) -> Bool {
  can_take(bin, rect) and (lies_in(piece, rect, false) or lies_in(piece, rect, true))
}

// No position in the bin would do for the piece, either way up that's allowed.
pub spec fn is_too_full<Item: Owned>(bin: Bin<Item>, piece: Piece) -> Bool {
  every rect: Rect { not is_position_for(bin, rect, piece) }
}

// The bin has grown by just the steps that it took to hold the rectangle, if any.
pub spec fn grew_to_hold<Item: Owned>(before: Bin<Item>, after: Bin<Item>, rect: Rect) -> Bool {
  (after.size.width, after.size.height)
    == size_to_reach(before.sizing, before.size, rect.right, rect.bottom)
}

// The longer side that the bin would have with an item in the rectangle, and then the shorter.
spec fn sides_with<Item: Owned>(bin: Bin<Item>, rect: Rect) -> (Int, Int) {
  (width, height) = size_to_reach(bin.sizing, bin.size, rect.right, rect.bottom)
  (max(width, height), min(width, height))
}

// The bin doesn't grow for the item if it fits anywhere in it. If it has to, no other position
// would have left it smaller.
pub spec fn grows_least<Item: Owned>(bin: Bin<Item>, rect: Rect, piece: Piece) -> Bool {
  every other: Rect {
    if is_position_for(bin, other, piece) {
      sides_with(bin, rect) <= sides_with(bin, other)
        and (is_within(rect, bin.size) or not is_within(other, bin.size))
    }
  }
}

// Any position can slide up and left to the corner of a maximal space, where it needs no more of
// the bin than it did.
proof fn best_fit_grows_least<Item: Owned>(
  bin: Bin<Item>,
  rect: Rect,
  is_turned: Bool,
  piece: Piece,
) {
  require lies_in(piece, rect, is_turned), can_take(bin, rect)
  require is_best_fit(bin, rect, is_turned, piece)
  claim grows_least(bin, rect, piece)

  prove every other: Rect {
    if is_position_for(bin, other, piece) { sides_with(bin, rect) <= sides_with(bin, other) }
  } by {
    if bin.free.first_where(space => is_inside(other, space)) is some(space) {
      prove is_maximal(bin, space)
      right = space.left + other.right - other.left
      bottom = space.top + other.bottom - other.top
      further_takes_more(
        bin.sizing.growth, bin.size.width, right, other.right, bin.sizing.limit.width,
      )
      further_takes_more(
        bin.sizing.growth, bin.size.height, bottom, other.bottom, bin.sizing.limit.height,
      )
    }
  }
}

// A bin's layout leaves just one best fit, whichever items it holds.
pub proof fn layout_decides_best_fit<Item: Owned>(
  a: Bin<Item>,
  b: Bin<Item>,
  in_a: (Rect, Bool),
  in_b: (Rect, Bool),
  piece: Piece,
) {
  require has_same_layout(a, b)
  require lies_in(piece, in_a.0, in_a.1), lies_in(piece, in_b.0, in_b.1)
  require is_best_fit(a, in_a.0, in_a.1, piece)
  require is_best_fit(b, in_b.0, in_b.1, piece)
  claim in_a == in_b

  prove every rect: Rect { can_take(a, rect) == can_take(b, rect) }
}
