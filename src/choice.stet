// README.md's "How it chooses", as the terms that the claims use. They look only at a bin's items
// and settings, and share no code with the search, its scores or its list of free space.

part of bin

// A vacant rectangle that can't be stretched in any direction, even with the bin at its limit.
spec fn is_maximal<Item: Owned>(bin: Bin<Item>, space: Rect) -> Bool {
  can_take(bin, space) and every larger: Rect {
    if can_take(bin, larger) and is_inside(space, larger) { larger == space }
  }
}

// One way to place an item: in the top left corner of a space, and one way up. The width and height
// are the item's as it would lie.
spec data Choice { space: Rect, width: Int, height: Int, is_turned: Bool }

spec fn choice_of(space: Rect, width: Int, height: Int, is_turned: Bool) -> Choice {
  if is_turned {
    Choice { space, width: height, height: width, is_turned }
  } else {
    Choice { space, width, height, is_turned }
  }
}

spec fn fits(choice: Choice) -> Bool {
  choice.space.left + choice.width <= choice.space.right
    and choice.space.top + choice.height <= choice.space.bottom
}

// Of two choices, the one with the lower rank wins. The parts are compared in order.
spec fn rank(choice: Choice, sizing: Sizing, size: Extent) -> (Int, Int, Int, Int, Bool, Int, Int) {
  right = choice.space.left + choice.width
  bottom = choice.space.top + choice.height
  (bin_width, bin_height) = size_to_reach(sizing, size, right, bottom)
  across = min(choice.space.right, bin_width) - right
  down = min(choice.space.bottom, bin_height) - bottom
  (
    max(bin_width, bin_height),
    min(bin_width, bin_height),
    min(across, down),
    max(across, down),
    choice.is_turned,
    choice.space.top,
    choice.space.left,
  )
}

// The item is in the corner of a maximal space, and no other such space would rank better, either
// way up that's allowed.
pub spec fn is_best_fit<Item: Owned>(
  bin: Bin<Item>,
  rect: Rect,
  is_turned: Bool,
  width: Int,
  height: Int,
  may_turn: Bool,
) -> Bool {
  any space: Rect {
    chosen = choice_of(space, width, height, is_turned)
    is_maximal(bin, space)
      and fits(chosen)
      and rect.left == space.left
      and rect.top == space.top
      and every other: Rect {
        if is_maximal(bin, other) {
          is_unbeaten(chosen, choice_of(other, width, height, false), bin.sizing, bin.size)
            and (not may_turn
              or is_unbeaten(chosen, choice_of(other, width, height, true), bin.sizing, bin.size))
        }
      }
  }
}

spec fn is_unbeaten(chosen: Choice, rival: Choice, sizing: Sizing, size: Extent) -> Bool {
  not fits(rival) or rank(chosen, sizing, size) <= rank(rival, sizing, size)
}

// The rules below look at every position in the bin, and not just at the corners that are tried.

spec fn is_position_for<Item: Owned>(
  bin: Bin<Item>,
  rect: Rect,
  width: Int,
  height: Int,
  may_turn: Bool,
) -> Bool {
  can_take(bin, rect)
    and (has_size(rect, false, width, height) or (may_turn and has_size(rect, true, width, height)))
}

// No position in the bin would do for an item, either way up that's allowed.
pub spec fn is_too_full<Item: Owned>(
  bin: Bin<Item>,
  width: Int,
  height: Int,
  may_turn: Bool,
) -> Bool {
  every rect: Rect { not is_position_for(bin, rect, width, height, may_turn) }
}

// The bin has grown by just the steps that it took to hold the rectangle, if any.
pub spec fn grew_to_hold<Item: Owned>(before: Bin<Item>, after: Bin<Item>, rect: Rect) -> Bool {
  (after.size.width, after.size.height)
    == size_to_reach(before.sizing, before.size, rect.right, rect.bottom)
}

// The longer side that the bin would have with an item in the rectangle, and then the shorter.
spec fn sides_with<Item: Owned>(bin: Bin<Item>, rect: Rect) -> (Int, Int) {
  (width, height) = size_to_reach(bin.sizing, bin.size, rect.right, rect.bottom)
  (max(width, height), min(width, height))
}

// The bin doesn't grow for the item if it fits anywhere in it. If it has to, no other position
// would have left it smaller.
pub spec fn grows_least<Item: Owned>(
  bin: Bin<Item>,
  rect: Rect,
  width: Int,
  height: Int,
  may_turn: Bool,
) -> Bool {
  every other: Rect {
    if is_position_for(bin, other, width, height, may_turn) {
      sides_with(bin, rect) <= sides_with(bin, other)
        and (is_within(rect, bin.size) or not is_within(other, bin.size))
    }
  }
}

// Any position can slide up and left to the corner of a maximal space, where it needs no more of
// the bin than it did.
proof fn best_fit_grows_least<Item: Owned>(
  bin: Bin<Item>,
  rect: Rect,
  is_turned: Bool,
  width: Int,
  height: Int,
  may_turn: Bool,
) {
  require has_size(rect, is_turned, width, height), can_take(bin, rect)
  require is_best_fit(bin, rect, is_turned, width, height, may_turn)
  claim grows_least(bin, rect, width, height, may_turn)

  prove every other: Rect {
    if is_position_for(bin, other, width, height, may_turn) {
      sides_with(bin, rect) <= sides_with(bin, other)
    }
  } by {
    if bin.free.first_where(space => is_inside(other, space)) is some(space) {
      prove is_maximal(bin, space)
      right = space.left + other.right - other.left
      bottom = space.top + other.bottom - other.top
      further_takes_more(
        bin.sizing.growth, bin.size.width, right, other.right, bin.sizing.limit.width,
      )
      further_takes_more(
        bin.sizing.growth, bin.size.height, bottom, other.bottom, bin.sizing.limit.height,
      )
    }
  }
}

// A bin's layout leaves just one best fit, whichever items it holds.
pub proof fn layout_decides_best_fit<Item: Owned>(
  a: Bin<Item>,
  b: Bin<Item>,
  in_a: (Rect, Bool),
  in_b: (Rect, Bool),
  width: Int,
  height: Int,
  may_turn: Bool,
) {
  require has_same_layout(a, b), may_turn or not (in_a.1 or in_b.1)
  require has_size(in_a.0, in_a.1, width, height), has_size(in_b.0, in_b.1, width, height)
  require is_best_fit(a, in_a.0, in_a.1, width, height, may_turn)
  require is_best_fit(b, in_b.0, in_b.1, width, height, may_turn)
  claim in_a == in_b

  prove every rect: Rect { can_take(a, rect) == can_take(b, rect) }
}
