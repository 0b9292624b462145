// Swaps a placed item for another of the same size.

part of rectpack

// Why a swap wasn't made. If several apply, it's the first of them.
pub type SwapReason = no_such_item | different_size | may_not_turn

SwapReason is Shown {
  fn text(self) -> LogLine {
    match self {
      :no_such_item => "no item has its top left corner there"
      :different_size => "its width or height differs from the old item's"
      :may_not_turn => "it may not turn, and the old item lies turned"
    }
  }
}

pub data Refused<Item: Owned> { item: Item, reason: SwapReason }

// A swap hands back the old item if it was made, and the new one if it wasn't.
pub type SwapOutcome<Item: Owned> = swapped(Item) | refused(Refused<Item>)

// Swaps a new item for the one whose rectangle has this top left corner, in the bin at this index.
// The new item takes over its rectangle, its turn and its place in the bin's list. If it can't,
// it's handed back and nothing changes.
pub fn Packer.swap(edit self, bin: Int, left: Int, top: Int, take item: Item) -> SwapOutcome<Item>
    uses nothing {
  claim if result is :swapped(taken_out) {
    0 <= bin < @bins.size
      and bins.only_swapped((old @bins)[bin], @bins[bin], left, top, taken_out, old item)
  }

  claim @bins.size == (old @bins).size
  claim every i, other in old @bins { i == bin or identical(@bins[i], other) }

  // Exactly one item comes back, and none is lost or appears twice.
  claim every other: Item {
    times_placed(@bins, other) + (if identical(other, handed_back(result)) { 1 } else { 0 })
      == times_placed(old @bins, other) + if identical(other, old item) { 1 } else { 0 }
  }

  // It's refused just when there's a reason, and for the first one.
  claim if @shape_of(old item) returns shape {
    reason_not_to_swap(old @bins, bin, left, top, shape)
      == if result is :refused(refused) { refused.reason } else { none }
  }

  claim if result is :refused(refused) {
    identical(refused.item, old item) and identical(self, old self)
  }

  claim terminates

  index = @find_item(bin, left, top) else return :refused(Refused { item, reason: :no_such_item })
  placed = @bins[bin].placements[index]
  (shape, old_shape) = (@shape_of(item), @shape_of(placed.item))
  if shape.width != old_shape.width or shape.height != old_shape.height {
    return :refused(Refused { item, reason: :different_size })
  }

  if placed.is_turned and not shape.may_turn {
    return :refused(Refused { item, reason: :may_not_turn })
  }

  :swapped(bins.replace_item(edit @bins[bin], index, item))
}

// Returns the place in a bin's list of the item that has this top left corner.
fn Packer.find_item(self, bin: Int, left: Int, top: Int) -> Size? {
  found = try @bins.get(bin)
  found.placements.find_where(placed => placed.rect.left == left and placed.rect.top == top)
}

// The claims above are written in these terms, which share no code with the swap.

pub spec fn handed_back<Item: Owned>(outcome: SwapOutcome<Item>) -> Item {
  match outcome {
    :swapped(item) => item
    :refused(refused) => refused.item
  }
}

// The first reason, if there is one, why an item can't take the place of the one at this corner.
pub spec fn reason_not_to_swap<Item: Owned>(
  all: [Bin<Item>],
  bin: Int,
  left: Int,
  top: Int,
  shape: Shape,
) -> SwapReason? {
  placements = if 0 <= bin < all.size { all[bin].placements[..] } else { [] }
  placed = placements.first_where(each => geometry.has_corner(each.rect, left, top))
    else return :no_such_item
  if not geometry.has_size(placed.rect, placed.is_turned, shape.width, shape.height) {
    return :different_size
  }

  if suits(shape, placed.rect, placed.is_turned) { none } else { :may_not_turn }
}
