// The terms that the claims about adding items are written in. A user's own claims can use those
// that are `pub`.

part of rectpack

// The item is either placed just once, at its spot, or handed back with the bins as they were.
spec fn accounts_for_item<Item: Owned>(
  before: [Bin<Item>],
  after: [Bin<Item>],
  item: Item,
  outcome: Outcome<Item>,
) -> Bool {
  match outcome {
    :placed(spot) => only_gained(before, after, item, spot) and every other: Item {
      times_placed(after, other)
        == times_placed(before, other) + if identical(other, item) { 1 } else { 0 }
    }
    :unplaced(unplaced) => identical(unplaced.item, item) and identical(after, before)
  }
}

// The piece went where README.md's "How it chooses" says, and its bin grew by the usual steps. Or
// else it was refused for a true reason.
spec fn is_as_chosen<Item: Owned>(
  before: [Bin<Item>],
  after: [Bin<Item>],
  piece: Piece,
  outcome: Outcome<Item>,
  sizing: Sizing,
  options: Options,
) -> Bool {
  match outcome {
    :placed(spot) => is_spot_for(spot, piece, before, sizing, options)
      and spot.bin < after.size
      and bins.grew_to_hold(
        bin_or_new(before, spot.bin, sizing, options),
        after[spot.bin],
        spot.rect,
      )
    :unplaced(unplaced) => is_true_reason(unplaced.reason, piece, before, sizing.limit, options)
  }
}

// Every item is placed or handed back, and none is both or appears twice. If they're all handed
// back, the bins are as they were.
spec fn accounts_for_batch<Item: Owned>(
  before: [Bin<Item>],
  after: [Bin<Item>],
  items: [Item],
  unplaced: [Unplaced<Item>],
) -> Bool {
  (unplaced.size != items.size or identical(after, before)) and every item: Item {
    times_placed(after, item) + unplaced.count(left => identical(left.item, item))
      == times_placed(before, item) + items.count_of(item)
  }
}

// The reason for each refusal is true. This asks whether `shape_of` returns, for the same reason
// that Packer's own claim does.
spec fn have_true_reasons<Item: Owned>(
  unplaced: [Unplaced<Item>],
  sizer: Sizer<Item>,
  all: [Bin<Item>],
  sizing: Sizing,
  options: Options,
) -> Bool {
  every left in unplaced {
    if sizer.shape_of(left.item) returns shape {
      is_justified(left.reason, shape, all, sizing.limit, options)
    }
  }
}

// This carries `shape_of` to a term. If it were passed bare, a user's release would have to prove
// its `require` clauses for every item.
spec data Sizer<Item: Owned> { shape_of: fn(Item) -> Shape }

// What a batch has to come to, however `add_all` goes about it. Only its claim uses this.
fn Packer.add_one_by_one(edit self, take items: List<Item>) -> List<Unplaced<Item>> {
  @sort_batch(edit items, :longer_side)
  var left_over = List<Unplaced<Item>>()
  for item in take items {
    if take @add(item) is :unplaced(unplaced) { left_over.push(unplaced) }
  }

  left_over
}

pub spec fn suits(shape: Shape, rect: Rect, is_turned: Bool) -> Bool {
  geometry.has_size(rect, is_turned, shape.width, shape.height)
    and (shape.may_turn or not is_turned)
}

// The reason that's given for an unplaced item is true.
pub spec fn is_justified<Item: Owned>(
  reason: Reason,
  shape: Shape,
  all: [Bin<Item>],
  limit: Extent,
  options: Options,
) -> Bool {
  is_true_reason(reason, as_held(shape, :free), all, limit, options)
}

// The same, for an item that may be held.
spec fn is_true_reason<Item: Owned>(
  reason: Reason,
  piece: Piece,
  all: [Bin<Item>],
  limit: Extent,
  options: Options,
) -> Bool {
  has_area = piece.width > 0 and piece.height > 0
  fits_alone = (piece.turn != :turned
      and piece.width <= limit.width
      and piece.height <= limit.height)
    or (piece.turn != :upright and piece.height <= limit.width and piece.width <= limit.height)
  match reason {
    :no_area => not has_area
    :too_large => has_area and not fits_alone
    :no_room => has_area
      and fits_alone
      and options.max_bins == all.size
      and every bin in all { bins.is_too_full(bin, piece) }
  }
}

// There's some true reason to refuse the piece.
spec fn must_refuse<Item: Owned>(
  piece: Piece,
  all: [Bin<Item>],
  limit: Extent,
  options: Options,
) -> Bool {
  is_true_reason(:no_area, piece, all, limit, options)
    or is_true_reason(:too_large, piece, all, limit, options)
    or is_true_reason(:no_room, piece, all, limit, options)
}

// The spot is in the first bin with any room for the item, grows it no more than any other
// would, and is the best fit there.
pub spec fn is_best_spot<Item: Owned>(
  spot: Spot,
  shape: Shape,
  all: [Bin<Item>],
  sizing: Sizing,
  options: Options,
) -> Bool {
  is_spot_for(spot, as_held(shape, :free), all, sizing, options)
}

// The same, for an item that may be held.
spec fn is_spot_for<Item: Owned>(
  spot: Spot,
  piece: Piece,
  all: [Bin<Item>],
  sizing: Sizing,
  options: Options,
) -> Bool {
  chosen = bin_or_new(all, spot.bin, sizing, options)
  bins.is_best_fit(chosen, spot.rect, spot.is_turned, piece)
    and bins.grows_least(chosen, spot.rect, piece)
    and every index, bin in all {
      if index < spot.bin { bins.is_too_full(bin, piece) }
    }
}

// The bin at an index, or the empty one that would be opened there.
pub spec fn bin_or_new<Item: Owned>(
  all: [Bin<Item>],
  index: Size,
  sizing: Sizing,
  options: Options,
) -> Bin<Item> {
  if index < all.size { all[index] } else { bins.empty<Item>(sizing, options.padding) }
}

pub spec fn times_placed<Item: Owned>(all: [Bin<Item>], item: Item) -> Int {
  all.sum(bin => bin.placements.count(placement => identical(placement.item, item)))
}

// Every placement is still where it was, in the same bin, and no bin has shrunk.
pub spec fn nothing_moved<Item: Owned>(before: [Bin<Item>], after: [Bin<Item>]) -> Bool {
  before.size <= after.size and every index, bin in before {
    bin.placements.is_prefix_of(after[index].placements)
      and bin.size.width <= after[index].size.width
      and bin.size.height <= after[index].size.height
  }
}

// The item has been added at the spot, in an old bin or one new one, and the other bins are as they
// were.
pub spec fn only_gained<Item: Owned>(
  before: [Bin<Item>],
  after: [Bin<Item>],
  item: Item,
  spot: Spot,
) -> Bool {
  earlier = if spot.bin < before.size { before[spot.bin].placements[..] } else { [] }
  placement = Placement { item, rect: spot.rect, is_turned: spot.is_turned }
  spot.bin <= before.size
    and after.size == max(before.size, spot.bin + 1)
    and identical(after[spot.bin].placements, earlier + [placement])
    and every index, bin in before { index == spot.bin or identical(after[index], bin) }
}
