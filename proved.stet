// Laws that compare two calls. This file is only here for its proofs, and users can't import it.

import ./rectpack {
  Outcome, Packer, Rect, Shape, Unplaced, Way, as_held, bin_or_new, is_best_spot, is_justified,
  items_of, suits, try_way,
}
import ./src/bin as bins

// A named way always comes to two passes, though it skips the second if the hold is free.
pub fn way_is_two_passes(packer: Packer<Int>, items: List<Int>, way: Way) -> ProofOnly<Bool> {
  claim result

  var named = copy packer, by_hand = copy packer, ordered = copy items
  unplaced = named.add_all_by(items, way)
  packer.sort_batch(edit ordered, way.order)
  refused = by_hand.offer_each(ordered, way.hold)
  expected = by_hand.offer_each(items_of(copy refused), :free)

  // After a free pass, a second one refuses the same items again.
  prove if way.hold is :free { identical(expected, refused) }
  proof_only(identical(named, by_hand) and identical(unplaced, expected))
}

// Naming "longer side, free" gives exactly a plain batch.
pub fn first_way_is_plain(packer: Packer<Int>, items: List<Int>) -> ProofOnly<Bool> {
  claim result

  var plain = copy packer, named = copy packer
  expected = plain.add_all(items)
  unplaced = named.add_all_by(items, Way { order: :longer_side, hold: :free })
  proof_only(identical(named, plain) and identical(unplaced, expected))
}

// The best way leaves exactly what naming it would have, so the others leave no trace.
pub fn best_is_as_named(packer: Packer<Int>, items: List<Int>) -> ProofOnly<Bool> {
  claim result

  var searched = copy packer, named = copy packer
  best = searched.add_all_best(items)
  unplaced = named.add_all_by(items, best.way)
  proof_only(identical(searched, named) and identical(best.unplaced, unplaced))
}

// On an outline, which is the copy of a packing that the search tries its ways on, no way ranks
// better than the best, and one that ties with it comes later. That the same is true of the packing
// itself is only tested, in tests/way_rules.tests.
pub fn best_wins_on_an_outline(
  original: Packer<Shape>,
  items: List<Shape>,
  way: Way,
) -> ProofOnly<Bool> {
  claim result

  packer = original.outline()
  var searched = copy packer, named = copy packer
  best = searched.add_all_best(items)
  unplaced = named.add_all_by(items, way)

  prove every i, bin in packer.bins {
    identical(packer.outline().bins[i].placements, bin.placements)
  }

  prove identical(packer.outline().bins, packer.bins)

  // The packing is its own outline, so each trial is just the batch in that way.
  prove identical(packer.outline(), packer)
  prove identical(items.map(item => packer.shape_of(item)), items)
  proof_only(
    (ranking(searched, best.unplaced), Int(best.way.order), Int(best.way.hold))
      <= (ranking(named, unplaced), Int(way.order), Int(way.hold))
  )
}

spec fn ranking(packer: Packer<Shape>, unplaced: [Unplaced<Shape>]) -> (Int, Int, Int) {
  (unplaced.size, packer.bins.size, packer.bins.sum(bin => bin.size.width * bin.size.height))
}

// Two packings that are alike, such as one and its copy, are still alike after a swap in either.
pub fn swap_keeps_alike(
  packer: Packer<Int>,
  twin: Packer<Int>,
  corner: (Int, Int, Int),
  item: Int,
) -> ProofOnly<Bool> {
  proved require are_alike(packer, twin)
  claim result

  (bin, left, top) = corner
  var swapped = copy packer
  _ = swapped.swap(bin, left, top, item)
  proof_only(are_alike(swapped, twin))
}

// An item fares the same in two packings that are alike, and they stay alike. So however many are
// added after a swap, each goes where it would have gone without it.
pub fn add_keeps_alike(packer: Packer<Int>, twin: Packer<Int>, item: Int) -> ProofOnly<Bool> {
  proved require are_alike(packer, twin)
  claim result

  var first = copy packer, second = copy twin
  (outcome, expected) = (first.add(item), second.add(item))
  proof layout_decides_outcome(packer, twin, outcome, expected, item)
  proof_only(identical(outcome, expected) and are_alike(first, second))
}

// Swapping the old item back in always works, and restores the packing.
pub fn swap_can_be_undone(
  packer: Packer<Int>,
  corner: (Int, Int, Int),
  item: Int,
) -> ProofOnly<Bool> {
  claim result

  (bin, left, top) = corner
  var swapped = copy packer
  :swapped(taken_out) = swapped.swap(bin, left, top, item) else return proof_only(true)
  outcome = swapped.swap(bin, left, top, taken_out)
  proof_only(outcome == :swapped(item) and identical(swapped, packer))
}

// The two packings have the same settings and layout, though their items may differ.
spec fn are_alike<Item: Owned>(a: Packer<Item>, b: Packer<Item>) -> Bool {
  a.sizing == b.sizing
    and a.options == b.options
    and identical(a.shape_of, b.shape_of)
    and a.bins.size == b.bins.size
    and every i, bin in a.bins { bins.has_same_layout(bin, b.bins[i]) }
}

// What `add` claims of its result.
spec fn is_outcome_for<Item: Owned>(
  outcome: Outcome<Item>,
  packer: Packer<Item>,
  item: Item,
) -> Bool {
  shape = packer.shape_of(item)
  match outcome {
    :placed(spot) => is_best_spot(spot, shape, packer.bins, packer.sizing, packer.options)
      and suits(shape, spot.rect, spot.is_turned)
      and spot.bin <= packer.bins.size
      and packer.options.max_bins != spot.bin
    :unplaced(unplaced) => identical(unplaced.item, item)
      and is_justified(unplaced.reason, shape, packer.bins, packer.sizing.limit, packer.options)
  }
}

// Those claims allow just one outcome, and it doesn't depend on which items are already placed.
proof fn layout_decides_outcome<Item: Owned>(
  a: Packer<Item>,
  b: Packer<Item>,
  in_a: Outcome<Item>,
  in_b: Outcome<Item>,
  item: Item,
) {
  require are_alike(a, b), is_outcome_for(in_a, a, item), is_outcome_for(in_b, b, item)
  claim identical(in_a, in_b)

  piece = as_held(a.shape_of(item), :free)
  prove every i, bin in a.bins {
    every rect: Rect {
      bins.is_position_for(bin, rect, piece) == bins.is_position_for(b.bins[i], rect, piece)
    }
  }

  // A bin that took the item isn't too full for it, so the other packing can't have passed it by.
  prove if in_a is :placed(spot) {
    bins.is_position_for(bin_or_new(a.bins, spot.bin, a.sizing, a.options), spot.rect, piece)
  }

  prove if in_b is :placed(spot) {
    bins.is_position_for(bin_or_new(b.bins, spot.bin, b.sizing, b.options), spot.rect, piece)
  }

  if in_a is :placed(spot) and in_b is :placed(twin) {
    prove spot.bin == twin.bin
    bins.layout_decides_best_fit(
      bin_or_new(a.bins, spot.bin, a.sizing, a.options),
      bin_or_new(b.bins, twin.bin, b.sizing, b.options),
      (spot.rect, spot.is_turned),
      (twin.rect, twin.is_turned),
      piece,
    )
  }
}
