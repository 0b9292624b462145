// Laws that compare two calls. This file is only here for its proofs, and users can't import it.

import ./rectpack { Packer, Shape, Unplaced, Way, items_of, try_way }

// A named way always comes to two passes, though it skips the second if the hold is free.
pub fn way_is_two_passes(packer: Packer<Int>, items: List<Int>, way: Way) -> ProofOnly<Bool> {
  claim result

  var named = copy packer, by_hand = copy packer, ordered = copy items
  unplaced = named.add_all_by(items, way)
  packer.sort_batch(edit ordered, way.order)
  refused = by_hand.offer_each(ordered, way.hold)
  expected = by_hand.offer_each(items_of(copy refused), :free)
  prove if way.hold is :free { identical(expected, refused) }
  proof_only(identical(named, by_hand) and identical(unplaced, expected))
}

// Naming "longer side, free" gives exactly a plain batch.
pub fn first_way_is_plain(packer: Packer<Int>, items: List<Int>) -> ProofOnly<Bool> {
  claim result

  var plain = copy packer, named = copy packer
  expected = plain.add_all(items)
  unplaced = named.add_all_by(items, Way { order: :longer_side, hold: :free })
  proof_only(identical(named, plain) and identical(unplaced, expected))
}

// The best way leaves exactly what naming it would have, so the others leave no trace.
pub fn best_is_as_named(packer: Packer<Int>, items: List<Int>) -> ProofOnly<Bool> {
  claim result

  var searched = copy packer, named = copy packer
  best = searched.add_all_best(items)
  unplaced = named.add_all_by(items, best.way)
  proof_only(identical(searched, named) and identical(best.unplaced, unplaced))
}

// No way ranks better than the best, and one that ties with it comes later. This is for a packing
// whose items are their own shapes, which is what `outline` gives.
pub fn best_is_unbeaten(original: Packer<Shape>, items: List<Shape>, way: Way) -> ProofOnly<Bool> {
  claim result

  packer = original.outline()
  var searched = copy packer, named = copy packer
  best = searched.add_all_best(items)
  unplaced = named.add_all_by(items, way)

  // The packing is its own outline, so each trial is just the batch in that way.
  prove every i, bin in packer.bins {
    identical(packer.outline().bins[i].placements, bin.placements)
  }

  prove identical(packer.outline().bins, packer.bins)
  prove identical(packer.outline(), packer)
  prove try_way(packer, items, way).area.value() == ranking(named, unplaced).2
  prove try_way(packer, items, best.way) returns _
  prove try_way(packer, items, best.way).area.value() == ranking(searched, best.unplaced).2
  proof_only(
    (ranking(searched, best.unplaced), Int(best.way.order), Int(best.way.hold))
      <= (ranking(named, unplaced), Int(way.order), Int(way.hold))
  )
}

spec fn ranking(packer: Packer<Shape>, unplaced: [Unplaced<Shape>]) -> (Int, Int, Int) {
  (unplaced.size, packer.bins.size, packer.bins.sum(bin => bin.size.width * bin.size.height))
}
