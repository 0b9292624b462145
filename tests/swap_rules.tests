// Checks swaps on generated jobs, between additions of every kind.

import random
import rectpack { Bin, Hold, Order, Packer, Refused, SwapOutcome, Way }
import ./helpers/jobs { Item, Job, Setup, crowded_job }
import ./helpers/model { check_bin }

// Says what should come of a swap, by looking at every item in every bin.
fn swap_verdict(bins: [Bin<Item>], corner: (Int, Int, Int), item: Item) -> SwapOutcome<Item> {
  for index, bin in bins {
    for placed in bin.placements {
      if (index, placed.rect.left, placed.rect.top) != corner { continue }
      return if (item.width, item.height) != (placed.item.width, placed.item.height) {
        :refused(Refused { item, reason: :different_size })
      } else if item.may_turn or placed.rect.left + item.width == placed.rect.right {
        :swapped(placed.item)
      } else {
        :refused(Refused { item, reason: :may_not_turn })
      }
    }
  }

  :refused(Refused { item, reason: :no_such_item })
}

fn check_swap(edit packer: Packer<Item>, corner: (Int, Int, Int), item: Item, setup: Setup) {
  before = copy packer.bins
  outcome = packer.swap(corner.0, corner.1, corner.2, item)
  expect outcome == swap_verdict(before, corner, item)
  expect packer.bins.map(bin => bin.size) == before.map(bin => bin.size)
  for index, bin in before {
    var expected = copy bin.placements
    for edit placed in expected {
      if outcome == :swapped(placed.item) { placed.item = item }
    }

    expect packer.bins[index].placements == expected
    _ = check_bin(packer.bins[index], setup)
  }
}

// Tries some swaps on each placed item. Their numbers are mostly right, and otherwise off by one.
fn check_swaps(edit packer: Packer<Item>, setup: Setup, edit rng: random.Rng, edit next_id: Int) {
  for index, bin in copy packer.bins {
    for placed in bin.placements.repeat(2) {
      slips = List.filled_by(5, _ => if rng.below(8) == 0 { 2 * rng.below(2) - 1 } else { 0 })
      corner = (index + slips[0], placed.rect.left + slips[1], placed.rect.top + slips[2])
      (width, height) = (placed.item.width + slips[3], placed.item.height + slips[4])
      item = Item { id: next_id, width, height, may_turn: rng.below(2) == 0 }
      next_id += 1
      check_swap(edit packer, corner, item, setup)
    }
  }
}

// Adds a batch in four parts, one by each call. Just one of two packings has swaps before each.
fn check_swaps_between_additions(job: Job, way: Way, seed: Int) {
  var packer = job.packer(), untouched = job.packer()
  var rng = random.new(seed), next_id = job.earlier.size + job.batch.size
  for call in 0..4 {
    check_swaps(edit packer, job.setup, edit rng, edit next_id)
    items = job.items().filter(item => item.id % 4 == call)
    match call {
      0 => expect packer.add_all(items) == untouched.add_all(items)
      1 => for item in items { expect packer.add(item) == untouched.add(item) }
      2 => expect packer.add_all_by(items, way) == untouched.add_all_by(items, way)
      else => expect packer.add_all_best(items) == untouched.add_all_best(items)
    }

    expect packer.bins.map(bin => bin.size) == untouched.bins.map(bin => bin.size)
    for index, bin in untouched.bins {
      expect packer.bins[index].placements.map(placed => (placed.rect, placed.is_turned))
        == bin.placements.map(placed => (placed.rect, placed.is_turned))
    }
  }
}

test "swaps break no rule, and don't affect later additions" (job: Job, way: Way, seed: Int) {
  check_swaps_between_additions(job, way, seed)
}

test "swaps leave no trace on additions to crowded bins" {
  seed = each(0..80)
  way = Way { order: Order.all[seed % 4], hold: Hold.all[seed / 4 % 4] }
  check_swaps_between_additions(crowded_job(seed), way, seed)
}
