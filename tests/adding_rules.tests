// Compares `add` and `add_all` with the model, on generated jobs.

import random
import rectpack { Bin, Growth, Packer }
import ./helpers/jobs { Item, Setup, Sketch, drawn_setup, drawn_sketches, numbered, packer_for }
import ./helpers/model { best_choice, check_bin, check_change, has_room, in_order, verdict }

fn ids_in(bins: [Bin<Item>]) -> List<Int> {
  bins.flat_map(bin => bin.placements.map(placement => placement.item.id))
}

fn check_add(edit packer: Packer<Item>, item: Item, setup: Setup) {
  before = copy packer.bins
  match packer.add(item) {
    :placed(spot) => {
      expect verdict(before, item, setup) == :in_bin(spot.bin)
      expect ids_in(packer.bins).sorted() == (ids_in(before) + [item.id]).sorted()
      last = packer.bins[spot.bin].placements.last() else panic("the bin is empty")
      expect last.item == item and last.rect == spot.rect and last.is_turned == spot.is_turned
      best = best_choice(before, spot.bin, item, setup)
      expect (spot.rect.left, spot.rect.top, spot.is_turned)
        == (best.left, best.top, best.is_turned)
      expect packer.bins[spot.bin].size == best.bin_size
      if before.get(spot.bin) is some(bin) and has_room(check_bin(bin, setup), item, bin.size) {
        expect packer.bins[spot.bin].size == bin.size
      }
    }
    :unplaced(unplaced) => {
      expect verdict(before, item, setup) == :refused(unplaced.reason)
      expect unplaced.item == item
      expect packer.bins.map(bin => (bin.size, bin.placements))
        == before.map(bin => (bin.size, bin.placements))
    }
  }

  check_change(before, packer.bins, setup)
}

fn check_add_all(edit packer: Packer<Item>, items: List<Item>, setup: Setup) {
  before = copy packer.bins
  var singly = copy packer
  refused = in_order(items, :longer_side).filter(item => singly.add(item) is :unplaced(_))
  unplaced = packer.add_all(items)
  expect packer.bins == singly.bins and unplaced.map(left => left.item) == refused

  accounted_for = ids_in(packer.bins) + unplaced.map(left => left.item.id)
  expect accounted_for.sorted() == (ids_in(before) + items.map(item => item.id)).sorted()
  for left in unplaced {
    expect verdict(packer.bins, left.item, setup) == :refused(left.reason)
  }

  check_change(before, packer.bins, setup)
}

type Step = add(Sketch) | add_all(List<Sketch>)

test "batches and single additions can be mixed" (setup: Setup, steps: List<Step>) {
  var packer = packer_for(setup), next_id = 0
  for step in steps {
    match step {
      :add(sketch) => {
        check_add(edit packer, numbered([sketch], next_id)[0], setup)
        next_id += 1
      }
      :add_all(sketches) => {
        check_add_all(edit packer, numbered(sketches, next_id), setup)
        next_id += sketches.size
      }
    }
  }
}

test "each item goes in the first bin with room, and breaks no rule" (
  setup: Setup,
  sketches: List<Sketch>,
) {
  var packer = packer_for(setup)
  for item in numbered(sketches, 0) { check_add(edit packer, item, setup) }
}

test "refused items leave no trace on where the others go" (setup: Setup, sketches: List<Sketch>) {
  var first = packer_for(setup), second = packer_for(setup)
  for item in numbered(sketches, 0) {
    if first.add(item) is :placed(spot) { expect second.add(item) == :placed(spot) }
  }
}

// Generated lists seldom fill a bin with small items, which is where most ties are.
test "crowded bins break their ties by the rules" {
  var rng = random.new(each(0..20))
  setup = Setup {
    ..drawn_setup(edit rng, least_side: 8),
    growth: each(Growth.all),
    padding: each(0, 1),
  }

  sketches = drawn_sketches(edit rng, count: 25, most_side: 4, turns: [true, false])
  var packer = packer_for(setup)
  for item in numbered(sketches, 0) { check_add(edit packer, item, setup) }
  check_add_all(edit packer, numbered(sketches, sketches.size), setup)
}
