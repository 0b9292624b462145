// Checks a named way against the model, and the best way against the named ones, on generated jobs.

import rectpack { Hold, Order, Packer, Unplaced, Way }
import ./helpers/jobs { Item, Job, Setup, crowded_job }
import ./helpers/model { as_held, check_change, in_order, verdict }

// Makes both passes by single additions. Those don't know that a held item was turned, so
// `check_change` checks that against its rectangle.
fn check_add_all_by(edit packer: Packer<Item>, items: List<Item>, way: Way, setup: Setup) {
  before = copy packer.bins
  var singly = copy packer, expected = List<Unplaced<Item>>()
  refused =
    in_order(items, way.order).filter(item => singly.add(as_held(item, way.hold)) is :unplaced(_))
  for item in refused {
    if singly.add(item) is :unplaced(left) { expected.push(left) }
  }

  expect packer.add_all_by(items, way) == expected
  expect packer.bins.map(bin => bin.placements.map(placed => (placed.item.id, placed.rect)))
    == singly.bins.map(bin => bin.placements.map(placed => (placed.item.id, placed.rect)))
  for left in expected {
    expect verdict(packer.bins, left.item, setup) == :refused(left.reason)
  }

  for bin in packer.bins {
    expect not bin.placements.any(
      placed => placed.is_turned and placed.item.width == placed.item.height
    )
  }

  check_change(before, packer.bins, setup)
}

test "a named way makes two passes, and breaks no rule" (job: Job, way: Way) {
  var packer = job.packer()
  check_add_all_by(edit packer, job.items(), way, job.setup)
}

test "every way follows the rules in crowded bins" {
  job = crowded_job(each(0..20))
  var packer = job.packer()
  way = Way { order: each(Order.all), hold: each(Hold.all) }
  check_add_all_by(edit packer, job.items(), way, job.setup)
}

test "the longer side, free, is a plain batch" (job: Job) {
  var named = job.packer(), plain = job.packer()
  expect named.add_all_by(job.items(), Way { order: :longer_side, hold: :free })
    == plain.add_all(job.items())
  expect named.bins == plain.bins
}

fn ranking(packer: Packer<Item>, unplaced: [Unplaced<Item>]) -> (Int, Int, Int) {
  (unplaced.size, packer.bins.size, packer.bins.sum(bin => bin.size.width * bin.size.height))
}

// Names each way on a copy of the packing, and expects the first of the best.
fn check_add_all_best(job: Job) {
  ways = [Order.longer_side, :area, :height, :width].flat_map(order => {
    [Hold.free, :upright, :landscape, :portrait].map(hold => Way { order, hold })
  })

  var packer = job.packer()
  best = packer.add_all_best(job.items())
  won = ranking(packer, best.unplaced)
  var is_earlier = true
  for way in ways {
    var named = job.packer()
    unplaced = named.add_all_by(job.items(), way)
    if way == best.way {
      expect packer.bins == named.bins and best.unplaced == unplaced
      is_earlier = false
    }

    rival = ranking(named, unplaced)
    expect won < rival or (won == rival and not is_earlier)
  }

  var plain = job.packer(), rigid = job.packer()
  left_by_plain = plain.add_all(job.items())
  expect won <= ranking(plain, left_by_plain)
  unturned = rigid.add_all_best(job.items().map(item => Item { ..item, may_turn: false }))
  expect won <= ranking(rigid, unturned.unplaced)
}

test "the best way is no worse than any other, or than not turning" (job: Job) {
  check_add_all_best(job)
}

test "the best way wins in crowded bins" { check_add_all_best(crowded_job(each(0..300))) }
