// Checks the rules in NOTES.md, and README.md's "How it chooses", on generated items from outside
// the package. The checks look at single cells, and use none of the package's geometry.

import random
import rectpack {
  Bin, Extent, Growth, Hold, Options, Order, Packer, Reason, Refused, Shape, SwapOutcome, Unplaced,
  Way,
}

type Side = Int where 0 <= it <= 7
type BinSide = Int where 1 <= it <= 10
type Few = Int where 0 <= it <= 3

data Sketch { width: Side, height: Side, may_turn: Bool }
data Item { id: Int, width: Int, height: Int, may_turn: Bool }

// A bin starts at its limit, less the headroom or as much of that as it can spare.
data Setup {
  width: BinSide,
  height: BinSide,
  headroom: (Side, Side),
  growth: Growth,
  padding: Few,
  max_bins: Few?,
}

fn Setup.limit(self) -> Extent { Extent { width: @width, height: @height } }

fn Setup.start(self) -> Extent {
  Extent { width: max(@width - @headroom.0, 1), height: max(@height - @headroom.1, 1) }
}

fn shape_of(item: Item) -> Shape {
  Shape { width: item.width, height: item.height, may_turn: item.may_turn }
}

fn numbered(sketches: [Sketch], first_id: Int) -> List<Item> {
  List.filled_by(sketches.size, i => {
    sketch = sketches[i]
    Item { id: first_id + i, width: sketch.width, height: sketch.height, may_turn: sketch.may_turn }
  })
}

fn packer_for(setup: Setup) -> Packer<Item> {
  options = Options { padding: setup.padding, max_bins: setup.max_bins }
  Packer<Item>.new(shape_of, rectpack.growing(setup.start(), setup.limit(), setup.growth), options)
}

// The cells of a rectangle, and of a border around it.
fn cells(left: Int, top: Int, width: Int, height: Int, border: Int) -> List<(Int, Int)> {
  var found = List<(Int, Int)>()
  for x in left - border..left + width + border {
    for y in top - border..top + height + border { found.push((x, y)) }
  }

  found
}

// The shortest side that the growth policy offers for items that reach so far.
fn side_for(reach: Int, start: Int, limit: Int, growth: Growth) -> Int {
  var side = start
  while side < reach {
    side = if growth is :doubling { side * 2 } else { side + 1 }
  }

  min(side, limit)
}

// Checks every item in a bin, and returns the cells that no further item may cover.
fn check_bin(bin: Bin<Item>, setup: Setup) -> Set<(Int, Int)> {
  right = bin.placements.map(placement => placement.rect.right).max() else panic("the bin is empty")
  bottom =
    bin.placements.map(placement => placement.rect.bottom).max() else panic("the bin is empty")
  expect bin.size.width == side_for(right, setup.start().width, setup.width, setup.growth)
  expect bin.size.height == side_for(bottom, setup.start().height, setup.height, setup.growth)

  var blocked = Set<(Int, Int)>()
  for placement in bin.placements {
    item = placement.item
    rect = placement.rect
    (width, height) = (rect.right - rect.left, rect.bottom - rect.top)
    if placement.is_turned {
      expect item.may_turn and (height, width) == (item.width, item.height)
    } else {
      expect (width, height) == (item.width, item.height)
    }

    for (x, y) in cells(rect.left, rect.top, width, height, 0) {
      expect 0 <= x < bin.size.width and 0 <= y < bin.size.height and not blocked.has((x, y))
    }

    blocked.extend(cells(rect.left, rect.top, width, height, setup.padding))
  }

  blocked
}

fn has_gap(blocked: Set<(Int, Int)>, width: Int, height: Int, size: Extent) -> Bool {
  for left in 0..=size.width - width {
    for top in 0..=size.height - height {
      if not cells(left, top, width, height, 0).any(cell => blocked.has(cell)) { return true }
    }
  }

  false
}

fn has_room(blocked: Set<(Int, Int)>, item: Item, size: Extent) -> Bool {
  has_gap(blocked, item.width, item.height, size)
    or (item.may_turn and has_gap(blocked, item.height, item.width, size))
}

type Verdict = in_bin(Int) | refused(Reason)

// Says what should become of an item, by trying every position in every bin.
fn verdict(bins: [Bin<Item>], item: Item, setup: Setup) -> Verdict {
  if item.width == 0 or item.height == 0 { return :refused(:no_area) }
  if not has_room(Set(), item, setup.limit()) { return :refused(:too_large) }
  for index, bin in bins {
    if has_room(check_bin(bin, setup), item, setup.limit()) { return :in_bin(index) }
  }

  if setup.max_bins == bins.size { :refused(:no_room) } else { :in_bin(bins.size) }
}

fn is_clear(blocked: Set<(Int, Int)>, size: Extent, area: [(Int, Int)]) -> Bool {
  area.all(((x, y)) => 0 <= x < size.width and 0 <= y < size.height and not blocked.has((x, y)))
}

// The width and height of each free rectangle that has this top left corner, and can't be
// stretched.
fn spaces_at(blocked: Set<(Int, Int)>, size: Extent, left: Int, top: Int) -> List<(Int, Int)> {
  var found = List<(Int, Int)>()
  for width in 1..=size.width - left {
    var height = 0
    while is_clear(blocked, size, cells(left, top + height, width, 1, 0)) { height += 1 }
    if height == 0 { break }
    can_stretch = is_clear(blocked, size, cells(left - 1, top, 1, height, 0))
      or is_clear(blocked, size, cells(left + width, top, 1, height, 0))
      or is_clear(blocked, size, cells(left, top - 1, width, 1, 0))
    if not can_stretch { found.push((width, height)) }
  }

  found
}

// `bin_size` is what the bin would grow to, and `spares` are measured in a bin of that size.
data Choice { left: Int, top: Int, is_turned: Bool, bin_size: Extent, spares: List<Int> }

// Tries an item at every cell of a bin, each way up that's allowed.
fn choices(blocked: Set<(Int, Int)>, size: Extent, item: Item, setup: Setup) -> List<Choice> {
  var found = List<Choice>()
  for is_turned in [false, true] {
    if is_turned and not item.may_turn { continue }
    (width, height) = if is_turned { (item.height, item.width) } else { (item.width, item.height) }
    for (left, top) in cells(0, 0, setup.width - width + 1, setup.height - height + 1, 0) {
      bin_size = Extent {
        width: side_for(left + width, size.width, setup.width, setup.growth),
        height: side_for(top + height, size.height, setup.height, setup.growth),
      }

      for (across, down) in spaces_at(blocked, bin_size, left, top) {
        if across < width or down < height { continue }
        found.push(Choice {
          left,
          top,
          is_turned,
          bin_size,
          spares: [across - width, down - height],
        })
      }
    }
  }

  found
}

// Drops all but the choices that do best by one rule.
fn narrow(edit remaining: List<Choice>, cost: fn(Choice) -> Int) {
  least = remaining.map(cost).min() else panic("there's no choice")
  remaining.retain(choice => cost(choice) == least)
}

// Says where in a bin an item should go. A bin that isn't in the list is a new one.
fn best_choice(bins: [Bin<Item>], index: Int, item: Item, setup: Setup) -> Choice {
  var remaining = if bins.get(index) is some(bin) {
    choices(check_bin(bin, setup), bin.size, item, setup)
  } else {
    choices(Set(), setup.start(), item, setup)
  }

  narrow(edit remaining, choice => max(choice.bin_size.width, choice.bin_size.height))
  narrow(edit remaining, choice => min(choice.bin_size.width, choice.bin_size.height))
  narrow(edit remaining, choice => choice.spares.sorted()[0])
  narrow(edit remaining, choice => choice.spares.sorted()[1])
  narrow(edit remaining, choice => if choice.is_turned { 1 } else { 0 })
  narrow(edit remaining, choice => choice.top)
  narrow(edit remaining, choice => choice.left)
  remaining[0]
}

// Lists a batch in the order that it should be tried, without using a sort.
fn largest_first(items: [Item]) -> List<Item> {
  var ordered = List<Item>()
  for longer in reverse 0..=7 {
    for shorter in reverse 0..=longer {
      ordered += items.filter(item => [item.width, item.height].sorted() == [shorter, longer])
    }
  }

  ordered
}

fn ids_in(bins: [Bin<Item>]) -> List<Int> {
  bins.flat_map(bin => bin.placements.map(placement => placement.item.id))
}

fn check_change(before: [Bin<Item>], after: [Bin<Item>], setup: Setup) {
  for bin in after { _ = check_bin(bin, setup) }
  for index, bin in before { expect after[index].placements.starts_with(bin.placements) }
}

fn check_add(edit packer: Packer<Item>, item: Item, setup: Setup) {
  before = copy packer.bins
  match packer.add(item) {
    :placed(spot) => {
      expect verdict(before, item, setup) == :in_bin(spot.bin)
      expect ids_in(packer.bins).sorted() == (ids_in(before) + [item.id]).sorted()
      last = packer.bins[spot.bin].placements.last() else panic("the bin is empty")
      expect last.item == item and last.rect == spot.rect and last.is_turned == spot.is_turned
      best = best_choice(before, spot.bin, item, setup)
      expect (spot.rect.left, spot.rect.top, spot.is_turned)
        == (best.left, best.top, best.is_turned)
      expect packer.bins[spot.bin].size == best.bin_size
      if before.get(spot.bin) is some(bin) and has_room(check_bin(bin, setup), item, bin.size) {
        expect packer.bins[spot.bin].size == bin.size
      }
    }
    :unplaced(unplaced) => {
      expect verdict(before, item, setup) == :refused(unplaced.reason)
      expect unplaced.item == item
      expect packer.bins.map(bin => (bin.size, bin.placements))
        == before.map(bin => (bin.size, bin.placements))
    }
  }

  check_change(before, packer.bins, setup)
}

fn check_add_all(edit packer: Packer<Item>, items: List<Item>, setup: Setup) {
  before = copy packer.bins
  var singly = copy packer
  refused = largest_first(items).filter(item => singly.add(item) is :unplaced(_))
  unplaced = packer.add_all(items)
  expect packer.bins == singly.bins and unplaced.map(left => left.item) == refused

  accounted_for = ids_in(packer.bins) + unplaced.map(left => left.item.id)
  expect accounted_for.sorted() == (ids_in(before) + items.map(item => item.id)).sorted()
  for left in unplaced {
    expect verdict(packer.bins, left.item, setup) == :refused(left.reason)
  }

  check_change(before, packer.bins, setup)
}

type Step = add(Sketch) | add_all(List<Sketch>)

test "batches and single additions can be mixed" (setup: Setup, steps: List<Step>) {
  var packer = packer_for(setup), next_id = 0
  for step in steps {
    match step {
      :add(sketch) => {
        check_add(edit packer, numbered([sketch], next_id)[0], setup)
        next_id += 1
      }
      :add_all(sketches) => {
        check_add_all(edit packer, numbered(sketches, next_id), setup)
        next_id += sketches.size
      }
    }
  }
}

test "each item goes in the first bin with room, and breaks no rule" (
  setup: Setup,
  sketches: List<Sketch>,
) {
  var packer = packer_for(setup)
  for item in numbered(sketches, 0) { check_add(edit packer, item, setup) }
}

test "refused items leave no trace on where the others go" (setup: Setup, sketches: List<Sketch>) {
  var first = packer_for(setup), second = packer_for(setup)
  for item in numbered(sketches, 0) {
    if first.add(item) is :placed(spot) { expect second.add(item) == :placed(spot) }
  }
}

// Generated lists seldom fill a bin with small items, which is where most ties are.
test "crowded bins break their ties by the rules" {
  var rng = random.new(each(0..20))
  setup = Setup {
    width: 8 + rng.below(3),
    height: 8 + rng.below(3),
    headroom: (rng.below(8), rng.below(8)),
    growth: each(Growth.all),
    padding: each(0, 1),
    max_bins: none,
  }

  sketches = List.filled_by(25, _ => Sketch {
    width: 1 + rng.below(4),
    height: 1 + rng.below(4),
    may_turn: rng.below(2) == 0,
  })

  var packer = packer_for(setup)
  for item in numbered(sketches, 0) { check_add(edit packer, item, setup) }
  check_add_all(edit packer, numbered(sketches, sketches.size), setup)
}

// Lists a batch in an order, by taking the first of the largest each time.
fn in_order(take items: List<Item>, order: Order) -> List<Item> {
  var ordered = List<Item>()
  while items.map(item => bulk(item, order)).max() is some(most) {
    at = items.find_where(item => bulk(item, order) == most) else panic("the largest is missing")
    ordered.push(items.remove(at))
  }

  ordered
}

// Every side is one digit.
fn bulk(item: Item, order: Order) -> Int {
  match order {
    :longer_side => max(bulk(item, :height), bulk(item, :width))
    :area => cells(0, 0, item.width, item.height, 0).size
    :height => 10 * item.height + item.width
    :width => 10 * item.width + item.height
  }
}

// An item with the same id, which can only lie as this one is held.
fn as_held(item: Item, hold: Hold) -> Item {
  if not item.may_turn { return item }
  (shorter, longer) = (min(item.width, item.height), max(item.width, item.height))
  match hold {
    :free => item
    :upright => Item { ..item, may_turn: false }
    :landscape => Item { id: item.id, width: longer, height: shorter, may_turn: false }
    :portrait => Item { id: item.id, width: shorter, height: longer, may_turn: false }
  }
}

// Makes both passes by single additions. Those don't know that a held item was turned, so
// `check_change` checks that against its rectangle.
fn check_add_all_by(edit packer: Packer<Item>, items: List<Item>, way: Way, setup: Setup) {
  before = copy packer.bins
  var singly = copy packer, expected = List<Unplaced<Item>>()
  refused =
    in_order(items, way.order).filter(item => singly.add(as_held(item, way.hold)) is :unplaced(_))
  for item in refused {
    if singly.add(item) is :unplaced(left) { expected.push(left) }
  }

  expect packer.add_all_by(items, way) == expected
  expect packer.bins.map(bin => bin.placements.map(placed => (placed.item.id, placed.rect)))
    == singly.bins.map(bin => bin.placements.map(placed => (placed.item.id, placed.rect)))
  for left in expected {
    expect verdict(packer.bins, left.item, setup) == :refused(left.reason)
  }

  for bin in packer.bins {
    expect not bin.placements.any(
      placed => placed.is_turned and placed.item.width == placed.item.height
    )
  }

  check_change(before, packer.bins, setup)
}

// A packing that's part filled, and a batch to add to it.
data Job { setup: Setup, earlier: List<Sketch>, batch: List<Sketch> }

fn Job.packer(self) -> Packer<Item> {
  var packer = packer_for(@setup)
  for item in numbered(@earlier, 0) { _ = packer.add(item) }
  packer
}

fn Job.items(self) -> List<Item> { numbered(@batch, @earlier.size) }

// In most generated jobs, few items fit and the way makes no difference. In these it does.
fn crowded_job(seed: Int) -> Job {
  var rng = random.new(seed)
  setup = Setup {
    width: 5 + rng.below(6),
    height: 5 + rng.below(6),
    headroom: (rng.below(8), rng.below(8)),
    growth: Growth.all[rng.below(2)],
    padding: rng.below(2),
    max_bins: if rng.below(2) == 0 { none } else { 1 + rng.below(3) },
  }

  var earlier = List.filled_by(14, _ => Sketch {
    width: 1 + rng.below(6),
    height: 1 + rng.below(6),
    may_turn: rng.below(4) > 0,
  })

  batch = earlier.split_off(rng.below(5))
  Job { setup, earlier, batch }
}

test "a named way makes two passes, and breaks no rule" (job: Job, way: Way) {
  var packer = job.packer()
  check_add_all_by(edit packer, job.items(), way, job.setup)
}

test "every way follows the rules in crowded bins" {
  job = crowded_job(each(0..20))
  var packer = job.packer()
  way = Way { order: each(Order.all), hold: each(Hold.all) }
  check_add_all_by(edit packer, job.items(), way, job.setup)
}

test "the longer side, free, is a plain batch" (job: Job) {
  var named = job.packer(), plain = job.packer()
  expect named.add_all_by(job.items(), Way { order: :longer_side, hold: :free })
    == plain.add_all(job.items())
  expect named.bins == plain.bins
}

fn ranking(packer: Packer<Item>, unplaced: [Unplaced<Item>]) -> (Int, Int, Int) {
  (unplaced.size, packer.bins.size, packer.bins.sum(bin => bin.size.width * bin.size.height))
}

// Names each way on a copy of the packing, and expects the first of the best.
fn check_add_all_best(job: Job) {
  ways = [Order.longer_side, :area, :height, :width].flat_map(order => {
    [Hold.free, :upright, :landscape, :portrait].map(hold => Way { order, hold })
  })

  var packer = job.packer()
  best = packer.add_all_best(job.items())
  won = ranking(packer, best.unplaced)
  var is_earlier = true
  for way in ways {
    var named = job.packer()
    unplaced = named.add_all_by(job.items(), way)
    if way == best.way {
      expect packer.bins == named.bins and best.unplaced == unplaced
      is_earlier = false
    }

    rival = ranking(named, unplaced)
    expect won < rival or (won == rival and not is_earlier)
  }

  var plain = job.packer(), rigid = job.packer()
  left_by_plain = plain.add_all(job.items())
  expect won <= ranking(plain, left_by_plain)
  unturned = rigid.add_all_best(job.items().map(item => Item { ..item, may_turn: false }))
  expect won <= ranking(rigid, unturned.unplaced)
}

test "the best way is no worse than any other, or than not turning" (job: Job) {
  check_add_all_best(job)
}

test "the best way wins in crowded bins" { check_add_all_best(crowded_job(each(0..300))) }

// Says what should come of a swap, by looking at every item in every bin.
fn swap_verdict(bins: [Bin<Item>], corner: (Int, Int, Int), item: Item) -> SwapOutcome<Item> {
  for index, bin in bins {
    for placed in bin.placements {
      if (index, placed.rect.left, placed.rect.top) != corner { continue }
      return if (item.width, item.height) != (placed.item.width, placed.item.height) {
        :refused(Refused { item, reason: :different_size })
      } else if item.may_turn or placed.rect.left + item.width == placed.rect.right {
        :swapped(placed.item)
      } else {
        :refused(Refused { item, reason: :may_not_turn })
      }
    }
  }

  :refused(Refused { item, reason: :no_such_item })
}

fn check_swap(edit packer: Packer<Item>, corner: (Int, Int, Int), item: Item, setup: Setup) {
  before = copy packer.bins
  outcome = packer.swap(corner.0, corner.1, corner.2, item)
  expect outcome == swap_verdict(before, corner, item)
  expect packer.bins.map(bin => bin.size) == before.map(bin => bin.size)
  for index, bin in before {
    var expected = copy bin.placements
    for edit placed in expected {
      if outcome == :swapped(placed.item) { placed.item = item }
    }

    expect packer.bins[index].placements == expected
    _ = check_bin(packer.bins[index], setup)
  }
}

// Tries some swaps on each placed item. Their numbers are mostly right, and otherwise off by one.
fn check_swaps(edit packer: Packer<Item>, setup: Setup, edit rng: random.Rng, edit next_id: Int) {
  for index, bin in copy packer.bins {
    for placed in bin.placements.repeat(2) {
      slips = List.filled_by(5, _ => if rng.below(8) == 0 { 2 * rng.below(2) - 1 } else { 0 })
      corner = (index + slips[0], placed.rect.left + slips[1], placed.rect.top + slips[2])
      (width, height) = (placed.item.width + slips[3], placed.item.height + slips[4])
      item = Item { id: next_id, width, height, may_turn: rng.below(2) == 0 }
      next_id += 1
      check_swap(edit packer, corner, item, setup)
    }
  }
}

// Adds a batch in four parts, one by each call. Just one of two packings has swaps before each.
fn check_swaps_between_additions(job: Job, way: Way, seed: Int) {
  var packer = job.packer(), untouched = job.packer()
  var rng = random.new(seed), next_id = job.earlier.size + job.batch.size
  for call in 0..4 {
    check_swaps(edit packer, job.setup, edit rng, edit next_id)
    items = job.items().filter(item => item.id % 4 == call)
    match call {
      0 => expect packer.add_all(items) == untouched.add_all(items)
      1 => for item in items { expect packer.add(item) == untouched.add(item) }
      2 => expect packer.add_all_by(items, way) == untouched.add_all_by(items, way)
      else => expect packer.add_all_best(items) == untouched.add_all_best(items)
    }

    expect packer.bins.map(bin => bin.size) == untouched.bins.map(bin => bin.size)
    for index, bin in untouched.bins {
      expect packer.bins[index].placements.map(placed => (placed.rect, placed.is_turned))
        == bin.placements.map(placed => (placed.rect, placed.is_turned))
    }
  }
}

test "swaps break no rule, and don't affect later additions" (job: Job, way: Way, seed: Int) {
  check_swaps_between_additions(job, way, seed)
}

test "swaps leave no trace on additions to crowded bins" {
  seed = each(0..80)
  way = Way { order: Order.all[seed % 4], hold: Hold.all[seed / 4 % 4] }
  check_swaps_between_additions(crowded_job(seed), way, seed)
}
