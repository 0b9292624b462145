// A slow model of NOTES.md's rules and README.md's "How it chooses". It looks at single cells, and
// uses none of the package's geometry, so that one slip can't change both.

import rectpack { Bin, Extent, Growth, Hold, Order, Reason }
import ./jobs { Item, Setup }

// The cells of a rectangle, and of a border around it.
fn cells(left: Int, top: Int, width: Int, height: Int, border: Int) -> List<(Int, Int)> {
  var found = List<(Int, Int)>()
  for x in left - border..left + width + border {
    for y in top - border..top + height + border { found.push((x, y)) }
  }

  found
}

// The shortest side that the growth policy offers for items that reach so far.
fn side_for(reach: Int, start: Int, limit: Int, growth: Growth) -> Int {
  var side = start
  while side < reach {
    side = if growth is :doubling { side * 2 } else { side + 1 }
  }

  min(side, limit)
}

// Checks every item in a bin, and returns the cells that no further item may cover.
pub fn check_bin(bin: Bin<Item>, setup: Setup) -> Set<(Int, Int)> {
  right = bin.placements.map(placement => placement.rect.right).max() else panic("the bin is empty")
  bottom =
    bin.placements.map(placement => placement.rect.bottom).max() else panic("the bin is empty")
  expect bin.size.width == side_for(right, setup.start().width, setup.width, setup.growth)
  expect bin.size.height == side_for(bottom, setup.start().height, setup.height, setup.growth)

  var blocked = Set<(Int, Int)>()
  for placement in bin.placements {
    item = placement.item
    rect = placement.rect
    (width, height) = (rect.right - rect.left, rect.bottom - rect.top)
    if placement.is_turned {
      expect item.may_turn and (height, width) == (item.width, item.height)
    } else {
      expect (width, height) == (item.width, item.height)
    }

    for (x, y) in cells(rect.left, rect.top, width, height, 0) {
      expect 0 <= x < bin.size.width and 0 <= y < bin.size.height and not blocked.has((x, y))
    }

    blocked.extend(cells(rect.left, rect.top, width, height, setup.padding))
  }

  blocked
}

pub fn check_change(before: [Bin<Item>], after: [Bin<Item>], setup: Setup) {
  for bin in after { _ = check_bin(bin, setup) }
  for index, bin in before { expect after[index].placements.starts_with(bin.placements) }
}

fn has_gap(blocked: Set<(Int, Int)>, width: Int, height: Int, size: Extent) -> Bool {
  for left in 0..=size.width - width {
    for top in 0..=size.height - height {
      if not cells(left, top, width, height, 0).any(cell => blocked.has(cell)) { return true }
    }
  }

  false
}

pub fn has_room(blocked: Set<(Int, Int)>, item: Item, size: Extent) -> Bool {
  has_gap(blocked, item.width, item.height, size)
    or (item.may_turn and has_gap(blocked, item.height, item.width, size))
}

pub type Verdict = in_bin(Int) | refused(Reason)

// Says what should become of an item, by trying every position in every bin.
pub fn verdict(bins: [Bin<Item>], item: Item, setup: Setup) -> Verdict {
  if item.width == 0 or item.height == 0 { return :refused(:no_area) }
  if not has_room(Set(), item, setup.limit()) { return :refused(:too_large) }
  for index, bin in bins {
    if has_room(check_bin(bin, setup), item, setup.limit()) { return :in_bin(index) }
  }

  if setup.max_bins == bins.size { :refused(:no_room) } else { :in_bin(bins.size) }
}

fn is_clear(blocked: Set<(Int, Int)>, size: Extent, area: [(Int, Int)]) -> Bool {
  area.all(((x, y)) => 0 <= x < size.width and 0 <= y < size.height and not blocked.has((x, y)))
}

// The width and height of each free rectangle that has this top left corner, and can't be
// stretched.
fn spaces_at(blocked: Set<(Int, Int)>, size: Extent, left: Int, top: Int) -> List<(Int, Int)> {
  var found = List<(Int, Int)>()
  for width in 1..=size.width - left {
    var height = 0
    while is_clear(blocked, size, cells(left, top + height, width, 1, 0)) { height += 1 }
    if height == 0 { break }
    can_stretch = is_clear(blocked, size, cells(left - 1, top, 1, height, 0))
      or is_clear(blocked, size, cells(left + width, top, 1, height, 0))
      or is_clear(blocked, size, cells(left, top - 1, width, 1, 0))
    if not can_stretch { found.push((width, height)) }
  }

  found
}

// `bin_size` is what the bin would grow to, and `spares` are measured in a bin of that size.
pub data Choice { left: Int, top: Int, is_turned: Bool, bin_size: Extent, spares: List<Int> }

// Tries an item at every cell of a bin, each way up that's allowed.
fn choices(blocked: Set<(Int, Int)>, size: Extent, item: Item, setup: Setup) -> List<Choice> {
  var found = List<Choice>()
  for is_turned in [false, true] {
    if is_turned and not item.may_turn { continue }
    (width, height) = if is_turned { (item.height, item.width) } else { (item.width, item.height) }
    for (left, top) in cells(0, 0, setup.width - width + 1, setup.height - height + 1, 0) {
      bin_size = Extent {
        width: side_for(left + width, size.width, setup.width, setup.growth),
        height: side_for(top + height, size.height, setup.height, setup.growth),
      }

      for (across, down) in spaces_at(blocked, bin_size, left, top) {
        if across < width or down < height { continue }
        found.push(Choice {
          left,
          top,
          is_turned,
          bin_size,
          spares: [across - width, down - height],
        })
      }
    }
  }

  found
}

// Drops all but the choices that do best by one rule.
fn narrow(edit remaining: List<Choice>, cost: fn(Choice) -> Int) {
  least = remaining.map(cost).min() else panic("there's no choice")
  remaining.retain(choice => cost(choice) == least)
}

// Says where in a bin an item should go. A bin that isn't in the list is a new one.
pub fn best_choice(bins: [Bin<Item>], index: Int, item: Item, setup: Setup) -> Choice {
  var remaining = if bins.get(index) is some(bin) {
    choices(check_bin(bin, setup), bin.size, item, setup)
  } else {
    choices(Set(), setup.start(), item, setup)
  }

  narrow(edit remaining, choice => max(choice.bin_size.width, choice.bin_size.height))
  narrow(edit remaining, choice => min(choice.bin_size.width, choice.bin_size.height))
  narrow(edit remaining, choice => choice.spares.sorted()[0])
  narrow(edit remaining, choice => choice.spares.sorted()[1])
  narrow(edit remaining, choice => if choice.is_turned { 1 } else { 0 })
  narrow(edit remaining, choice => choice.top)
  narrow(edit remaining, choice => choice.left)
  remaining[0]
}

// Lists a batch in an order, by taking the first of the largest each time.
pub fn in_order(take items: List<Item>, order: Order) -> List<Item> {
  var ordered = List<Item>()
  while items.map(item => bulk(item, order)).max() is some(most) {
    at = items.find_where(item => bulk(item, order) == most) else panic("the largest is missing")
    ordered.push(items.remove(at))
  }

  ordered
}

// Every side is one digit.
fn bulk(item: Item, order: Order) -> Int {
  match order {
    :longer_side => max(bulk(item, :height), bulk(item, :width))
    :area => cells(0, 0, item.width, item.height, 0).size
    :height => 10 * item.height + item.width
    :width => 10 * item.width + item.height
  }
}

// An item with the same id, which can only lie as this one is held.
pub fn as_held(item: Item, hold: Hold) -> Item {
  if not item.may_turn { return item }
  (shorter, longer) = (min(item.width, item.height), max(item.width, item.height))
  match hold {
    :free => item
    :upright => Item { ..item, may_turn: false }
    :landscape => Item { id: item.id, width: longer, height: shorter, may_turn: false }
    :portrait => Item { id: item.id, width: shorter, height: longer, may_turn: false }
  }
}
