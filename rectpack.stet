// Packs rectangular items into bins, by the maximal-rectangles method.

pub module

must not panic

part src/ways, src/best, src/swap

import big
import ./src/bin as bins
import ./src/geometry
import ./src/sizing as sizes

pub type Shape = geometry.Shape
pub type Length = geometry.Length
pub type Distance = geometry.Distance
pub type Extent = geometry.Extent
pub type Rect = geometry.Rect
pub type Growth = sizes.Growth
pub type Sizing = sizes.Sizing
pub type Bin<Item: Owned> = bins.Bin<Item>
pub type Placement<Item: Owned> = bins.Placement<Item>

// Bins that keep one size.
pub fn fixed(width: Length, height: Length) -> Sizing {
  claim result.start == Extent { width, height } and result.limit == result.start

  size = Extent { width, height }
  Sizing { start: size, limit: size }
}

// Bins that start small, and grow rightward and downward as their items need.
pub fn growing(start: Extent, limit: Extent, growth: Growth = :doubling) -> Sizing {
  require start.fits_in(limit)
  claim result.start == start and result.limit == limit and result.growth == growth

  Sizing { start, limit, growth }
}

pub data Options {
  padding: Distance = 0,   // The least gap between two items. An item may touch its bin's edge.
  max_bins: Size? = none,  // With none, there are as many as it takes.
}

// Where an item was put. `bin` is an index into the packer's bins.
pub data Spot { bin: Size, rect: Rect, is_turned: Bool }

// Why an item wasn't placed.
pub type Reason = no_area | too_large | no_room

Reason is Shown {
  fn text(self) -> LogLine {
    match self {
      :no_area => "its width or height is less than 1"
      :too_large => "it's larger than a bin can be"
      :no_room => "no bin has room for it, and no more bins are allowed"
    }
  }
}

pub data Unplaced<Item: Owned> { item: Item, reason: Reason }

pub type Outcome<Item: Owned> = placed(Spot) | unplaced(Unplaced<Item>)

// The way that won, and the items that it couldn't place.
pub data Best<Item: Owned> { way: Way, unplaced: List<Unplaced<Item>> }

// Its functions say `uses nothing`, so that no clock or random number can change a packing.
pub type Packer<Item: Owned> {
  pub readonly bins: List<Bin<Item>>,  // In the order that they were opened. None is empty.
  pub readonly sizing: Sizing,
  pub readonly options: Options,
  internal readonly shape_of: fn(Item) -> Shape,  // The laws in proved.stet read this.
}
  // Each bin keeps its own rules (see src/bin.stet), for the limit and padding that were asked for.
  claim every bin in @bins {
    bins.has_settings(bin, @sizing, @options.padding) and bin.placements.size > 0
  }
  claim if @options.max_bins is some(most) { @bins.size <= most }

  // Each item has exactly its own size, and is turned only if it may be. `shape_of` may stop on
  // some items, so claims ask whether it `returns`. A plain call would make a user's release prove
  // that it never stops, unless the code has just made the same call.
  claim every bin in @bins {
    every placement in bin.placements {
      if @shape_of(placement.item) returns shape {
        suits(shape, placement.rect, placement.is_turned)
      }
    }
  }

// Makes an empty packing. `shape_of` is a named function, and may be called more than once for an
// item. It may stop the program on an item that has no size.
pub fn Packer.new(
  take shape_of: fn(Item) -> Shape,
  sizing: Sizing,
  options: Options = Options {},
) -> Packer<Item> uses nothing {
  claim result.bins.is_empty() and result.sizing == sizing and result.options == options

  Packer { bins: [], sizing, options, shape_of }
}

// Puts an item in the first bin that has room or can grow to make some, or else in a new one. If it
// can't, it hands the item back and changes nothing.
pub fn Packer.add(edit self, take item: Item) -> Outcome<Item> uses nothing {
  claim if result is :unplaced(unplaced) {
    identical(unplaced.item, old item) and identical(self, old self)
  }

  claim if result is :placed(spot) { only_gained(old @bins, @bins, old item, spot) }
  claim nothing_moved(old @bins, @bins)
  claim every other: Item {
    times_placed(@bins, other)
      == times_placed(old @bins, other)
        + if result is :placed(_) and identical(other, old item) { 1 } else { 0 }
  }

  claim @sizing == old @sizing and @options == old @options

  // The item goes where README.md's "How it chooses" says, and its bin grows by the usual steps.
  claim if result is :placed(spot) {
    is_best_spot(spot, @shape_of(old item), old @bins, @sizing, @options)
  }

  claim if result is :placed(spot) {
    bins.grew_to_hold(
      bin_or_new(old @bins, spot.bin, @sizing, @options),
      @bins[spot.bin],
      spot.rect,
    )
  }

  claim if result is :unplaced(unplaced) {
    is_justified(unplaced.reason, @shape_of(unplaced.item), @bins, @sizing.limit, @options)
  }

  claim terminates

  @add_held(item, :free)
}

// Adds an item as if the shape that it has when held were its own. So a refusal's reason is only
// about that shape.
fn Packer.add_held(edit self, take item: Item, hold: Hold) -> Outcome<Item> {
  spec lying = as_held(old @shape_of(item), hold)
  claim if result is :unplaced(unplaced) {
    identical(unplaced.item, old item)
      and identical(self, old self)
      and is_justified(unplaced.reason, lying, @bins, @sizing.limit, @options)
  }

  claim if result is :placed(spot) { only_gained(old @bins, @bins, old item, spot) }
  claim nothing_moved(old @bins, @bins)
  claim every other: Item {
    times_placed(@bins, other)
      == times_placed(old @bins, other)
        + if result is :placed(_) and identical(other, old item) { 1 } else { 0 }
  }

  claim @sizing == old @sizing and @options == old @options
  claim if must_refuse(lying, old @bins, @sizing.limit, @options) { result is :unplaced(_) }

  // A turn that the hold made is already in `lying`.
  claim if result is :placed(spot) {
    is_best_spot(
      Spot { ..spot, is_turned: spot.is_turned and hold is :free },
      lying,
      old @bins,
      @sizing,
      @options,
    )
  }

  claim if result is :placed(spot) {
    bins.grew_to_hold(
      bin_or_new(old @bins, spot.bin, @sizing, @options),
      @bins[spot.bin],
      spot.rect,
    )
  }

  (shape, is_held_turned) = held(@shape_of(item), hold)
  if shape.width < 1 or shape.height < 1 { return :unplaced(Unplaced { item, reason: :no_area }) }
  extent = Extent { width: shape.width, height: shape.height }
  for index in 0..@bins.size {
    position = bins.find_room(@bins[index], extent, shape.may_turn) else continue
    spot = spot_at(index, position, is_held_turned)
    bins.place(edit @bins[index], item, spot.rect, spot.is_turned)
    return :placed(spot)
  }

  var bin = bins.empty<Item>(@sizing, @options.padding)
  position = bins.find_room(bin, extent, shape.may_turn) else {
    // If the item were small enough, the empty bin's corner would have taken it.
    prove not bins.can_take(bin, Rect.at(0, 0, extent))
    prove not (shape.may_turn and bins.can_take(bin, Rect.at(0, 0, extent.turned())))
    return :unplaced(Unplaced { item, reason: :too_large })
  }

  if @options.max_bins is some(most) and @bins.size >= most {
    return :unplaced(Unplaced { item, reason: :no_room })
  }

  spot = spot_at(@bins.size, position, is_held_turned)
  bins.place(edit bin, item, spot.rect, spot.is_turned)
  @bins.push(bin)
  :placed(spot)
}

// Adds a batch, and returns the items that couldn't be placed. It goes from the largest item to the
// smallest, which usually packs more tightly than adding them as they come.
pub fn Packer.add_all(edit self, take items: List<Item>) -> List<Unplaced<Item>> uses nothing {
  // Every item is placed or handed back, and none is both or appears twice.
  claim every item: Item {
    times_placed(@bins, item) + result.count(left => identical(left.item, item))
      == times_placed(old @bins, item) + (old items).count_of(item)
  }

  claim nothing_moved(old @bins, @bins)
  claim every unplaced in result {
    if @shape_of(unplaced.item) returns shape {
      is_justified(unplaced.reason, shape, @bins, @sizing.limit, @options)
    }
  }

  // It comes to the same as adding the items one at a time, largest first.
  claim same as Packer.add_one_by_one

  claim if result.size == (old items).size { identical(@bins, old @bins) }
  claim @sizing == old @sizing and @options == old @options

  claim terminates

  @add_all_by(items, Way { order: :longer_side, hold: :free })
}

// Adds a batch in the way that's named, and returns the items that couldn't be placed. Each item is
// offered in order, lying as it's held. Then those that were refused are offered again, free to
// turn if they may.
pub fn Packer.add_all_by(edit self, take items: List<Item>, way: Way) -> List<Unplaced<Item>>
    uses nothing {
  // It keeps the same rules as `add_all`. Its two passes are claimed in proved.stet.
  claim every item: Item {
    times_placed(@bins, item) + result.count(left => identical(left.item, item))
      == times_placed(old @bins, item) + (old items).count_of(item)
  }

  claim nothing_moved(old @bins, @bins)
  claim every unplaced in result {
    if @shape_of(unplaced.item) returns shape {
      is_justified(unplaced.reason, shape, @bins, @sizing.limit, @options)
    }
  }

  claim if result.size == (old items).size { identical(@bins, old @bins) }
  claim @sizing == old @sizing and @options == old @options
  claim terminates

  @sort_batch(edit items, way.order)

  // An item that's refused while it's free would be refused again, so one pass is enough for those.
  if way.hold is not :free { items = items_of(@offer_each(items, way.hold)) }
  @offer_each(items, :free)
}

// Adds a batch in the way that leaves the fewest items unplaced, then the fewest bins, and then the
// least area of bins. It tries all sixteen, so name the winner to repeat a job.
pub fn Packer.add_all_best(edit self, take items: List<Item>) -> Best<Item> uses nothing {
  // It keeps the same rules as `add_all`. proved.stet compares it with the named ways.
  claim every item: Item {
    times_placed(@bins, item) + result.unplaced.count(left => identical(left.item, item))
      == times_placed(old @bins, item) + (old items).count_of(item)
  }

  claim nothing_moved(old @bins, @bins)
  claim every unplaced in result.unplaced {
    if @shape_of(unplaced.item) returns shape {
      is_justified(unplaced.reason, shape, @bins, @sizing.limit, @options)
    }
  }

  claim if result.unplaced.size == (old items).size { identical(@bins, old @bins) }
  claim @sizing == old @sizing and @options == old @options
  claim terminates

  way = best_way(@outline(), items.map(item => @shape_of(item)))
  Best { way, unplaced: @add_all_by(items, way) }
}

// One pass of a batch. It returns the items that were refused, in order.
internal fn Packer.offer_each(
  edit self,
  take items: List<Item>,
  hold: Hold,
) -> List<Unplaced<Item>> {
  claim every item: Item {
    times_placed(@bins, item) + result.count(left => identical(left.item, item))
      == times_placed(old @bins, item) + (old items).count_of(item)
  }

  claim nothing_moved(old @bins, @bins)
  claim hold is not :free or every unplaced in result {
    if @shape_of(unplaced.item) returns shape {
      is_justified(unplaced.reason, shape, @bins, @sizing.limit, @options)
    }
  }

  claim if result.size == (old items).size { identical(@bins, old @bins) }
  claim @sizing == old @sizing and @options == old @options
  claim result.size <= (old items).size

  // This is why a second pass adds nothing to a free one.
  spec is_futile = hold is :free
    and old (every item in items {
      if @shape_of(item) returns shape { must_refuse(shape, @bins, @sizing.limit, @options) }
    })

  claim if is_futile {
    identical(self, old self)
      and result.size == (old items).size
      and every i, left in result { identical(left.item, (old items)[i]) }
  }

  var left_over = List<Unplaced<Item>>()
  spec batch = items
  for at, item in take items {
    // Each item so far has been placed or refused.
    invariant every other: Item {
      times_placed(@bins, other) + left_over.count(left => identical(left.item, other))
        == times_placed(old @bins, other) + batch[..at].count_of(other)
    }

    invariant hold is not :free or every unplaced in left_over {
      if @shape_of(unplaced.item) returns shape {
        is_justified(unplaced.reason, shape, @bins, @sizing.limit, @options)
      }
    }

    invariant if is_futile {
      identical(self, old self)
        and left_over.size == at
        and every i, left in left_over { identical(left.item, batch[i]) }
    }

    if take @add_held(item, hold) is :unplaced(unplaced) { left_over.push(unplaced) }
  }

  left_over
}

internal fn items_of<Item: Owned>(take refused: List<Unplaced<Item>>) -> List<Item> {
  claim identical(result, (old refused).map(unplaced => unplaced.item))
  claim every item: Item {
    result.count_of(item) == (old refused).count(left => identical(left.item, item))
  }

  var items = List<Item>()
  for unplaced in take refused { items.push(unplaced.item) }
  items
}

fn spot_at(bin: Size, position: bins.Position, is_held_turned: Bool) -> Spot {
  Spot { bin, rect: position.rect, is_turned: is_held_turned or position.is_turned() }
}

// The claims above are written in these terms.

// What a batch has to come to, however `add_all` goes about it. Only its claim uses this.
fn Packer.add_one_by_one(edit self, take items: List<Item>) -> List<Unplaced<Item>> {
  @sort_batch(edit items, :longer_side)
  var left_over = List<Unplaced<Item>>()
  for item in take items {
    if take @add(item) is :unplaced(unplaced) { left_over.push(unplaced) }
  }

  left_over
}

pub spec fn suits(shape: Shape, rect: Rect, is_turned: Bool) -> Bool {
  geometry.has_size(rect, is_turned, shape.width, shape.height)
    and (shape.may_turn or not is_turned)
}

// The reason that's given for an unplaced item is true.
pub spec fn is_justified<Item: Owned>(
  reason: Reason,
  shape: Shape,
  all: [Bin<Item>],
  limit: Extent,
  options: Options,
) -> Bool {
  has_area = shape.width > 0 and shape.height > 0
  fits_alone = (shape.width <= limit.width and shape.height <= limit.height)
    or (shape.may_turn and shape.height <= limit.width and shape.width <= limit.height)
  match reason {
    :no_area => not has_area
    :too_large => has_area and not fits_alone
    :no_room => has_area and fits_alone and options.max_bins == all.size and every bin in all {
      bins.is_too_full(bin, shape.width, shape.height, shape.may_turn)
    }
  }
}

// There's some true reason to refuse an item of this shape.
spec fn must_refuse<Item: Owned>(
  shape: Shape,
  all: [Bin<Item>],
  limit: Extent,
  options: Options,
) -> Bool {
  is_justified(:no_area, shape, all, limit, options)
    or is_justified(:too_large, shape, all, limit, options)
    or is_justified(:no_room, shape, all, limit, options)
}

// The spot is in the first bin with any room for the item, grows it no more than any other
// would, and is the best fit there.
pub spec fn is_best_spot<Item: Owned>(
  spot: Spot,
  shape: Shape,
  all: [Bin<Item>],
  sizing: Sizing,
  options: Options,
) -> Bool {
  chosen = bin_or_new(all, spot.bin, sizing, options)
  bins.is_best_fit(chosen, spot.rect, spot.is_turned, shape.width, shape.height, shape.may_turn)
    and bins.grows_least(chosen, spot.rect, shape.width, shape.height, shape.may_turn)
    and every index, bin in all {
      if index < spot.bin {
        bins.is_too_full(bin, shape.width, shape.height, shape.may_turn)
      }
    }
}

// The bin at an index, or the empty one that would be opened there.
pub spec fn bin_or_new<Item: Owned>(
  all: [Bin<Item>],
  index: Size,
  sizing: Sizing,
  options: Options,
) -> Bin<Item> {
  if index < all.size { all[index] } else { bins.empty<Item>(sizing, options.padding) }
}

pub spec fn times_placed<Item: Owned>(all: [Bin<Item>], item: Item) -> Int {
  all.sum(bin => bin.placements.count(placement => identical(placement.item, item)))
}

// Every placement is still where it was, in the same bin, and no bin has shrunk.
pub spec fn nothing_moved<Item: Owned>(before: [Bin<Item>], after: [Bin<Item>]) -> Bool {
  before.size <= after.size and every index, bin in before {
    bin.placements.is_prefix_of(after[index].placements)
      and bin.size.width <= after[index].size.width
      and bin.size.height <= after[index].size.height
  }
}

// The item has been added at the spot, in an old bin or one new one, and the other bins are as they
// were.
pub spec fn only_gained<Item: Owned>(
  before: [Bin<Item>],
  after: [Bin<Item>],
  item: Item,
  spot: Spot,
) -> Bool {
  earlier = if spot.bin < before.size { before[spot.bin].placements[..] } else { [] }
  placement = Placement { item, rect: spot.rect, is_turned: spot.is_turned }
  spot.bin <= before.size
    and after.size == max(before.size, spot.bin + 1)
    and identical(after[spot.bin].placements, earlier + [placement])
    and every index, bin in before { index == spot.bin or identical(after[index], bin) }
}
