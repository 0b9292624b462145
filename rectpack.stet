// Packs rectangular items into bins, by the maximal-rectangles method. This file has the packer,
// and the calls that add items. Its parts have the rest:
// - src/adding.stet has the inner steps of those calls.
// - src/ways.stet has the orders and the holds, and src/best.stet finds the best of them.
// - src/swap.stet has all of the swap.
// - src/terms.stet has the terms that the claims here use.

pub module

must not panic

part src/adding, src/ways, src/best, src/swap, src/terms

import big
import ./src/bin as bins { Piece }
import ./src/geometry
import ./src/sizing as sizes

pub type Length = geometry.Length
pub type Distance = geometry.Distance
pub type Extent = geometry.Extent
pub type Rect = geometry.Rect
pub type Growth = sizes.Growth
pub type Sizing = sizes.Sizing
pub type Bin<Item: Owned> = bins.Bin<Item>
pub type Placement<Item: Owned> = bins.Placement<Item>

// What the packer needs to know about an item.
pub data Shape { width: Int, height: Int, may_turn: Bool = false }

// Bins that keep one size.
pub fn fixed(width: Length, height: Length) -> Sizing {
  claim result.start == Extent { width, height } and result.limit == result.start

  size = Extent { width, height }
  Sizing { start: size, limit: size }
}

// Bins that start small, and grow rightward and downward as their items need.
pub fn growing(start: Extent, limit: Extent, growth: Growth = :doubling) -> Sizing {
  require start.fits_in(limit)
  claim result.start == start and result.limit == limit and result.growth == growth

  Sizing { start, limit, growth }
}

pub data Options {
  padding: Distance = 0,   // The least gap between two items. An item may touch its bin's edge.
  max_bins: Size? = none,  // With none, there are as many as it takes.
}

// Where an item was put. `bin` is an index into the packer's bins.
pub data Spot { bin: Size, rect: Rect, is_turned: Bool }

// Why an item wasn't placed.
pub type Reason = no_area | too_large | no_room

Reason is Shown {
  fn text(self) -> LogLine {
    match self {
      :no_area => "its width or height is less than 1"
      :too_large => "it's larger than a bin can be"
      :no_room => "no bin has room for it, and no more bins are allowed"
    }
  }
}

pub data Unplaced<Item: Owned> { item: Item, reason: Reason }

pub type Outcome<Item: Owned> = placed(Spot) | unplaced(Unplaced<Item>)

// The way that won, and the items that it couldn't place.
pub data Best<Item: Owned> { way: Way, unplaced: List<Unplaced<Item>> }

// Its functions say `uses nothing`, so that no clock or random number can change a packing.
pub type Packer<Item: Owned> {
  pub readonly bins: List<Bin<Item>>,  // In the order that they were opened. None is empty.
  pub readonly sizing: Sizing,
  pub readonly options: Options,
  internal readonly shape_of: fn(Item) -> Shape,  // The laws in proved.stet read this.
}
  // Each bin keeps its own rules (see src/bin.stet), for the limit and padding that were asked for.
  claim every bin in @bins {
    bins.has_settings(bin, @sizing, @options.padding) and bin.placements.size > 0
  }
  claim if @options.max_bins is some(most) { @bins.size <= most }

  // Each item has exactly its own size, and is turned only if it may be. `shape_of` may stop on
  // some items, so claims ask whether it `returns`. A plain call would make a user's release prove
  // that it never stops, unless the code has just made the same call.
  claim every bin in @bins {
    every placement in bin.placements {
      if @shape_of(placement.item) returns shape {
        suits(shape, placement.rect, placement.is_turned)
      }
    }
  }

  // No call changes the settings, and only a swap touches an item that's placed.
  claim every method {
    @sizing == old @sizing and @options == old @options and identical(@shape_of, old @shape_of)
  }
  claim every method except [swap] { nothing_moved(old @bins, @bins) }

// Makes an empty packing. `shape_of` is a named function, and may be called more than once for an
// item. It may stop the program on an item that has no size.
pub fn Packer.new(
  take shape_of: fn(Item) -> Shape,
  sizing: Sizing,
  options: Options = Options {},
) -> Packer<Item> uses nothing {
  claim result.bins.is_empty() and result.sizing == sizing and result.options == options

  Packer { bins: [], sizing, options, shape_of }
}

// Puts an item in the first bin that has room or can grow to make some, or else in a new one. If it
// can't, it hands the item back and changes nothing.
pub fn Packer.add(edit self, take item: Item) -> Outcome<Item> uses nothing {
  spec piece = as_held(old @shape_of(item), :free)
  claim accounts_for_item(old @bins, @bins, old item, result)
  claim is_as_chosen(old @bins, @bins, piece, result, @sizing, @options)
  claim terminates

  @add_held(item, :free)
}

// Adds a batch, and returns the items that couldn't be placed. It goes from the largest item to the
// smallest, which usually packs more tightly than adding them as they come.
pub fn Packer.add_all(edit self, take items: List<Item>) -> List<Unplaced<Item>> uses nothing {
  claim accounts_for_batch(old @bins, @bins, old items, result)
  claim have_true_reasons(result, Sizer { shape_of: @shape_of }, @bins, @sizing, @options)

  // It comes to the same as adding the items one at a time, largest first.
  claim same as Packer.add_one_by_one
  claim terminates

  @add_all_by(items, Way { order: :longer_side, hold: :free })
}

// Adds a batch in the way that's named, and returns the items that couldn't be placed. Each item is
// offered in order, lying as it's held. Then those that were refused are offered again, free to
// turn if they may.
pub fn Packer.add_all_by(edit self, take items: List<Item>, way: Way) -> List<Unplaced<Item>>
    uses nothing {
  // Its two passes are claimed by `way_is_two_passes`, in proved.stet.
  claim accounts_for_batch(old @bins, @bins, old items, result)
  claim have_true_reasons(result, Sizer { shape_of: @shape_of }, @bins, @sizing, @options)
  claim terminates

  @sort_batch(edit items, way.order)

  // An item that's refused while it's free would be refused again, so one pass is enough for those.
  if way.hold is not :free { items = items_of(@offer_each(items, way.hold)) }
  @offer_each(items, :free)
}

// Adds a batch in the way that leaves the fewest items unplaced, then the fewest bins, and then the
// least area of bins. It tries all sixteen, so name the winner to repeat a job.
pub fn Packer.add_all_best(edit self, take items: List<Item>) -> Best<Item> uses nothing {
  // proved.stet compares it with the named ways.
  claim accounts_for_batch(old @bins, @bins, old items, result.unplaced)
  claim have_true_reasons(result.unplaced, Sizer { shape_of: @shape_of }, @bins, @sizing, @options)
  claim terminates

  way = best_way(@outline(), items.map(item => @shape_of(item)))
  Best { way, unplaced: @add_all_by(items, way) }
}
