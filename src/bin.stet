// One bin: the items that it holds, and where the next one should go. The terms that its
// claims use are in layout.stet and choice.stet.

part layout, choice

import ../rectpack { Shape }
import ./free_space
import ./geometry { Distance, Extent, Rect, are_apart, has_corner, has_size, is_inside, is_within }
import ./sizing { Sizing, further_takes_more, is_called_for, size_to_reach }

// If the item took a quarter turn, the rectangle's width is the item's height.
pub data Placement<Item: Owned> { item: Item, rect: Rect, is_turned: Bool }

// An item that's looking for room: its own width and height, and which way up it may lie.
pub data Piece { width: Int, height: Int, turn: Turn }

pub type Turn = upright | turned | either

pub type Bin<Item: Owned> {
  pub readonly size: Extent,
  pub readonly placements: List<Placement<Item>>,  // In the order that they were placed.
  padding: Distance,
  sizing: Sizing,
  // This reaches to the bin's limit from the start, so growing only has to change `size`.
  free: List<Rect>,
  largest_square: Distance,  // Lets a search pass over a full bin without reading its slivers.
}
  // No two items overlap, or are closer than the padding.
  claim every i in 0..@placements.size {
    every j in 0..i {
      are_apart(@placements[i].rect, @placements[j].rect, @padding)
    }
  }

  // No item overhangs the bin, and the bin is between its first size and its limit.
  claim every placement in @placements { is_within(placement.rect, @size) }
  claim @sizing.start.width <= @size.width <= @sizing.limit.width
  claim @sizing.start.height <= @size.height <= @sizing.limit.height

  // The bin has only grown as far as its items called for.
  claim @size.width == @sizing.start.width or any placement in @placements {
    is_called_for(@sizing.growth, @size.width, placement.rect.right)
  }
  claim @size.height == @sizing.start.height or any placement in @placements {
    is_called_for(@sizing.growth, @size.height, placement.rect.bottom)
  }

  // What's listed as free really is, and all that's free is listed.
  claim every space in @free { is_vacant(space, @placements, @sizing.limit, @padding) }
  claim every rect: Rect {
    if is_vacant(rect, @placements, @sizing.limit, @padding) { free_space.covers(@free, rect) }
  }

  // So each listed space is maximal, as a larger vacant one would be inside another in the list.
  claim free_space.none_nested(@free)

  claim every space in @free {
    min(space.right - space.left, space.bottom - space.top) <= @largest_square
  }

pub fn empty<Item: Owned>(sizing: Sizing, padding: Distance) -> Bin<Item> {
  claim result.size == sizing.start
    and result.placements.is_empty()
    and has_settings(result, sizing, padding)

  Bin {
    size: sizing.start,
    placements: [],
    padding,
    sizing,
    free: [Rect.at(0, 0, sizing.limit)],
    largest_square: sizing.limit.shorter_side(),
  }
}

// How good a position is. The fields are compared in order, and lower is better. So a bin grows
// only when it must, and then stays as near to a small square as it can.
type Score {
  longer_bin_side: Int,
  shorter_bin_side: Int,
  least_spare: Int,
  most_spare: Int,
  is_turned: Bool,
  top: Int,
  left: Int,
}

Score is Ordered

pub type Position { pub readonly rect: Rect, score: Score }

pub fn Position.is_turned(self) -> Bool { @score.is_turned }

// A score, in the form that `rank` gives.
spec fn parts(score: Score) -> Rank {
  (
    score.longer_bin_side,
    score.shorter_bin_side,
    score.least_spare,
    score.most_spare,
    score.is_turned,
    score.top,
    score.left,
  )
}

// Tries an item in the top left corner of a free space, and scores it by "best short side fit".
fn position_in<Item: Owned>(
  bin: Bin<Item>,
  space: Rect,
  extent: Extent,
  is_turned: Bool,
) -> Position? {
  proved require is_within(space, bin.sizing.limit)

  spec choice = Choice { space, width: extent.width, height: extent.height, is_turned }
  claim (result is not none) == fits(choice)
  claim if result is some(position) { parts(position.score) == rank(choice, bin.sizing, bin.size) }

  if not extent.fits_in(space.extent()) { return none }
  rect = Rect.at(space.left, space.top, extent)
  size = bin.sizing.grown(bin.size, rect)
  across = min(space.right, size.width) - rect.right
  down = min(space.bottom, size.height) - rect.bottom
  score = Score {
    longer_bin_side: size.longer_side(),
    shorter_bin_side: size.shorter_side(),
    least_spare: min(across, down),
    most_spare: max(across, down),
    is_turned,
    top: rect.top,
    left: rect.left,
  }

  Position { rect, score }
}

fn keep_better(edit best: Position?, candidate: Position?) {
  position = candidate else return
  if best is some(to_beat) and to_beat.score <= position.score { return }
  best = position
}

// Returns the best position for an item, or none if there's no room for it even at the limit.
pub fn find_room<Item: Owned>(bin: Bin<Item>, piece: Piece) -> Position? {
  require piece.width > 0, piece.height > 0
  claim if result is some(position) { can_take(bin, position.rect) }
  claim if result is some(position) { lies_in(piece, position.rect, position.is_turned()) }
  claim if result is none { is_too_full(bin, piece) }
  claim if result is some(position) { is_best_fit(bin, position.rect, position.is_turned(), piece) }
  claim if result is some(position) { grows_least(bin, position.rect, piece) }

  extent = Extent { width: piece.width, height: piece.height }
  if extent.shorter_side() > bin.largest_square { return none }
  var best: Position? = none
  for at, space in bin.free {
    invariant best is not none or every passed in bin.free[..at] {
      not is_open(passed, piece, false) and not is_open(passed, piece, true)
    }

    // The best position is in the corner of a space that's been tried, and none of those beats it.
    invariant if best is some(position) {
      any passed in bin.free[..at] {
        chosen = choice_of(passed, piece, position.is_turned())
        is_open(passed, piece, position.is_turned())
          and position.rect.left == passed.left
          and position.rect.top == passed.top
          and parts(position.score) == rank(chosen, bin.sizing, bin.size)
      }
    }

    invariant if best is some(position) {
      every passed in bin.free[..at] {
        is_unbeaten_in(passed, parts(position.score), piece, bin.sizing, bin.size)
      }
    }

    // Most spaces are slivers, and one test rules those out for both ways up.
    if extent.shorter_side() > space.extent().shorter_side() { continue }
    match piece.turn {
      :upright => keep_better(edit best, position_in(bin, space, extent, false))
      :turned => keep_better(edit best, position_in(bin, space, extent.turned(), true))
      :either => {
        keep_better(edit best, position_in(bin, space, extent, false))
        keep_better(edit best, position_in(bin, space, extent.turned(), true))
      }
    }
  }

  // The spaces that were tried are exactly the maximal ones.
  prove every space in bin.free { is_maximal(bin, space) }
  prove every space: Rect {
    if is_maximal(bin, space) { bin.free.has(space) }
  }

  if best is some(position) {
    proof best_fit_grows_least(bin, position.rect, position.is_turned(), piece)
  }

  best
}

// Puts an item in a rectangle that `find_room` has just returned, and grows the bin to hold it.
pub fn place<Item: Owned>(edit bin: Bin<Item>, take item: Item, rect: Rect, is_turned: Bool) {
  proved require can_take(bin, rect)

  proof spaces_cannot_stretch(bin)
  bin.size = bin.sizing.grown(bin.size, rect)
  free_space.carve(edit bin.free, rect, bin.padding)
  bin.largest_square = free_space.largest_square(bin.free)
  bin.placements.push(Placement { item, rect, is_turned })
}

// Puts an item in another's placement, and returns the one that was there.
pub fn replace_item<Item: Owned>(edit bin: Bin<Item>, index: Size, take item: Item) -> Item {
  require index < bin.placements.size

  replace(edit bin.placements[index].item, item)
}

// Returns the same bin with a shape in each item's place, for the best way's trials.
pub fn outline<Item: Owned>(bin: Bin<Item>) -> Bin<Shape> {
  claim differ_only_in_items(result, bin)
  claim every placed in result.placements { placed.item == shape_in(placed.rect, placed.is_turned) }

  Bin {
    size: bin.size,
    placements: bin.placements.map(placed => Placement {
      item: shape_in(placed.rect, placed.is_turned),
      rect: placed.rect,
      is_turned: placed.is_turned,
    }),
    padding: bin.padding,
    sizing: bin.sizing,
    free: bin.free,
    largest_square: bin.largest_square,
  }
}

// A trial only needs a placed item's rectangle. So its shape comes from that, and the outline's
// claims don't depend on the user's `shape_of`.
fn shape_in(rect: Rect, is_turned: Bool) -> Shape {
  extent = if is_turned { rect.extent().turned() } else { rect.extent() }
  Shape { width: extent.width, height: extent.height, may_turn: is_turned }
}

// If a space could stretch into another, the result would be vacant too, and so inside a third.
proof fn spaces_cannot_stretch<Item: Owned>(bin: Bin<Item>) {
  claim free_space.none_stretch(bin.free)

  prove every space in bin.free {
    every other in bin.free { not free_space.stretches_into(space, other) }
  } by {
    if free_space.stretches_into(space, other) {
      is_vertical = other.left <= space.left
        and space.right <= other.right
        and (other.top < space.top or space.bottom < other.bottom)
      stretched = if is_vertical {
        Rect { ..space, top: min(space.top, other.top), bottom: max(space.bottom, other.bottom) }
      } else {
        Rect { ..space, left: min(space.left, other.left), right: max(space.right, other.right) }
      }

      prove can_take(bin, stretched)
      prove free_space.covers(bin.free, stretched)
    }
  }
}
