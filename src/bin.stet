// One bin: the items that it holds, and where the next one should go.

import ./free_space
import ./geometry { Distance, Extent, Rect }

pub data Placement<Item: Owned> { item: Item, rect: Rect }

pub type Bin<Item: Owned> {
  pub readonly size: Extent,
  pub readonly placements: List<Placement<Item>>,  // In the order that they were placed.
  padding: Distance,
  free: List<Rect>,
}

pub fn empty<Item: Owned>(size: Extent, padding: Distance) -> Bin<Item> {
  Bin { size, placements: [], padding, free: [Rect.at(0, 0, size)] }
}

// How good a position is. The fields are compared in order, and lower is better.
type Score { least_spare: Int, most_spare: Int, top: Int, left: Int }

Score is Ordered

// Scores an item in the top left corner of a free space, by "best short side fit".
fn score(space: Rect, rect: Rect) -> Score {
  across = space.right - rect.right
  down = space.bottom - rect.bottom
  Score {
    least_spare: min(across, down),
    most_spare: max(across, down),
    top: rect.top,
    left: rect.left,
  }
}

// Returns the best position for an item, or none if there's no room for it.
pub fn find_room<Item: Owned>(bin: Bin<Item>, extent: Extent) -> Rect? {
  var best: (Score, Rect)? = none
  for space in bin.free {
    if not extent.fits_in(space.extent()) { continue }
    rect = Rect.at(space.left, space.top, extent)
    candidate = score(space, rect)
    if best is some((to_beat, _)) and to_beat <= candidate { continue }
    best = (candidate, rect)
  }

  (try best).1
}

// Puts an item in a position that `find_room` has just returned.
pub fn place<Item: Owned>(edit bin: Bin<Item>, take placement: Placement<Item>) {
  free_space.carve(edit bin.free, placement.rect, bin.padding)
  bin.placements.push(placement)
}
