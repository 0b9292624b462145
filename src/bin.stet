// One bin: the items that it holds, and where the next one should go.

import ./free_space
import ./geometry { Distance, Extent, Rect }

// If the item took a quarter turn, the rectangle's width is the item's height.
pub data Placement<Item: Owned> { item: Item, rect: Rect, is_turned: Bool }

pub type Bin<Item: Owned> {
  pub readonly size: Extent,
  pub readonly placements: List<Placement<Item>>,  // In the order that they were placed.
  padding: Distance,
  free: List<Rect>,
}

pub fn empty<Item: Owned>(size: Extent, padding: Distance) -> Bin<Item> {
  Bin { size, placements: [], padding, free: [Rect.at(0, 0, size)] }
}

// How good a position is. The fields are compared in order, and lower is better.
type Score { least_spare: Int, most_spare: Int, is_turned: Bool, top: Int, left: Int }

Score is Ordered

pub type Position { pub readonly rect: Rect, score: Score }

pub fn Position.is_turned(self) -> Bool { @score.is_turned }

// Tries an item in the top left corner of a free space, and scores it by "best short side fit".
fn position_in(space: Rect, extent: Extent, is_turned: Bool) -> Position? {
  if not extent.fits_in(space.extent()) { return none }
  rect = Rect.at(space.left, space.top, extent)
  across = space.right - rect.right
  down = space.bottom - rect.bottom
  score = Score {
    least_spare: min(across, down),
    most_spare: max(across, down),
    is_turned,
    top: rect.top,
    left: rect.left,
  }

  Position { rect, score }
}

fn keep_better(edit best: Position?, candidate: Position?) {
  position = candidate else return
  if best is some(to_beat) and to_beat.score <= position.score { return }
  best = position
}

// Returns the best position for an item, or none if there's no room for it.
pub fn find_room<Item: Owned>(bin: Bin<Item>, extent: Extent, may_turn: Bool) -> Position? {
  var best: Position? = none
  for space in bin.free {
    keep_better(edit best, position_in(space, extent, false))
    if may_turn {
      keep_better(edit best, position_in(space, extent.turned(), true))
    }
  }

  best
}

// Puts an item in a position that `find_room` has just returned.
pub fn place<Item: Owned>(edit bin: Bin<Item>, take item: Item, position: Position) {
  free_space.carve(edit bin.free, position.rect, bin.padding)
  bin.placements.push(Placement { item, rect: position.rect, is_turned: position.is_turned() })
}
