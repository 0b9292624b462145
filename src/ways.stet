// The ways in which a batch can be offered.

part of rectpack

// What a batch is sorted by, largest first. It goes by each item's own width and height, and items
// that tie keep their order.
pub type Order =
  | longer_side  // And then the shorter.
  | area         // An item with a side under 1 counts as 0.
  | height       // And then width.
  | width        // And then height.

// How an item that may turn lies when it's first offered. A square item, or one that may not turn,
// is always upright.
pub type Hold =
  | free       // Either way up.
  | upright    // Not turned.
  | landscape  // With its longer side across.
  | portrait   // With its longer side down.

pub data Way { order: Order, hold: Hold }

internal fn Packer.sort_batch(self, edit items: List<Item>, order: Order) {
  claim is_permutation(items, old items)

  // The largest come first, and those that tie keep their order.
  claim if every item in old items { @shape_of(item) returns _ } {
    items.sorted((a, b) => is_larger(@shape_of(a), @shape_of(b), order))
      and keeps_ties(items, old items, (a, b) => is_larger(@shape_of(a), @shape_of(b), order))
  }

  // Each order has its own sort, so that the others don't pay for the wide key that an area needs.
  match order {
    :longer_side => items.sort_by(item => by_longer_side(@shape_of(item)))
    :area => items.sort_by(item => by_area(@shape_of(item)))
    :height => items.sort_by(item => by_height(@shape_of(item)))
    :width => items.sort_by(item => by_width(@shape_of(item)))
  }
}

// Larger items have lower keys. `~` reverses the order of Ints as `-` would, but can't overflow.
fn by_longer_side(shape: Shape) -> (Int, Int) {
  (~max(shape.width, shape.height), ~min(shape.width, shape.height))
}

fn by_area(shape: Shape) -> i128 {
  claim result == -area_of(shape)

  -(i128(max(shape.width, 0)) * max(shape.height, 0))
}

fn by_height(shape: Shape) -> (Int, Int) { (~shape.height, ~shape.width) }
fn by_width(shape: Shape) -> (Int, Int) { (~shape.width, ~shape.height) }

// Returns an item as it's offered to the bins, under a hold.
fn held(shape: Shape, hold: Hold) -> Piece {
  turn: bins.Turn = match hold {
    :free if shape.may_turn => :either
    :landscape if shape.may_turn and shape.width < shape.height => :turned
    :portrait if shape.may_turn and shape.height < shape.width => :turned
    :free | :upright | :landscape | :portrait => :upright
  }

  Piece { width: shape.width, height: shape.height, turn }
}

// The claims use these terms, which share no code with the functions above.

spec fn is_larger(a: Shape, b: Shape, order: Order) -> Bool {
  match order {
    :longer_side => (max(a.width, a.height), min(a.width, a.height))
      > (max(b.width, b.height), min(b.width, b.height))
    :area => area_of(a) > area_of(b)
    :height => (a.height, a.width) > (b.height, b.width)
    :width => (a.width, a.height) > (b.width, b.height)
  }
}

spec fn area_of(shape: Shape) -> Int {
  if shape.width < 1 or shape.height < 1 { 0 } else { shape.width * shape.height }
}

// An item that's held takes a turn just if it may, and its width isn't the side that goes across.
internal spec fn as_held(shape: Shape, hold: Hold) -> Piece {
  upright = Piece { width: shape.width, height: shape.height, turn: :upright }
  if not shape.may_turn { return upright }
  across = match hold {
    :free => return Piece { ..upright, turn: :either }
    :upright => shape.width
    :landscape => max(shape.width, shape.height)
    :portrait => min(shape.width, shape.height)
  }

  if across == shape.width { upright } else { Piece { ..upright, turn: :turned } }
}
