// The ways in which a batch can be offered.

part of rectpack

// What a batch is sorted by, largest first. It goes by each item's own width and height, and items
// that tie keep their order.
pub type Order =
  | longer_side  // And then the shorter.
  | area         // An item with a side under 1 counts as 0.
  | height       // And then width.
  | width        // And then height.

// How an item that may turn lies when it's first offered. A square item, or one that may not turn,
// is always upright.
pub type Hold =
  | free       // Either way up.
  | upright    // Not turned.
  | landscape  // With its longer side across.
  | portrait   // With its longer side down.

pub data Way { order: Order, hold: Hold }

fn sort_batch<Item: Owned>(edit items: List<Item>, shape_of: fn(Item) -> Shape, order: Order) {
  // The largest come first, and those that tie keep their order.
  claim items.sorted((a, b) => is_larger(shape_of(a), shape_of(b), order))
  claim keeps_ties(items, old items, (a, b) => is_larger(shape_of(a), shape_of(b), order))

  items.sort_by(item => sort_key(shape_of(item), order))
}

// Larger items have lower keys. `~` reverses the order of Ints as `-` would, but can't overflow.
fn sort_key(shape: Shape, order: Order) -> (i128, Int) {
  (width, height) = (shape.width, shape.height)
  match order {
    :longer_side => (i128(~max(width, height)), ~min(width, height))
    :area => (if width < 1 or height < 1 { 0 } else { -(i128(width) * height) }, 0)
    :height => (i128(~height), ~width)
    :width => (i128(~width), ~height)
  }
}

// Returns the shape that an item has as it's held, and whether that took a turn.
fn held(shape: Shape, hold: Hold) -> (Shape, Bool) {
  needs_turn = match hold {
    :free => return (shape, false)
    :upright => false
    :landscape => shape.width < shape.height
    :portrait => shape.height < shape.width
  }

  if needs_turn and shape.may_turn {
    (Shape { width: shape.height, height: shape.width, may_turn: false }, true)
  } else {
    (Shape { ..shape, may_turn: false }, false)
  }
}

// The claims use these terms, which share no code with the functions above.

spec fn is_larger(a: Shape, b: Shape, order: Order) -> Bool {
  match order {
    :longer_side => (max(a.width, a.height), min(a.width, a.height))
      > (max(b.width, b.height), min(b.width, b.height))
    :area => max(a.width, 0) * max(a.height, 0) > max(b.width, 0) * max(b.height, 0)
    :height => (a.height, a.width) > (b.height, b.width)
    :width => (a.width, a.height) > (b.width, b.height)
  }
}
