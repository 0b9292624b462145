// It has a loop, and divides by a side.

data Item { side: Int }

fn shape_of(item: Item, block: Int) -> Shape {
  var side = 0
  while side < item.side { side = (side + 1).round_up(block) }
  Shape { width: side, height: side * side / side }
}

fn new_packer() -> Packer<Item> { Packer<Item>.new(shape_of(_, 4), page()) }
fn square(side: Int) -> Item { Item { side } }
