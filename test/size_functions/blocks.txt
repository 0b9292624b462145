// It needs something of an argument that's stored with it.

data Item { side: Int }

fn shape_of(item: Item, block: Int) -> Shape {
  require block > 0, item.side > 0

  Shape { width: item.side.round_up(block), height: item.side.round_up(block) }
}

fn new_packer() -> Packer<Item> { Packer<Item>.new(shape_of(_, 4), page()) }
fn square(side: Int) -> Item { Item { side: side - 1 } }
