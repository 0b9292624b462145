// A function of std's needs something of the item.

data Item { width: Int, height: Int, frames: Int }

fn shape_of(item: Item) -> Shape {
  Shape { width: item.width.ceil_div(item.frames), height: item.height }
}

fn new_packer() -> Packer<Item> { Packer<Item>.new(shape_of, page()) }
fn square(side: Int) -> Item { Item { width: side * side, height: side, frames: side } }
