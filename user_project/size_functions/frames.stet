// A function of std's needs something of the item.

import local/rectpack { Packer, Shape, Sizing }

pub data Item { width: Int, height: Int, frames: Int }

fn shape_of(item: Item) -> Shape {
  Shape { width: item.width.ceil_div(item.frames), height: item.height }
}

pub fn new_packer(page: Sizing) -> Packer<Item> { Packer<Item>.new(shape_of, page) }
pub fn square(side: Int) -> Item { Item { width: side * side, height: side, frames: side } }
