// It has a loop, and divides by a side.

import local/rectpack { Packer, Shape, Sizing }

pub data Item { side: Int }

fn shape_of(item: Item, block: Int) -> Shape {
  var side = 0
  while side < item.side { side = (side + 1).round_up(block) }
  Shape { width: side, height: side * side / side }
}

pub fn new_packer(page: Sizing) -> Packer<Item> { Packer<Item>.new(shape_of(_, 4), page) }
pub fn square(side: Int) -> Item { Item { side } }
