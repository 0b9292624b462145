// It calls itself.

import local/rectpack { Packer, Shape, Sizing }

pub type Item = picture(Int) | framed(Item)

fn shape_of(item: Item, block: Int) -> Shape {
  match item {
    :picture(side) => Shape { width: side.round_up(block), height: rectpack.Length(side) }
    :framed(inner) => {
      shape = shape_of(inner, block)
      Shape { width: shape.width + 2, height: shape.height + 2 }
    }
  }
}

pub fn new_packer(page: Sizing) -> Packer<Item> { Packer<Item>.new(shape_of(_, 2), page) }
pub fn square(side: Int) -> Item { :framed(:picture(side - 2)) }
