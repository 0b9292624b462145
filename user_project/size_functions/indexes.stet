// The items are indexes, and some are out of range.

import local/rectpack { Packer, Shape, Sizing }

pub type Item = Int

pub fn shape_of(index: Int, shapes: [Shape]) -> Shape {
  require 0 <= index < shapes.size

  shapes[index]
}

pub fn new_packer(page: Sizing) -> Packer<Item> {
  shapes = [4, 8, 12, 16].map(side => Shape { width: side, height: side })
  Packer<Item>.new(shape_of(_, shapes), page)
}

pub fn square(side: Int) -> Item { side / 4 - 1 }
