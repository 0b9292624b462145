// It has the same type as the function that the best way uses in its trials.

import local/rectpack { Packer, Shape, Sizing }

pub type Item = Shape

fn with_bleed(side: Int) -> Int {
  require side > 0

  side + 2
}

fn shape_of(item: Shape) -> Shape {
  Shape { ..item, width: with_bleed(item.width), height: with_bleed(item.height) }
}

pub fn new_packer(page: Sizing) -> Packer<Item> { Packer<Item>.new(shape_of, page) }
pub fn square(side: Int) -> Item { Shape { width: side - 2, height: side - 2 } }
