// It panics on purpose.

import local/rectpack { Packer, Shape, Sizing }

pub type Item = Text

fn shape_of(item: Text) -> Shape {
  side = item.to_int() else panic("that's not a size")
  Shape { width: side, height: side }
}

pub fn new_packer(page: Sizing) -> Packer<Item> { Packer<Item>.new(shape_of, page) }

pub fn square(side: Int) -> Item {
  if side > 0 { "{side}" } else { "blank" }
}
