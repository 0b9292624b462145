// It needs something of an argument that's stored with it.

import local/rectpack { Packer, Shape, Sizing }
import /helpers/sprites { Sprite, in_blocks }

pub type Item = Sprite

fn shape_of(sprite: Sprite, block: Int) -> Shape {
  require block > 0, sprite.width > 0

  in_blocks(sprite, block)
}

pub fn new_packer(page: Sizing) -> Packer<Item> { Packer<Item>.new(shape_of(_, 4), page) }
pub fn square(side: Int) -> Item { Sprite { width: side - 1, height: side - 1 } }
