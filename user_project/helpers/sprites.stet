// Sprites whose sides are rounded up to a block. The block is a plain Int, and only `round_up`
// checks it.

import local/rectpack { Shape }

pub data Sprite { width: Int, height: Int }

pub fn in_blocks(sprite: Sprite, block: Int) -> Shape {
  Shape { width: sprite.width.round_up(block), height: sprite.height.round_up(block) }
}
