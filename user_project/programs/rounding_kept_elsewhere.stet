// The function that rounds is kept elsewhere, and no packer has it.

import local/rectpack { Packer, Shape }
import /helpers/listing { show }
import /helpers/sprites { Sprite, in_blocks }

data Compressor { shape_of: fn(Sprite) -> Shape }

fn as_drawn(sprite: Sprite) -> Shape { Shape { width: sprite.width, height: sprite.height } }

fn main() {
  sprite = Sprite { width: 9, height: 9 }
  compressor = Compressor { shape_of: in_blocks(_, 4) }
  Console.print("compressed: {compressor.shape_of(sprite).width} wide")

  var atlas = Packer<Sprite>.new(as_drawn, rectpack.fixed(256, 256))
  _ = atlas.add(sprite)
  show(atlas)
}
