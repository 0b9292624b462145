// Sides are rounded up to a block.

import local/rectpack { Packer }
import /helpers/listing { show }
import /helpers/sprites { Sprite, in_blocks }

fn main() {
  var atlas = Packer<Sprite>.new(in_blocks(_, 4), rectpack.fixed(256, 256))
  _ = atlas.add(Sprite { width: 9, height: 9 })
  show(atlas)
}
