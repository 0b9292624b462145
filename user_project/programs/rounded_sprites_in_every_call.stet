// Rounded sprites go through every call.

import local/rectpack { Packer, Way }
import /helpers/listing { show }
import /helpers/sprites { Sprite, in_blocks }

fn main() {
  var atlas = Packer<Sprite>.new(in_blocks(_, 4), rectpack.fixed(24, 12))
  _ = atlas.add(Sprite { width: 9, height: 9 })
  _ = atlas.add_all([Sprite { width: 5, height: 5 }])
  _ = atlas.add_all_by([Sprite { width: 3, height: 3 }], Way { order: :area, hold: :upright })
  _ = atlas.add_all_best([Sprite { width: 1, height: 1 }])
  :swapped(sprite) = atlas.swap(0, 0, 0, Sprite { width: 10, height: 11 }) else return
  Console.print("swapped out: {sprite.width} by {sprite.height}")
  show(atlas)
}
