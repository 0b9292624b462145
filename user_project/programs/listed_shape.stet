// Items are indexes, which have to be in range.

import local/rectpack { Packer, Shape }
import /helpers/listing { show }
import /size_functions/indexes { shape_of }

fn main() {
  shapes: List<Shape> = [Shape { width: 8, height: 8 }, Shape { width: 40, height: 60 }]
  var atlas = Packer<Int>.new(shape_of(_, shapes), rectpack.fixed(256, 256))
  _ = atlas.add(1)
  show(atlas)
}
