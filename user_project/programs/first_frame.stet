// A strip's width is divided by its number of frames.

import local/rectpack
import /helpers/listing { show }
import /size_functions/frames

fn main() {
  var atlas = frames.new_packer(rectpack.fixed(256, 256))
  _ = atlas.add(frames.Item { width: 100, height: 20, frames: 8 })
  show(atlas)
}
