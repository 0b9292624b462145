// A sticker plainly breaks its size function's check, which still mustn't stop the release.

import local/rectpack { Packer }
import /helpers/listing { show }
import /helpers/stickers { Sticker, shape_of }

fn main() {
  var sheets = Packer<Sticker>.new(shape_of, rectpack.fixed(256, 256))
  _ = sheets.add(Sticker { width: 0, height: 30 })
  show(sheets)
}
