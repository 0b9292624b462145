// Stickers whose sizes come from a helper that requires a positive side.

import local/rectpack { Shape }

pub data Sticker { width: Int, height: Int }

fn with_bleed(side: Int) -> Int {
  require side > 0

  side + 6
}

pub fn shape_of(sticker: Sticker) -> Shape {
  Shape { width: with_bleed(sticker.width), height: with_bleed(sticker.height) }
}
