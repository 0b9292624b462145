#!/bin/sh
# Releases programs that work out their items' sizes, and checks what they print.
set -eu
. test/importing

prelude='import local/rectpack { Packer, Shape }

fn show<Item: Owned>(packer: Packer<Item>) {
  for index, bin in packer.bins {
    for placed in bin.placements {
      rect = placed.rect
      Console.print("bin {index}: {rect.width()} by {rect.height()} at {rect.left},{rect.top}")
    }
  }
}'

sprites='data Sprite { width: Int, height: Int }

fn in_blocks(sprite: Sprite, block: Int) -> Shape {
  Shape { width: sprite.width.round_up(block), height: sprite.height.round_up(block) }
}'

echo "Sides are rounded up to a block, which is a plain Int."
release <<END
$prelude
$sprites

fn main() {
  var atlas = Packer<Sprite>.new(in_blocks(_, 4), rectpack.fixed(256, 256))
  _ = atlas.add(Sprite { width: 9, height: 9 })
  show(atlas)
}
END
prints "bin 0: 12 by 12 at 0,0"

echo "A strip's width is divided by its number of frames."
release <<END
$prelude

data Strip { width: Int, height: Int, frames: Int }

fn first_frame(strip: Strip) -> Shape {
  Shape { width: strip.width.ceil_div(strip.frames), height: strip.height }
}

fn main() {
  var atlas = Packer<Strip>.new(first_frame, rectpack.fixed(256, 256))
  _ = atlas.add(Strip { width: 100, height: 20, frames: 8 })
  show(atlas)
}
END
prints "bin 0: 13 by 20 at 0,0"

release_sticker_of_width() {
  release <<END
$prelude

data Sticker { width: Int, height: Int }

fn with_bleed(side: Int) -> Int {
  require side > 0

  side + 6
}

fn shape_of(sticker: Sticker) -> Shape {
  Shape { width: with_bleed(sticker.width), height: with_bleed(sticker.height) }
}

fn main() {
  var sheets = Packer<Sticker>.new(shape_of, rectpack.fixed(256, 256))
  _ = sheets.add(Sticker { width: $1, height: 30 })
  show(sheets)
}
END
}

echo "A helper requires a positive side."
release_sticker_of_width 50
prints "bin 0: 56 by 36 at 0,0"

echo "A sticker breaks that helper's check."
release_sticker_of_width 0
stops_at "side > 0"

echo "Items are indexes, which have to be in range."
release <<END
$prelude

fn listed(index: Int, shapes: [Shape]) -> Shape {
  require 0 <= index < shapes.size

  shapes[index]
}

fn main() {
  shapes: List<Shape> = [Shape { width: 8, height: 8 }, Shape { width: 40, height: 60 }]
  var atlas = Packer<Int>.new(listed(_, shapes), rectpack.fixed(256, 256))
  _ = atlas.add(1)
  show(atlas)
}
END
prints "bin 0: 40 by 60 at 0,0"

echo "The function that rounds is kept elsewhere, and no packer has it."
release <<END
$prelude
$sprites

data Compressor { shape_of: fn(Sprite) -> Shape }

fn as_drawn(sprite: Sprite) -> Shape { Shape { width: sprite.width, height: sprite.height } }

fn main() {
  sprite = Sprite { width: 9, height: 9 }
  compressor = Compressor { shape_of: in_blocks(_, 4) }
  Console.print("compressed: {compressor.shape_of(sprite).width} wide")

  var atlas = Packer<Sprite>.new(as_drawn, rectpack.fixed(256, 256))
  _ = atlas.add(sprite)
  show(atlas)
}
END
prints "compressed: 12 wide" "bin 0: 9 by 9 at 0,0"

echo "Rounded sprites go through every call."
release <<END
$prelude
$sprites

fn main() {
  var atlas = Packer<Sprite>.new(in_blocks(_, 4), rectpack.fixed(24, 12))
  _ = atlas.add(Sprite { width: 9, height: 9 })
  _ = atlas.add_all([Sprite { width: 5, height: 5 }])
  _ = atlas.add_all_by([Sprite { width: 3, height: 3 }], rectpack.Way { order: :area, hold: :upright })
  _ = atlas.add_all_best([Sprite { width: 1, height: 1 }])
  :swapped(sprite) = atlas.swap(0, 0, 0, Sprite { width: 10, height: 11 }) else return
  Console.print("swapped out: {sprite.width} by {sprite.height}")
  show(atlas)
}
END
prints "swapped out: 9 by 9" "bin 0: 12 by 12 at 0,0" "bin 0: 8 by 8 at 12,0" \
  "bin 0: 4 by 4 at 20,0" "bin 0: 4 by 4 at 20,4"
