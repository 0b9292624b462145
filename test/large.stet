// Packs far more items than the generated tests do, and paints each bin to check the result.

import random
import rectpack { Bin, Extent, Options, Packer, Shape, Sizing }

const padding = 2

data Sprite { id: Size, shape: Shape }
data Broken { rule: Text }

fn shape_of(sprite: Sprite) -> Shape { sprite.shape }

fn sprites(count: Size) -> List<Sprite> {
  var rng = random.new(7)
  List.filled_by(count, id => {
    shape = Shape { width: 4 + rng.below(45), height: 4 + rng.below(45), may_turn: id % 2 == 0 }
    Sprite { id, shape }
  })
}

// Offers half of the items as a batch, and the rest one by one.
fn pack(count: Size, sizing: Sizing) -> Packer<Sprite> {
  var packer = Packer<Sprite>.new(shape_of, sizing, Options { padding }), batch = sprites(count)
  late = batch.split_off(count / 2)
  if not packer.add_all(batch).is_empty() { fail Broken { rule: "a batch was refused" } }
  for sprite in late {
    if packer.add(sprite) is :unplaced(_) { fail Broken { rule: "an item was refused" } }
  }

  packer
}

// Paints each item, with the padding to its right and below it, and returns how many cells that
// took.
fn paint(bin: Bin<Sprite>) -> Int {
  stride = bin.size.width + padding
  var painted = List.filled(stride * (bin.size.height + padding), false)
  for placement in bin.placements {
    rect = placement.rect
    if rect.right > bin.size.width or rect.bottom > bin.size.height {
      fail Broken { rule: "an item overhangs" }
    }

    for y in rect.top..rect.bottom + padding {
      for x in rect.left..rect.right + padding {
        if painted[y * stride + x] { fail Broken { rule: "two items are too close" } }
        painted[y * stride + x] = true
      }
    }
  }

  painted.count(cell => cell)
}

fn check_packing(count: Size, sizing: Sizing, least_percent_filled: Int) {
  packer = pack(count, sizing)
  ids = packer.bins.flat_map(bin => bin.placements.map(placement => placement.item.id))
  if ids.sorted() != sprites(count).map(sprite => sprite.id) {
    fail Broken { rule: "an item was lost or repeated" }
  }

  area = packer.bins.sum(bin => (bin.size.width + padding) * (bin.size.height + padding))
  percent_filled = 100 * packer.bins.sum(paint) / area
  Console.print("{count} items fill {percent_filled}% of {packer.bins.size} bins")
  if percent_filled < least_percent_filled { fail Broken { rule: "too much space is wasted" } }

  for index, bin in pack(count, sizing).bins {
    if bin.placements != packer.bins[index].placements { fail Broken { rule: "a rerun differs" } }
  }
}

fn main() {
  start = Extent { width: 16, height: 16 }
  check_packing(20_000, rectpack.fixed(210, 297), 90)
  check_packing(10_000, rectpack.growing(start, Extent { width: 1024, height: 1024 }), 85)
  check_packing(5000, rectpack.growing(start, Extent { width: 8192, height: 8192 }, :exact), 90)
}
