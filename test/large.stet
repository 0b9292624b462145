// Packs far more items than the generated tests do. It paints each bin to check the result, and
// compares every item's position with a recorded digest.

import codec
import random
import rectpack { Bin, Extent, Options, Packer, Shape, Sizing }
import sha256

const padding = 2

data Sprite { id: Size, shape: Shape }
data Broken { rule: Text }

fn shape_of(sprite: Sprite) -> Shape { sprite.shape }

fn sprites(count: Size) -> List<Sprite> {
  var rng = random.new(7)
  List.filled_by(count, id => {
    shape = Shape { width: 4 + rng.below(45), height: 4 + rng.below(45), may_turn: id % 2 == 0 }
    Sprite { id, shape }
  })
}

// Offers half of the items as a batch, and the rest one by one.
fn pack(count: Size, sizing: Sizing, is_best: Bool) -> Packer<Sprite> {
  var packer = Packer<Sprite>.new(shape_of, sizing, Options { padding }), batch = sprites(count)
  late = batch.split_off(count / 2)
  unplaced = if is_best { packer.add_all_best(batch).unplaced } else { packer.add_all(batch) }
  if not unplaced.is_empty() { fail Broken { rule: "a batch was refused" } }
  for sprite in late {
    if packer.add(sprite) is :unplaced(_) { fail Broken { rule: "an item was refused" } }
  }

  packer
}

// Paints each item, with the padding to its right and below it, and returns how many cells that
// took.
fn paint(bin: Bin<Sprite>) -> Int {
  stride = bin.size.width + padding
  var painted = List.filled(stride * (bin.size.height + padding), false)
  for placement in bin.placements {
    rect = placement.rect
    if rect.right > bin.size.width or rect.bottom > bin.size.height {
      fail Broken { rule: "an item overhangs" }
    }

    for y in rect.top..rect.bottom + padding {
      for x in rect.left..rect.right + padding {
        if painted[y * stride + x] { fail Broken { rule: "two items are too close" } }
        painted[y * stride + x] = true
      }
    }
  }

  painted.count(cell => cell)
}

// A digest of each bin's size, and of which item is where in it, in order.
fn digest(bins: [Bin<Sprite>]) -> Text {
  var listing = ""
  for bin in bins {
    listing.add("bin {bin.size.width} {bin.size.height}\n")
    for placement in bin.placements {
      rect = placement.rect
      listing.add("{placement.item.id} {rect.left} {rect.top} {placement.is_turned}\n")
    }
  }

  codec.hex(sha256.sha256(listing)[..8])
}

fn check_packing(
  count: Size,
  sizing: Sizing,
  least_percent_filled: Int,
  recorded: Str,
  is_best: Bool = false,
) {
  packer = pack(count, sizing, is_best)
  ids = packer.bins.flat_map(bin => bin.placements.map(placement => placement.item.id))
  if ids.sorted() != sprites(count).map(sprite => sprite.id) {
    fail Broken { rule: "an item was lost or repeated" }
  }

  area = packer.bins.sum(bin => (bin.size.width + padding) * (bin.size.height + padding))
  percent_filled = 100 * packer.bins.sum(paint) / area
  Console.print("{count} items fill {percent_filled}% of {packer.bins.size} bins")
  if percent_filled < least_percent_filled { fail Broken { rule: "too much space is wasted" } }

  for index, bin in pack(count, sizing, is_best).bins {
    if bin.placements != packer.bins[index].placements { fail Broken { rule: "a rerun differs" } }
  }

  found = digest(packer.bins)
  if found != recorded {
    fail Broken { rule: "the packing has changed: its digest is {found}, and was {recorded}" }
  }
}

// Swaps every item for a twin, and then back again, which has to restore the packing.
fn check_swaps(count: Size, sizing: Sizing) {
  var packer = pack(count, sizing, is_best: false)
  original = copy packer.bins
  for is_back in [false, true] {
    for index, bin in original {
      for placed in bin.placements {
        twin = Sprite { ..placed.item, id: placed.item.id + count }
        (offered, expected) = if is_back { (placed.item, twin) } else { (twin, placed.item) }
        if packer.swap(index, placed.rect.left, placed.rect.top, offered) != :swapped(expected) {
          fail Broken { rule: "a swap handed back the wrong item" }
        }
      }
    }
  }

  if packer.bins != original { fail Broken { rule: "swapping back left a trace" } }
}

// If a digest changes, then users' atlases will too. Only record a new one if that's what you
// meant, and change "How it chooses" in README.md to match.
fn main() {
  start = Extent { width: 16, height: 16 }
  sheets = rectpack.fixed(210, 297)
  pages = rectpack.growing(start, Extent { width: 1024, height: 1024 })
  atlas = rectpack.growing(start, Extent { width: 8192, height: 8192 }, :exact)
  roll = rectpack.growing(start, Extent { width: 500, height: Int.max_value() }, :exact)
  check_packing(20_000, sheets, 90, "79fa775cfc49b1dd")
  check_packing(10_000, pages, 85, "e5f623020c15148b")
  check_packing(5000, atlas, 90, "3693ac89947d7abc")
  check_packing(2000, roll, 90, "11f4db8e17044b93")
  check_packing(20_000, sheets, 90, "6bfe915ee4823721", is_best: true)
  check_packing(2000, roll, 90, "8413e509da0ca2f5", is_best: true)
  check_swaps(20_000, sheets)
  check_swaps(5000, atlas)
}
