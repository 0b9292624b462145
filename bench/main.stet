// Times some large packings, and says how much of their bins they fill.

import random
import rectpack { Extent, Options, Packer, Shape, Sizing }
import ./cards
import ./ways

fn own_shape(shape: Shape) -> Shape { shape }

fn random_shapes(count: Size, least: Int, most: Int) -> List<Shape> {
  var rng = random.new(1)
  List.filled_by(count, _ => Shape {
    width: least + rng.below(most - least + 1),
    height: least + rng.below(most - least + 1),
    may_turn: rng.below(2) == 0,
  })
}

fn percent_filled(packer: Packer<Shape>) -> F64 {
  used = packer.bins.sum(bin => bin.placements.sum(each => each.item.width * each.item.height))
  100.0 * F64(used) / F64(packer.bins.sum(bin => bin.size.width * bin.size.height))
}

fn measure(name: Str, shapes: [Shape], sizing: Sizing) {
  for is_batch in [true, false] {
    var packer = Packer<Shape>.new(own_shape, sizing)
    start = Clock.monotonic()
    unplaced = if is_batch {
      packer.add_all(shapes.list()).size
    } else {
      shapes.count(shape => packer.add(shape) is :unplaced(_))
    }

    took = Clock.monotonic() - start
    way = if is_batch { "in a batch" } else { "one by one" }
    outcome =
      "{packer.bins.size} bins, {percent_filled(packer).to_fixed(1)}% full, {unplaced} unplaced"
    Console.print("{shapes.size} {name}, {way}: {outcome}, {took.ms()} ms")
  }
}

// Swaps every item for its like. They're all in one bin, where finding them takes longest.
fn measure_swaps(count: Size, roll: Sizing) {
  var packer = Packer<Shape>.new(own_shape, roll)
  _ = packer.add_all(List.filled(count, Shape { width: 50, height: 20 }))
  placements = copy packer.bins[0].placements
  start = Clock.monotonic()
  swapped = placements.count(
    placed => packer.swap(0, placed.rect.left, placed.rect.top, placed.item) is :swapped(_)
  )

  took = Clock.monotonic() - start
  Console.print("{count} labels on a roll: {swapped} swapped, {took.ms()} ms")
}

fn main() {
  ways.compare_all()

  small = Extent { width: 64, height: 64 }
  huge = Extent { width: 65_536, height: 65_536 }
  roll = rectpack.growing(
    Extent { width: 1000, height: 1 },
    Extent { width: 1000, height: Int.max_value() },
    :exact,
  )
  for count in [1000, 10_000, 100_000] {
    sprites = random_shapes(count, 8, 64)
    measure("sprites on 2048 by 2048 pages", sprites, rectpack.fixed(2048, 2048))
    measure("stickers on A4 sheets", random_shapes(count, 20, 90), rectpack.fixed(210, 297))
    measure("posters, one to a sheet", random_shapes(count, 150, 210), rectpack.fixed(210, 297))
    measure_swaps(count, roll)
    if count > 10_000 { continue }
    measure("sprites in one doubling atlas", sprites, rectpack.growing(small, huge))
    measure("sprites in one exact atlas", sprites, rectpack.growing(small, huge, :exact))
    measure("sprites on a roll", sprites, roll)
  }

  cards.measure_all()
}
