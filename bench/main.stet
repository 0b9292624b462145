// Times some large packings, and says how much of their bins they fill.

import rectpack { Extent, Shape, Sizing }
import ./cards
import ./timing { Call, Run, a4_sheets, pack, random_shapes, roll, timed }
import ./ways

fn percent_filled(run: Run) -> F64 {
  used = run.packer.bins.sum(bin => bin.placements.sum(each => each.item.width * each.item.height))
  100.0 * F64(used) / F64(run.bin_area())
}

fn measure(name: Str, shapes: [Shape], sizing: Sizing) {
  for call in [Call.plain, :one_by_one] {
    run = pack(shapes, sizing, call)
    outcome = "{run.packer.bins.size} bins, {percent_filled(run).to_fixed(1)}% full"
    Console.print("{shapes.size} {name}, {call}: {outcome}, {run.took.ms()} ms")
  }
}

// Swaps every item for its like. They're all in one bin, where finding them takes longest.
fn measure_swaps(count: Size) {
  var packer = pack(List.filled(count, Shape { width: 50, height: 20 }), roll(1000), :plain).packer
  placements = copy packer.bins[0].placements
  (swapped, took) = timed(
    () => placements.count(
      placed => packer.swap(0, placed.rect.left, placed.rect.top, placed.item) is :swapped(_)
    )
  )

  Console.print("{count} labels on a roll: {swapped} swapped, {took.ms()} ms")
}

fn main() {
  ways.compare_all()

  small = Extent { width: 64, height: 64 }
  huge = Extent { width: 65_536, height: 65_536 }
  for count in [1000, 10_000, 100_000] {
    sprites = random_shapes(count, 8, 64)
    measure("sprites on 2048 by 2048 pages", sprites, rectpack.fixed(2048, 2048))
    measure("stickers on A4 sheets", random_shapes(count, 20, 90), a4_sheets())
    measure("posters, one to a sheet", random_shapes(count, 150, 210), a4_sheets())
    measure_swaps(count)
    if count > 10_000 { continue }
    measure("sprites in one doubling atlas", sprites, rectpack.growing(small, huge))
    measure("sprites in one exact atlas", sprites, rectpack.growing(small, huge, :exact))
    measure("sprites on a roll", sprites, roll(1000))
  }

  cards.measure_all()
}
