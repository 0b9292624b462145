// Compares the best way with a plain batch: what it saves, and how long it takes.

import random
import rectpack { Extent, Packer, Shape, Sizing }

fn own_shape(shape: Shape) -> Shape { shape }

// Equal runs of a few designs, with sides from 20 to 140. About half of the designs may turn.
fn mixed_job(seed: Int, designs: Size, copies: Size) -> List<Shape> {
  var rng = random.new(seed)
  shapes = List.filled_by(designs, _ => Shape {
    width: 20 + rng.below(121),
    height: 20 + rng.below(121),
    may_turn: rng.below(2) == 0,
  })

  shapes.repeat(copies)
}

// Packs each job by itself, and returns the area of all their bins and the time that it took.
fn pack(jobs: [List<Shape>], sizing: Sizing, is_best: Bool) -> (Int, Duration) {
  start = Clock.monotonic()
  var area = 0
  for job in jobs {
    var packer = Packer<Shape>.new(own_shape, sizing)
    unplaced = if is_best { packer.add_all_best(job).unplaced } else { packer.add_all(job) }
    if not unplaced.is_empty() { panic("every item should fit") }
    area += packer.bins.sum(bin => bin.size.width * bin.size.height)
  }

  (area, Clock.monotonic() - start)
}

fn compare(name: Str, jobs: [List<Shape>]) {
  (start, limit) =
    (Extent { width: 210, height: 1 }, Extent { width: 210, height: Int.max_value() })
  for is_roll in [false, true] {
    sizing = if is_roll { rectpack.growing(start, limit, :exact) } else { rectpack.fixed(210, 297) }
    (plain_area, plain_time) = pack(jobs, sizing, is_best: false)
    (best_area, best_time) = pack(jobs, sizing, is_best: true)
    saved = 100.0 * F64(plain_area - best_area) / F64(plain_area)
    material = if is_roll { "a roll" } else { "A4 sheets" }
    times = "{plain_time.ms()} ms plain, {best_time.ms()} ms best"
    Console.print("{name} on {material}: saves {saved.to_fixed(1)}%, {times}")
  }
}

pub fn compare_all() {
  compare("500 cards", [[Shape { width: 105, height: 148, may_turn: true }].repeat(500)])
  compare("200 jobs of 5 designs, 40 of each", List.filled_by(200, seed => mixed_job(seed, 5, 40)))
  compare("200 jobs of 30 different items", List.filled_by(200, seed => mixed_job(seed, 30, 1)))
  for count in [1000, 10_000, 40_000] {
    compare("{count} different items", [mixed_job(1, count, 1)])
  }
}
