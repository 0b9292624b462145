// Compares the best way with a plain batch: what it saves, and how long it takes.

import rectpack { Shape, Sizing }
import ./timing { Call, a4_sheets, pack, random_shapes, roll }

// Equal runs of a few designs, with sides from 20 to 140.
fn mixed_job(seed: Int, designs: Size, copies: Size) -> List<Shape> {
  random_shapes(designs, 20, 140, seed).repeat(copies)
}

// Packs each job by itself, and returns the area of all their bins and the time that it took.
fn pack_each(jobs: [List<Shape>], sizing: Sizing, call: Call) -> (Int, Duration) {
  var area = 0, took = 0s
  for job in jobs {
    run = pack(job, sizing, call)
    area += run.bin_area()
    took += run.took
  }

  (area, took)
}

fn compare(name: Str, jobs: [List<Shape>]) {
  for (material, sizing) in [("A4 sheets", a4_sheets()), ("a roll", roll(210))] {
    (plain_area, plain_time) = pack_each(jobs, sizing, :plain)
    (best_area, best_time) = pack_each(jobs, sizing, :best)
    saved = 100.0 * F64(plain_area - best_area) / F64(plain_area)
    times = "{plain_time.ms()} ms plain, {best_time.ms()} ms best"
    Console.print("{name} on {material}: saves {saved.to_fixed(1)}%, {times}")
  }
}

pub fn compare_all() {
  compare("500 cards", [[Shape { width: 105, height: 148, may_turn: true }].repeat(500)])
  compare("200 jobs of 5 designs, 40 of each", List.filled_by(200, seed => mixed_job(seed, 5, 40)))
  compare("200 jobs of 30 different items", List.filled_by(200, seed => mixed_job(seed, 30, 1)))
  for count in [1000, 10_000, 40_000] {
    compare("{count} different items", [mixed_job(1, count, 1)])
  }
}
