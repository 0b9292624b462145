// What the benchmarks share: their random items, and a timed run of one call.

import random
import rectpack { Extent, Hold, Options, Packer, Shape, Sizing, Way }

// About half of them may turn.
pub fn random_shapes(count: Size, least: Int, most: Int, seed: Int = 1) -> List<Shape> {
  var rng = random.new(seed)
  List.filled_by(count, _ => Shape {
    width: least + rng.below(most - least + 1),
    height: least + rng.below(most - least + 1),
    may_turn: rng.below(2) == 0,
  })
}

// Returns the work's result, and how long it took.
pub fn timed<T: Owned>(work: fn() -> T) -> (T, Duration) {
  start = Clock.monotonic()
  outcome = work()
  (outcome, Clock.monotonic() - start)
}

// How the items are added. A named way goes by the longer side.
pub type Call = one_by_one | plain | named(Hold) | best

pub data Run { packer: Packer<Shape>, took: Duration }

fn own_shape(shape: Shape) -> Shape { shape }

// Adds the items to a new packer, which has to have room for them all.
pub fn pack(shapes: [Shape], sizing: Sizing, call: Call, options: Options = Options {}) -> Run {
  var packer = Packer<Shape>.new(own_shape, sizing, options)
  (unplaced, took) = timed(() => match call {
    :one_by_one => shapes.count(shape => packer.add(shape) is :unplaced(_))
    :plain => packer.add_all(shapes.list()).size
    :named(hold) => packer.add_all_by(shapes.list(), Way { order: :longer_side, hold }).size
    :best => packer.add_all_best(shapes.list()).unplaced.size
  })

  if unplaced > 0 { panic("every item should fit") }
  Run { packer, took }
}

pub fn Run.bin_area(self) -> Int { @packer.bins.sum(bin => bin.size.width * bin.size.height) }

pub fn a4_sheets() -> Sizing { rectpack.fixed(210, 297) }

pub fn roll(width: Int) -> Sizing {
  limit = Extent { width, height: Int.max_value() }
  rectpack.growing(Extent { width, height: 1 }, limit, :exact)
}
