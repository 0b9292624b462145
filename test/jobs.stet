// Large jobs, whose work test/work.sh counts.

import random
import rectpack { Extent, Options, Packer, Shape, Sizing }

const bin_side = 13_200  // A roll of 44 inches, at 300 dots to the inch.

fn own_shape(shape: Shape) -> Shape { shape }

// Packs the items, and returns how many were left out.
fn pack(take shapes: List<Shape>, sizing: Sizing, padding: Int, is_batch: Bool) -> Int {
  var packer = Packer<Shape>.new(own_shape, sizing, Options { padding })
  if is_batch {
    packer.add_all(shapes).size
  } else {
    shapes.count(shape => packer.add(shape) is :unplaced(_))
  }
}

fn roll() -> Sizing {
  limit = Extent { width: bin_side, height: Int.max_value() }
  rectpack.growing(Extent { ..limit, height: 1 }, limit, :exact)
}

// The widest go first, and leave a staircase of free space that the narrow ones then cut through.
pub fn signs_on_a_roll(count: Size) -> Int {
  var rng = random.new(1)
  signs = List.filled_by(count, _ => Shape {
    width: 300 + rng.below(bin_side - 300),
    height: 150 + rng.below(450),
  })

  pack(signs, roll(), 0, is_batch: true)
}

// The seed decides the range of the items' sizes, their order, the kind of bin and the padding.
pub fn drawn_job(count: Size, seed: Int) -> Int {
  var rng = random.new(seed)
  scales: List<Int> = [10, 300, bin_side / 4, bin_side, bin_side]
  (widest, tallest) = (scales[rng.below(scales.size)], scales[rng.below(scales.size)])
  (are_similar, may_turn) = (rng.below(3) == 0, rng.below(4) == 0)
  var shapes = List.filled_by(count, _ => {
    width = 1 + rng.below(widest)
    height = if are_similar { (width * tallest).ceil_div(widest) } else { 1 + rng.below(tallest) }
    Shape { width, height, may_turn }
  })

  // This is the order that they arrive in, which a batch changes.
  match rng.below(5) {
    0 => shapes.sort_by(shape => shape.width)
    1 => shapes.sort_by(shape => -shape.width)
    2 => shapes.sort_by(shape => shape.height)
    3 => shapes.sort_by(shape => -shape.height)
    else => {}
  }

  (endless, dot) = (Int.max_value(), Extent { width: 1, height: 1 })
  growth = if rng.below(2) == 0 { rectpack.Growth.exact } else { :doubling }
  sizing = match rng.below(5) {
    0 => rectpack.fixed(bin_side, bin_side)
    1 => rectpack.fixed(bin_side, 100 * bin_side)
    2 => rectpack.growing(dot, Extent { width: bin_side, height: endless }, growth)
    3 => rectpack.growing(dot, Extent { width: endless, height: bin_side }, growth)
    else => rectpack.growing(dot, Extent { width: endless, height: endless }, growth)
  }

  pack(shapes, sizing, rng.below(3), is_batch: rng.below(2) == 0)
}
