// Large jobs, whose work test/work.sh counts.

import random
import rectpack { Extent, Options, Packer, Shape, Sizing }

const bin_side = 13_200  // A roll of 44 inches, at 300 dots to the inch.

fn own_shape(shape: Shape) -> Shape { shape }

// Packs the items, and returns how many were left out.
fn pack(take shapes: List<Shape>, sizing: Sizing, padding: Int, is_batch: Bool) -> Int {
  var packer = Packer<Shape>.new(own_shape, sizing, Options { padding })
  if is_batch {
    packer.add_all(shapes).size
  } else {
    shapes.count(shape => packer.add(shape) is :unplaced(_))
  }
}

fn roll() -> Sizing {
  limit = Extent { width: bin_side, height: Int.max_value() }
  rectpack.growing(Extent { ..limit, height: 1 }, limit, :exact)
}

// The widest go first, and leave a staircase of free space that the narrow ones then cut through.
pub fn signs_on_a_roll(count: Size) -> Int {
  var rng = random.new(1)
  signs = List.filled_by(count, _ => Shape {
    width: 300 + rng.below(bin_side - 300),
    height: 150 + rng.below(450),
  })

  pack(signs, roll(), 0, is_batch: true)
}
