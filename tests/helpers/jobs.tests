// Makes the jobs that the generated tests pack. They're small enough to check cell by cell.

import random
import rectpack { Extent, Growth, Options, Packer, Shape }

pub type Side = Int where 0 <= it <= 7
pub type BinSide = Int where 1 <= it <= 10
pub type Few = Int where 0 <= it <= 3

pub data Sketch { width: Side, height: Side, may_turn: Bool }
pub data Item { id: Int, width: Int, height: Int, may_turn: Bool }

// A bin starts at its limit, less the headroom or as much of that as it can spare.
pub data Setup {
  width: BinSide,
  height: BinSide,
  headroom: (Side, Side),
  growth: Growth,
  padding: Few,
  max_bins: Few?,
}

pub fn Setup.limit(self) -> Extent { Extent { width: @width, height: @height } }

pub fn Setup.start(self) -> Extent {
  Extent { width: max(@width - @headroom.0, 1), height: max(@height - @headroom.1, 1) }
}

fn shape_of(item: Item) -> Shape {
  Shape { width: item.width, height: item.height, may_turn: item.may_turn }
}

pub fn numbered(sketches: [Sketch], first_id: Int) -> List<Item> {
  List.filled_by(sketches.size, i => {
    sketch = sketches[i]
    Item { id: first_id + i, width: sketch.width, height: sketch.height, may_turn: sketch.may_turn }
  })
}

pub fn packer_for(setup: Setup) -> Packer<Item> {
  options = Options { padding: setup.padding, max_bins: setup.max_bins }
  Packer<Item>.new(shape_of, rectpack.growing(setup.start(), setup.limit(), setup.growth), options)
}

// A packing that's part filled, and a batch to add to it.
pub data Job { setup: Setup, earlier: List<Sketch>, batch: List<Sketch> }

pub fn Job.packer(self) -> Packer<Item> {
  var packer = packer_for(@setup)
  for item in numbered(@earlier, 0) { _ = packer.add(item) }
  packer
}

pub fn Job.items(self) -> List<Item> { numbered(@batch, @earlier.size) }

// Draws the bins' start and limit. The limit has sides from `least_side` to 10.
pub fn drawn_setup(edit rng: random.Rng, least_side: BinSide) -> Setup {
  Setup {
    width: least_side + rng.below(11 - least_side),
    height: least_side + rng.below(11 - least_side),
    headroom: (rng.below(8), rng.below(8)),
    growth: :doubling,
    padding: 0,
    max_bins: none,
  }
}

// Draws items with sides from 1 to `most_side`. Whether each may turn is drawn from `turns`.
pub fn drawn_sketches(
  edit rng: random.Rng,
  count: Size,
  most_side: Side,
  turns: [Bool],
) -> List<Sketch> {
  List.filled_by(count, _ => Sketch {
    width: 1 + rng.below(most_side),
    height: 1 + rng.below(most_side),
    may_turn: turns[rng.below(turns.size)],
  })
}

// In most generated jobs, few items fit and the way makes no difference. In these it does.
pub fn crowded_job(seed: Int) -> Job {
  var rng = random.new(seed)
  var setup = drawn_setup(edit rng, least_side: 5)
  setup.growth = Growth.all[rng.below(2)]
  setup.padding = rng.below(2)
  setup.max_bins = if rng.below(2) == 0 { none } else { 1 + rng.below(3) }

  var earlier = drawn_sketches(edit rng, count: 14, most_side: 6, turns: [false, true, true, true])
  batch = earlier.split_off(rng.below(5))
  Job { setup, earlier, batch }
}
