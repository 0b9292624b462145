// Finds the best way to offer a batch, by trying each.

part of rectpack

// Returns the same packing with each item's shape in its place. Ways are tried on copies of this,
// since the items themselves may be large, or impossible to copy.
fn Packer.outline(self) -> Packer<Shape> {
  outlines = @bins.map(bin => bins.map_items(bin, @shape_of))
  Packer { bins: outlines, sizing: @sizing, options: @options, shape_of: same_shape }
}

fn same_shape(shape: Shape) -> Shape { shape }

// Ties go to the order and then the hold that's declared first.
fn best_way(outline: Packer<Shape>, shapes: List<Shape>) -> Way {
  var best = Way { order: :longer_side, hold: :free }, least: Cost? = none
  for order in Order.all {
    for hold in Hold.all {
      way = Way { order, hold }
      cost = cost_of(outline, shapes, way)
      if least is some(to_beat) and not cost.is_less(to_beat) { continue }
      (best, least) = (way, cost)
    }
  }

  best
}

// What a way leaves. The fields are compared in order, and lower is better.
data Cost { unplaced: Size, bins: Size, area: big.Integer }

fn Cost.is_less(self, other: Cost) -> Bool {
  (@unplaced, @bins, @area.compare(other.area)) < (other.unplaced, other.bins, 0)
}

fn cost_of(outline: Packer<Shape>, shapes: List<Shape>, way: Way) -> Cost {
  var trial = copy outline
  unplaced = trial.add_all_by(shapes, way)
  var area = big.Integer.from_int(0)
  for bin in trial.bins {
    area = area.add(big.Integer.from_int(bin.size.width).mul_int(bin.size.height))
  }

  Cost { unplaced: unplaced.size, bins: trial.bins.size, area }
}
