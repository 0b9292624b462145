// Finds the best way to offer a batch, by trying each.

part of rectpack

// Returns the same packing with a shape in each item's place. Ways are tried on copies of this,
// since the items themselves may be large, or impossible to copy.
internal fn Packer.outline(self) -> Packer<Shape> {
  outlines = @bins.map(bin => bins.outline(bin))
  Packer { bins: outlines, sizing: @sizing, options: @options, shape_of: same_shape }
}

fn same_shape(shape: Shape) -> Shape { shape }

// Ties go to the way that's earlier here.
const ways: List<Way> = Order.all.flat_map(order => Hold.all.map(hold => Way { order, hold }))

fn best_way(outline: Packer<Shape>, shapes: List<Shape>) -> Way {
  claim every way: Way { try_way(outline, shapes, way) returns _ }
  claim every way: Way {
    if try_way(outline, shapes, way) returns cost {
      standing(try_way(outline, shapes, result), result) <= standing(cost, way)
    }
  }

  costs = ways.map(way => try_way(outline, shapes, way))
  var best = 0
  for at, cost in costs {
    invariant 0 <= best < costs.size and best <= at
    invariant every i in 0..at {
      standing(costs[best], ways[best]) <= standing(costs[i], ways[i])
    }

    if cost.is_less(costs[best]) { best = at }
  }

  prove every way: Way { ways[4 * Int(way.order) + Int(way.hold)] == way }
  ways[best]
}

internal fn try_way(outline: Packer<Shape>, shapes: List<Shape>, way: Way) -> Cost {
  var trial = copy outline
  unplaced = trial.add_all_by(shapes, way)
  Cost { unplaced: unplaced.size, bins: trial.bins.size, area: total_area(trial.bins) }
}

// What a way leaves. The fields are compared in order, and lower is better.
internal data Cost { unplaced: Size, bins: Size, area: big.Integer }

fn Cost.is_less(self, other: Cost) -> Bool {
  if @unplaced != other.unplaced { return @unplaced < other.unplaced }
  if @bins != other.bins { return @bins < other.bins }
  @area.compare(other.area) < 0
}

// Just three bins can have more area than an i128 holds.
fn total_area(all: [Bin<Shape>]) -> big.Integer {
  claim result.value() == all.sum(bin => bin.size.width * bin.size.height)

  var area = big.Integer.from_int(0)
  for bin in all {
    area = area.add(big.Integer.from_int(bin.size.width).mul_int(bin.size.height))
  }

  area
}

// Of two ways, the one with the lower standing wins. The parts are compared in order.
spec fn standing(cost: Cost, way: Way) -> (Int, Int, Int, Int, Int) {
  (cost.unplaced, cost.bins, cost.area.value(), Int(way.order), Int(way.hold))
}
