// Worked examples of adding items, and of the orders. An item here is just its own shape.

fn extent(width: Length, height: Length) -> Extent { Extent { width, height } }
fn shape(width: Int, height: Int) -> Shape { Shape { width, height } }
fn turnable_shape(width: Int, height: Int) -> Shape { Shape { width, height, may_turn: true } }

fn own_shape(item: Shape) -> Shape { item }

fn fixed_packer(width: Length, height: Length, options: Options = Options {}) -> Packer<Shape> {
  Packer<Shape>.new(own_shape, fixed(width, height), options)
}

// Adds an item, and says what became of it.
fn offer(edit packer: Packer<Shape>, item: Shape) -> Text {
  match packer.add(item) {
    :placed(spot) => {
      turn = if spot.is_turned { ", turned" } else { "" }
      "bin {spot.bin} at {spot.rect.left},{spot.rect.top}{turn}"
    }
    :unplaced(unplaced) => unplaced.reason.name
  }
}

test "four quarters fill a bin, and a fifth opens another" {
  var packer = fixed_packer(10, 10)
  expect packer.bins.is_empty()
  spots = List.filled_by(5, _ => offer(edit packer, shape(5, 5)))
  expect spots == ["bin 0 at 0,0", "bin 0 at 5,0", "bin 0 at 0,5", "bin 0 at 5,5", "bin 1 at 0,0"]
}

test "padding goes between items, and not at the edges" {
  var packer = fixed_packer(10, 4, Options { padding: 2, max_bins: 1 })
  expect offer(edit packer, shape(4, 4)) == "bin 0 at 0,0"
  expect offer(edit packer, shape(5, 4)) == "no_room"
  expect offer(edit packer, shape(4, 4)) == "bin 0 at 6,0"
}

test "an item takes the space that fits it most closely" {
  var packer = fixed_packer(10, 10)
  expect offer(edit packer, shape(4, 7)) == "bin 0 at 0,0"
  expect offer(edit packer, shape(3, 3)) == "bin 0 at 0,7"
}

test "of two equally close fits, the one with less to spare on its other side wins" {
  var packer = fixed_packer(10, 10)
  expect offer(edit packer, shape(4, 7)) == "bin 0 at 0,0"

  // It would leave 1 and 8 to spare on the right, or 1 and 5 below.
  expect offer(edit packer, shape(5, 2)) == "bin 0 at 0,7"
}

test "in a tie, upright comes before topmost and leftmost" {
  // The spaces to the right of the square and below it are mirror images.
  var packer = fixed_packer(10, 10)
  expect offer(edit packer, shape(6, 6)) == "bin 0 at 0,0"
  (item, spot) =
    each((turnable_shape(5, 3), "bin 0 at 0,6"), (turnable_shape(3, 5), "bin 0 at 6,0"))
  expect offer(edit packer, item) == spot
}

test "in a tie, topmost comes before leftmost" {
  var packer = fixed_packer(10, 10)
  expect offer(edit packer, shape(6, 6)) == "bin 0 at 0,0"
  expect offer(edit packer, shape(3, 3)) == "bin 0 at 6,0"
}

test "the last tie goes to the leftmost" {
  var packer = fixed_packer(8, 8)
  expect offer(edit packer, shape(3, 6)) == "bin 0 at 0,0"
  expect offer(edit packer, shape(5, 2)) == "bin 0 at 0,6"

  // It would leave 0 and 2 to spare, at 3,0 or at 5,0.
  expect offer(edit packer, shape(3, 6)) == "bin 0 at 3,0"
}

test "a later item goes back to a gap in an earlier bin" {
  var packer = fixed_packer(10, 10)
  expect offer(edit packer, shape(10, 8)) == "bin 0 at 0,0"
  expect offer(edit packer, shape(10, 8)) == "bin 1 at 0,0"
  expect offer(edit packer, shape(3, 2)) == "bin 0 at 0,8"
}

test "an item that can't be placed is handed back, and opens no bin" {
  var packer = fixed_packer(10, 10)
  (item, reason) = each(
    (shape(11, 1), Reason.too_large),
    (shape(1, Int.max_value()), Reason.too_large),
    (shape(0, 5), Reason.no_area),
    (shape(5, Int.min_value()), Reason.no_area),
  )
  expect packer.add(item) == :unplaced(Unplaced { item, reason })
  expect packer.bins.is_empty()
}

test "each reason is the true one when the bins are full" {
  var packer = fixed_packer(10, 10, Options { max_bins: 1 })
  expect offer(edit packer, shape(10, 10)) == "bin 0 at 0,0"
  expect offer(edit packer, shape(0, 50)) == "no_area"
  expect offer(edit packer, turnable_shape(11, 1)) == "too_large"
  expect offer(edit packer, shape(1, 1)) == "no_room"
}

test "with no bins allowed, nothing is placed" {
  var packer = fixed_packer(10, 10, Options { max_bins: 0 })
  expect offer(edit packer, shape(1, 1)) == "no_room"
}

test "the largest sizes and padding don't overflow" {
  most = Int.max_value()
  var packer = fixed_packer(most, most, Options { padding: most - 2, max_bins: 1 })
  expect offer(edit packer, shape(1, most)) == "bin 0 at 0,0"
  expect offer(edit packer, shape(1, most)) == "bin 0 at {most - 1},0"
  expect offer(edit packer, shape(1, 1)) == "no_room"
}

test "only an item that may turn is turned to fit" {
  var packer = fixed_packer(10, 4)
  expect offer(edit packer, shape(3, 8)) == "too_large"
  expect offer(edit packer, turnable_shape(3, 8)) == "bin 0 at 0,0, turned"
  rect = Rect { left: 0, top: 0, right: 8, bottom: 3 }
  expect packer.bins[0].placements
    == [Placement { item: turnable_shape(3, 8), rect, is_turned: true }]
}

test "an item is turned for a closer fit, but stays upright in a tie" {
  var wide = fixed_packer(10, 6), square = fixed_packer(10, 10)
  expect offer(edit wide, turnable_shape(6, 2)) == "bin 0 at 0,0, turned"
  expect offer(edit square, turnable_shape(6, 2)) == "bin 0 at 0,0"
  expect offer(edit square, turnable_shape(3, 3)) == "bin 0 at 6,0"
}

test "a batch is packed largest first, which can fit what single additions don't" {
  items: List<Shape> = [shape(2, 4), shape(3, 4), shape(7, 4), shape(8, 4)]
  var singly = fixed_packer(10, 4), together = fixed_packer(10, 4)
  for item in items { _ = singly.add(item) }
  expect together.add_all(items).is_empty()
  expect singly.bins.size == 3 and together.bins.size == 2
}

test "a batch goes by the longer side and then the shorter, whichever way up they are" {
  var packer = fixed_packer(20, 20)
  items: List<Shape> = [shape(3, 3), shape(4, 1), shape(2, 4), shape(4, 2), shape(1, 5)]
  expect packer.add_all(items).is_empty()
  expect packer.bins[0].placements.map(placement => placement.item)
    == [shape(1, 5), shape(2, 4), shape(4, 2), shape(4, 1), shape(3, 3)]
}

test "a batch places what it can, and hands back all the rest" {
  var packer = fixed_packer(10, 10, Options { max_bins: 1 })
  lowest = shape(Int.min_value(), Int.min_value())
  expect packer.add_all([lowest, shape(2, 2), shape(7, 7), shape(12, 1), shape(8, 8)]) == [
    Unplaced { item: shape(12, 1), reason: :too_large },
    Unplaced { item: shape(7, 7), reason: :no_room },
    Unplaced { item: lowest, reason: :no_area },
  ]
  expect packer.bins[0].placements.map(placement => placement.item) == [shape(8, 8), shape(2, 2)]
}

test "a batch that's tried on a copy leaves the packer alone" {
  var packer = fixed_packer(10, 10, Options { max_bins: 1 })
  expect offer(edit packer, shape(4, 4)) == "bin 0 at 0,0"

  var trial = copy packer
  expect trial.add_all([shape(6, 6), shape(8, 8)])
    == [Unplaced { item: shape(8, 8), reason: :no_room }]
  expect trial.bins[0].placements.map(placed => (placed.item, placed.rect.left, placed.rect.top))
    == [(shape(4, 4), 0, 0), (shape(6, 6), 4, 0)]

  expect packer.bins.map(bin => bin.placements.map(placed => placed.item)) == [[shape(4, 4)]]
  expect offer(edit packer, shape(6, 10)) == "bin 0 at 4,0"
}

test "items of one size keep their order in a batch" {
  var packer = Packer<Text>.new(word_shape, fixed(10, 10))
  expect packer.add_all(["b", "c", "long", "a"]).is_empty()
  expect packer.bins[0].placements.map(placement => placement.item) == ["long", "b", "c", "a"]
}

fn word_shape(word: Text) -> Shape { shape(word.size, 1) }

unique type Ticket { width: Int }

fn ticket_shape(ticket: Ticket) -> Shape { shape(ticket.width, 1) }

test "items that can't be copied can be packed" {
  var packer = Packer<Ticket>.new(ticket_shape, fixed(10, 10))
  unplaced = packer.add_all([Ticket { width: 11 }, Ticket { width: 3 }])
  expect unplaced.map(left => left.item.width) == [11]
  expect packer.bins[0].placements[0].item.width == 3
}

test "a doubling bin fills up before it grows, and stays nearly square" {
  var packer = Packer<Shape>.new(own_shape, growing(extent(4, 4), extent(16, 16)))
  sizes_seen = List.filled_by(16, _ => {
    _ = packer.add(shape(4, 4))
    packer.bins[0].size
  })

  expect sizes_seen
    == [extent(4, 4), extent(8, 4)]
      + [extent(8, 8)].repeat(2)
      + [extent(16, 8)].repeat(4)
      + [extent(16, 16)].repeat(8)
  expect offer(edit packer, shape(4, 4)) == "bin 1 at 0,0"
  expect packer.bins[1].size == extent(4, 4)
}

test "the spare is measured to a bin's edge, and not to its limit" {
  var packer = Packer<Shape>.new(own_shape, growing(extent(10, 10), extent(100, 100)))
  (first, second, spot) =
    each((shape(4, 7), shape(6, 2), "bin 0 at 4,0"), (shape(7, 4), shape(2, 6), "bin 0 at 0,4"))
  expect offer(edit packer, first) == "bin 0 at 0,0"
  expect offer(edit packer, second) == spot
}

test "if a bin has to grow, the spare is measured after it has" {
  var packer = Packer<Shape>.new(own_shape, growing(extent(4, 4), extent(8, 8)))

  // Either way up leaves 1 and 3 to spare in the doubled bin, so the item stays upright.
  expect offer(edit packer, turnable_shape(3, 5)) == "bin 0 at 0,0"
  expect packer.bins[0].size == extent(4, 8)
}

test "if a bin's longer side would be the same, it keeps its shorter side short" {
  var packer = Packer<Shape>.new(own_shape, growing(extent(4, 6), extent(20, 20), :exact))
  expect offer(edit packer, shape(4, 3)) == "bin 0 at 0,0"

  // On the right it would leave nothing to spare across, but would widen the bin to 6.
  expect offer(edit packer, shape(2, 2)) == "bin 0 at 0,3"
  expect packer.bins[0].size == extent(4, 6)
}

test "an endless roll grows by just what's needed" {
  roll = growing(extent(10, 1), extent(10, Int.max_value()), :exact)
  var packer = Packer<Shape>.new(own_shape, roll, Options { padding: 1 })
  expect offer(edit packer, shape(6, 3)) == "bin 0 at 0,0"
  expect offer(edit packer, shape(3, 2)) == "bin 0 at 7,0"
  expect offer(edit packer, turnable_shape(2, 9)) == "bin 0 at 0,4, turned"
  expect packer.bins[0].size == extent(10, 6)
}

test "a bin doesn't grow for an item that's refused" {
  sizing = growing(extent(2, 2), extent(8, 8))
  var packer = Packer<Shape>.new(own_shape, sizing, Options { max_bins: 1 })
  expect offer(edit packer, shape(3, 3)) == "bin 0 at 0,0"
  before = copy packer.bins
  expect offer(edit packer, shape(6, 6)) == "no_room"
  expect packer.bins == before and before[0].size == extent(4, 4)
}

expect "{Reason.no_area}" == "its width or height is less than 1"
expect "{Reason.too_large}" == "it's larger than a bin can be"

fn sorted_by_order(take items: List<Shape>, order: Order) -> List<Shape> {
  fixed_packer(1, 1).sort_batch(edit items, order)
  items
}

test "each order goes largest first, and items that tie keep their order" {
  (a, b, c, d, e) =
    (shape(2, 6), turnable_shape(4, 3), shape(6, 2), shape(1, 7), turnable_shape(4, 6))
  items: List<Shape> = [a, b, c, d, e]
  expect sorted_by_order(items, :longer_side) == [d, e, a, c, b]
  expect sorted_by_order(items, :area) == [e, a, b, c, d]
  expect sorted_by_order(items, :height) == [d, e, a, b, c]
  expect sorted_by_order(items, :width) == [c, e, b, a, d]
}

test "an item with a side under 1 has an area of 0, even if both are negative" {
  lowest = Int.min_value()
  flat: List<Shape> = [shape(-3, 5), shape(0, 9), shape(-4, -4), shape(lowest, lowest)]
  expect sorted_by_order(flat + [shape(1, 1)], :area) == [shape(1, 1)] + flat
}

test "the largest areas are told apart when they differ by 1" {
  most = Int.max_value()
  (oblong, square) = (shape(most, most - 2), shape(most - 1, most - 1))
  expect sorted_by_order([oblong, square], :area) == [square, oblong]
}
