// Times long runs of cards on A4 sheets. So few fit on a sheet that the search for a bin takes
// nearly all of the time, and some ways need twice as many sheets as others.

import rectpack { Hold, Options, Packer, Shape, Way }

type Call = plain | named(Hold) | best

fn own_shape(shape: Shape) -> Shape { shape }

fn measure(count: Size, may_turn: Bool, call: Call) {
  cards = List.filled(count, Shape { width: 105, height: 148, may_turn })
  var packer = Packer<Shape>.new(own_shape, rectpack.fixed(210, 297), Options { padding: 2 })
  start = Clock.monotonic()
  unplaced = match call {
    :plain => packer.add_all(cards)
    :named(hold) => packer.add_all_by(cards, Way { order: :longer_side, hold })
    :best => packer.add_all_best(cards).unplaced
  }

  took = Clock.monotonic() - start
  if not unplaced.is_empty() { panic("every card should fit") }
  turn = if may_turn { "may" } else { "may not" }
  Console.print("{count} cards that {turn} turn, {call}: {packer.bins.size} sheets, {took.ms()} ms")
}

pub fn measure_all() {
  for count in [10_000, 50_000] {
    for call in [Call.plain, :named(:upright), :best] { measure(count, may_turn: true, call) }
  }

  measure(10_000, may_turn: false, :plain)
  measure(10_000, may_turn: false, :best)
  measure(100_000, may_turn: false, :plain)
}
