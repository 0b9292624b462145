// Times long runs of cards on A4 sheets. So few fit on a sheet that the search for a bin takes
// nearly all of the time, and some ways need twice as many sheets as others.

import rectpack { Options, Shape }
import ./timing { Call, a4_sheets, pack }

fn measure(count: Size, may_turn: Bool, call: Call) {
  cards = List.filled(count, Shape { width: 105, height: 148, may_turn })
  run = pack(cards, a4_sheets(), call, Options { padding: 2 })
  turn = if may_turn { "may" } else { "may not" }
  outcome = "{run.packer.bins.size} sheets, {run.took.ms()} ms"
  Console.print("{count} cards that {turn} turn, {call}: {outcome}")
}

pub fn measure_all() {
  for count in [10_000, 50_000] {
    for call in [Call.plain, :named(:upright), :best] { measure(count, may_turn: true, call) }
  }

  measure(10_000, may_turn: false, :plain)
  measure(10_000, may_turn: false, :best)
  measure(100_000, may_turn: false, :plain)
}
