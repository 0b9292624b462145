// With claims of its own, a release also tries to prove the claims of each call that it makes.

import local/rectpack { Packer, SwapOutcome }
import /helpers/listing { show }
import ./calls
import ./size_function { Item }

fn add_four(edit packer: Packer<Item>, sides: [Int; 5]) {
  claim rectpack.nothing_moved(old packer.bins, packer.bins)

  calls.add_four(edit packer, sides)
}

fn swap_first(edit packer: Packer<Item>, sides: [Int; 5]) -> SwapOutcome<Item> {
  claim if result is :refused(_) { identical(packer, old packer) }

  calls.swap_first(edit packer, sides)
}

fn main() {
  sides = calls.chosen_sides()
  var packer = calls.empty_page()
  add_four(edit packer, sides)
  if swap_first(edit packer, sides) is :swapped(_) { show(packer) }
}
