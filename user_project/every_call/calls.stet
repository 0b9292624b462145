// Makes every call, with whichever of ../size_functions has been copied to size_function.stet.

import local/rectpack { Packer, SwapOutcome, Way }
import ./size_function { Item, new_packer, square }

pub fn empty_page() -> Packer<Item> { new_packer(rectpack.fixed(40, 16)) }

// The side of each call's item. An argument is the number of a call whose item has no size.
pub fn chosen_sides() -> [Int; 5] {
  var sides = [16, 12, 8, 4, 16]
  if Env.args().first()?.to_int() is some(call) { sides[call] = 0 }
  sides
}

pub fn add_four(edit packer: Packer<Item>, sides: [Int; 5]) {
  _ = packer.add(square(sides[0]))
  _ = packer.add_all([square(sides[1])])
  _ = packer.add_all_by([square(sides[2])], Way { order: :area, hold: :upright })
  _ = packer.add_all_best([square(sides[3])])
}

pub fn swap_first(edit packer: Packer<Item>, sides: [Int; 5]) -> SwapOutcome<Item> {
  packer.swap(0, 0, 0, square(sides[4]))
}
