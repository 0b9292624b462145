// With no claims of its own, a program's release proves just those of the packing.

import /helpers/listing { show }
import ./calls

fn main() {
  sides = calls.chosen_sides()
  var packer = calls.empty_page()
  calls.add_four(edit packer, sides)
  if calls.swap_first(edit packer, sides) is :swapped(_) { show(packer) }
}
