#!/bin/sh
# However a user's `shape_of` may stop, their program is released. Every call then gives each item
# its size, and stops the program if it's given an item that has none.
#
# Each file in size_functions/ is one kind of function. It declares `Item`, `new_packer` and
# `square(side)`, whose item has that size if it's 4, 8, 12 or 16, and has none if it's 0.
#
# The arguments name the kinds to try. After `--claims`, the program also has claims of its own, so
# its release proves those of every call, and not just the packing's. slow/ tries them all.
set -eu
. test/importing

[ $# -gt 0 ] || set -- panic loop --claims blocks
claim=//  # The program's claims are comments at first.

for kind in "$@"; do
  if [ "$kind" = --claims ]; then claim=claim; continue; fi
  echo "The kind is $kind."

  cat - "$package/test/size_functions/$kind.txt" <<END | release
import local/rectpack { Packer, Shape, Way }

fn page() -> rectpack.Sizing { rectpack.fixed(40, 16) }

fn add_four(edit packer: Packer<Item>, sides: [Int; 4]) {
  $claim rectpack.nothing_moved(old packer.bins, packer.bins)

  _ = packer.add(square(sides[0]))
  _ = packer.add_all([square(sides[1])])
  _ = packer.add_all_by([square(sides[2])], Way { order: :area, hold: :upright })
  _ = packer.add_all_best([square(sides[3])])
}

fn swap_first(edit packer: Packer<Item>, take item: Item) -> rectpack.SwapOutcome<Item> {
  $claim if result is :refused(_) { identical(packer, old packer) }

  packer.swap(0, 0, 0, item)
}

// An argument is the number of the call that gets an item with no size.
fn main() {
  var sides = [16, 12, 8, 4, 16]
  if Env.args().first()?.to_int() is some(call) { sides[call] = 0 }

  var packer = new_packer()
  add_four(edit packer, [sides[0], sides[1], sides[2], sides[3]])
  :swapped(_) = swap_first(edit packer, square(sides[4])) else return
  for placed in packer.bins[0].placements {
    rect = placed.rect
    Console.print("{rect.width()} by {rect.height()} at {rect.left},{rect.top}")
  }
}

END

  prints "16 by 16 at 0,0" "12 by 12 at 16,0" "8 by 8 at 28,0" "4 by 4 at 36,0"
  for call in 0 1 2 3 4; do stops_at "shape_of" $call; done
done
