// Worked examples of swapping a placed item for another.

import rectpack { Extent, Options, Packer, Shape, SwapReason }
import sim
import tasks
import ./helpers/cards { Card, atlas, card, layout, shape_of, sheets, turnable_card }

const as_packed = "64 by 64: A at 0,0; B at 42,0 turned; C at 56,0"

fn packed_atlas() -> Packer<Card> {
  var packer = atlas()
  _ = packer.add_all([card("A", 40, 60), turnable_card("B", 50, 12)])
  _ = packer.add(card("C", 8, 8))
  expect layout(packer) == [as_packed]
  packer
}

// Tries a swap, and says which item came back and why.
fn swap_in(edit packer: Packer<Card>, bin: Int, left: Int, top: Int, take item: Card) -> Text {
  match packer.swap(bin, left, top, item) {
    :swapped(old_item) => "{old_item.name} swapped out"
    :refused(refused) => "{refused.item.name} {refused.reason.name}"
  }
}

test "the new item takes the old one's rectangle, and its place in the list" {
  var packer = packed_atlas()
  expect swap_in(edit packer, 0, 0, 0, card("D", 40, 60)) == "A swapped out"
  expect layout(packer) == ["64 by 64: D at 0,0; B at 42,0 turned; C at 56,0"]
}

test "the new item lies as the old one did" {
  var packer = packed_atlas()
  expect swap_in(edit packer, 0, 42, 0, turnable_card("E", 50, 12)) == "B swapped out"
  expect layout(packer) == ["64 by 64: A at 0,0; E at 42,0 turned; C at 56,0"]
  expect packer.bins[0].placements[1].rect.extent() == Extent { width: 12, height: 50 }
}

test "an item of a different size comes back, however it could lie" {
  var packer = packed_atlas()
  expect swap_in(edit packer, 0, 42, 0, turnable_card("F", 12, 50)) == "F different_size"
  expect swap_in(edit packer, 0, 56, 0, card("narrow", 7, 8)) == "narrow different_size"
  expect swap_in(edit packer, 0, 56, 0, card("empty", 0, 8)) == "empty different_size"
  expect swap_in(edit packer, 0, 56, 0, card("tall", 8, 9)) == "tall different_size"
  expect layout(packer) == [as_packed]
}

test "a swap needs an item's exact corner, and checks that before the size" {
  var packer = packed_atlas()
  expect swap_in(edit packer, 0, 57, 0, card("X", 8, 8)) == "X no_such_item"
  expect swap_in(edit packer, 1, 56, 0, card("X", 8, 8)) == "X no_such_item"
  expect swap_in(edit packer, 0, 57, 0, card("X", 7, 8)) == "X no_such_item"
  expect swap_in(edit packer, 0, 56, 1, card("X", 8, 8)) == "X no_such_item"
  expect layout(packer) == [as_packed]
}

test "a negative or huge number names no item" {
  var packer = packed_atlas()
  far = each(Int.min_value(), -1, Int.max_value())
  expect swap_in(edit packer, far, 0, 0, card("D", 40, 60)) == "D no_such_item"
  expect swap_in(edit packer, 0, far, 0, card("D", 40, 60)) == "D no_such_item"
  expect swap_in(edit packer, 0, 0, far, card("D", 40, 60)) == "D no_such_item"
  expect layout(packer) == [as_packed]
}

test "a later addition goes where it would have without the swaps" {
  var packer = packed_atlas(), untouched = packed_atlas()
  expect swap_in(edit packer, 0, 0, 0, card("D", 40, 60)) == "A swapped out"
  expect swap_in(edit packer, 0, 42, 0, turnable_card("E", 50, 12)) == "B swapped out"
  _ = packer.add(card("G", 20, 20))
  _ = untouched.add(card("G", 20, 20))
  expect layout(packer) == ["64 by 128: D at 0,0; E at 42,0 turned; C at 56,0; G at 42,52"]
  expect layout(untouched) == ["64 by 128: A at 0,0; B at 42,0 turned; C at 56,0; G at 42,52"]
}

test "a swap opens no bin, and works when every bin is full" {
  var packer = sheets(10, 10, Options { max_bins: 2 })
  expect swap_in(edit packer, 0, 0, 0, card("P", 10, 10)) == "P no_such_item"
  expect packer.bins.is_empty()

  _ = packer.add(card("P", 10, 10))
  _ = packer.add(card("Q", 10, 10))
  :unplaced(left_out) = packer.add(card("R", 10, 10)) else panic("R was placed")
  expect left_out.reason == :no_room
  expect layout(packer) == ["10 by 10: P at 0,0", "10 by 10: Q at 0,0"]

  :swapped(taken_out) = packer.swap(1, 0, 0, left_out.item) else panic("R was refused")
  expect taken_out.name == "Q"
  expect layout(packer) == ["10 by 10: P at 0,0", "10 by 10: R at 0,0"]
  expect swap_in(edit packer, 1, 0, 0, taken_out) == "R swapped out"
  expect layout(packer) == ["10 by 10: P at 0,0", "10 by 10: Q at 0,0"]
}

test "an item that may not turn can't replace one that lies turned" {
  var packer = packed_atlas()
  expect swap_in(edit packer, 0, 42, 0, card("X", 50, 12)) == "X may_not_turn"
  expect swap_in(edit packer, 0, 42, 0, card("X", 12, 50)) == "X different_size"
  expect layout(packer) == [as_packed]
}

test "whether an item may turn doesn't matter if the old one lies upright" {
  var packer = packed_atlas()
  expect swap_in(edit packer, 0, 0, 0, turnable_card("D", 40, 60)) == "A swapped out"
  expect swap_in(edit packer, 0, 0, 0, card("A", 40, 60)) == "D swapped out"
  expect layout(packer) == [as_packed]
}

fn checked_shape(item: Card) -> Shape {
  require shape_of(item).width > 0, shape_of(item).height > 0

  shape_of(item)
}

// Offers an item that breaks the size function's check.
fn swap_in_sizeless(left: Int, top: Int) -> Text {
  var packer = Packer<Card>.new(checked_shape, rectpack.fixed(10, 10))
  _ = packer.add(card("A", 4, 4))
  swap_in(edit packer, 0, left, top, card("X", 0, 4))
}

test "a swap at an empty corner doesn't ask for the new item's size" {
  expect swap_in_sizeless(5, 5) == "X no_such_item"
  expect "{SwapReason.no_such_item}" == "no item has its top left corner there"
}

test "a swap at an item's corner stops at the size function's check" {
  sim.allow_panics(1)
  outcome = tasks.isolated(() => swap_in_sizeless(0, 0)) catch stop { "{stop}" }
  expect outcome == "the work panicked"
}
