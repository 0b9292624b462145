// Worked examples of a batch in a named way, and in the best way.

import rectpack { Extent, Hold, Options, Packer, Unplaced, Way }
import ./helpers/cards { Card, atlas, card, layout, shape_of, sheets, turnable_card }

fn refusals(unplaced: [Unplaced<Card>]) -> List<Text> {
  unplaced.map(left => "{left.item.name} {left.reason.name}")
}

test "a hold turns just the items that may turn and lie the other way" {
  (hold, expected) = each((Hold.upright, ""), (Hold.landscape, "A"), (Hold.portrait, "B"))
  var packer = sheets(20, 20)
  items: List<Card> = [
    turnable_card("A", 2, 5),
    turnable_card("B", 5, 2),
    turnable_card("C", 3, 3),
    card("D", 2, 5),
    card("E", 5, 2),
  ]
  expect packer.add_all_by(items, Way { order: :longer_side, hold }).is_empty()
  names =
    packer.bins[0].placements.map(placed => if placed.is_turned { placed.item.name } else { "" })
  expect names.join("") == expected
}

test "the order goes by an item's own sides, and not by how it's held" {
  var packer = sheets(6, 6)
  way = Way { order: :height, hold: :landscape }
  expect packer.add_all_by([turnable_card("A", 6, 3), turnable_card("B", 1, 6)], way).is_empty()
  expect layout(packer) == ["6 by 6: B at 0,0 turned; A at 0,1"]
}

test "refused items are offered again, free to turn, and get their true reasons" {
  var packer = sheets(10, 4, Options { max_bins: 1 })
  items: List<Card> = [
    turnable_card("A", 3, 8),
    card("B", 2, 4),
    turnable_card("C", 11, 1),
    turnable_card("D", 0, 5),
    turnable_card("E", 3, 7),
  ]

  unplaced = packer.add_all_by(items, Way { order: :longer_side, hold: :upright })
  expect layout(packer) == ["10 by 4: B at 0,0; A at 2,0 turned"]
  expect refusals(unplaced) == ["C too_large", "E no_room", "D no_area"]
}

test "a held item opens a new bin before it turns, but a later addition isn't held" {
  var packer = sheets(10, 10)
  way = Way { order: :area, hold: :upright }
  expect packer.add_all_by([card("A", 10, 8), turnable_card("B", 2, 9)], way).is_empty()
  _ = packer.add(turnable_card("C", 2, 9))
  expect layout(packer) == ["10 by 10: A at 0,0; C at 0,8 turned", "10 by 10: B at 0,0"]
}

fn exact_bins(start: (Int, Int), limit: (Int, Int), options: Options = Options {}) -> Packer<Card> {
  sizing = rectpack.growing(
    Extent { width: start.0, height: start.1 },
    Extent { width: limit.0, height: limit.1 },
    :exact,
  )
  Packer<Card>.new(shape_of, sizing, options)
}

test "a held item grows its bin, though it would fit if turned" {
  var held = exact_bins((10, 4), (10, 20)), plain = exact_bins((10, 4), (10, 20))
  way = Way { order: :longer_side, hold: :upright }
  expect held.add_all_by([turnable_card("A", 3, 8)], way).is_empty()
  expect layout(held) == ["10 by 8: A at 0,0"]
  expect plain.add_all([turnable_card("A", 3, 8)]).is_empty()
  expect layout(plain) == ["10 by 4: A at 0,0 turned"]
}

fn roll(width: Int) -> Packer<Card> { exact_bins((width, 1), (width, Int.max_value())) }

fn four_cards(width: Int, height: Int) -> List<Card> {
  ["A", "B", "C", "D"].map(name => turnable_card(name, width, height))
}

test "the best way keeps four cards upright on one sheet" {
  var plain = sheets(210, 297), packer = sheets(210, 297)
  expect plain.add_all(four_cards(105, 148)).is_empty() and plain.bins.size == 2
  best = packer.add_all_best(four_cards(105, 148))
  expect best.way == Way { order: :longer_side, hold: :upright } and best.unplaced.is_empty()
  expect layout(packer) == ["210 by 297: A at 0,0; B at 105,0; C at 0,148; D at 105,148"]
}

test "the best way turns all four cards, and naming it repeats the job" {
  var packer = sheets(210, 297), again = sheets(210, 297)
  best = packer.add_all_best(four_cards(148, 105))
  expect best.way == Way { order: :longer_side, hold: :portrait } and best.unplaced.is_empty()
  expect layout(packer)
    == ["210 by 297: A at 0,0 turned; B at 105,0 turned; C at 0,148 turned; D at 105,148 turned"]
  expect again.add_all_by(four_cards(148, 105), best.way).is_empty()
  expect layout(again) == layout(packer)
}

test "the landscape hold can win" {
  var packer = sheets(297, 210)
  best = packer.add_all_best(four_cards(105, 148))
  expect best.way == Way { order: :longer_side, hold: :landscape } and best.unplaced.is_empty()
  expect layout(packer)
    == ["297 by 210: A at 0,0 turned; B at 0,105 turned; C at 148,0 turned; D at 148,105 turned"]
}

// Names some sizes A, B, C and so on. None may turn.
fn lettered(sizes: [(Int, Int)]) -> List<Card> {
  List.filled_by(sizes.size, i => card("ABCD"[i..i + 1], sizes[i].0, sizes[i].1))
}

test "the width order can win" {
  sizes = [(3, 3), (1, 3), (3, 1), (4, 3)]
  var plain = sheets(6, 6), packer = sheets(6, 6)
  expect plain.add_all(lettered(sizes)).is_empty() and plain.bins.size == 2
  best = packer.add_all_best(lettered(sizes))
  expect best.way == Way { order: :width, hold: :free } and best.unplaced.is_empty()
  expect layout(packer) == ["6 by 6: D at 0,0; A at 0,3; C at 3,3; B at 4,0"]
}

test "fewer bins beat less area" {
  sizes = [(6, 1), (4, 3), (3, 4), (4, 3)]
  var plain = exact_bins((1, 1), (6, 6)), packer = exact_bins((1, 1), (6, 6))
  expect plain.add_all(lettered(sizes)).is_empty()
  expect plain.bins.map(bin => (bin.size.width, bin.size.height)) == [(6, 4), (3, 4), (4, 3)]

  // That's an area of 48, and this is 54.
  best = packer.add_all_best(lettered(sizes))
  expect best.way == Way { order: :area, hold: :free } and best.unplaced.is_empty()
  expect layout(packer) == ["4 by 6: B at 0,0; D at 0,3", "6 by 5: C at 0,0; A at 0,4"]
}

test "fewer left out beats less area" {
  (sizes, one_bin) = ([(4, 2), (3, 5), (4, 3)], Options { max_bins: 1 })
  var plain = exact_bins((1, 1), (6, 6), one_bin), packer = exact_bins((1, 1), (6, 6), one_bin)
  expect refusals(plain.add_all(lettered(sizes))) == ["C no_room", "A no_room"]
  expect layout(plain) == ["3 by 5: B at 0,0"]
  best = packer.add_all_best(lettered(sizes))
  expect best.way == Way { order: :width, hold: :free }
  expect refusals(best.unplaced) == ["B no_room"]
  expect layout(packer) == ["4 by 5: C at 0,0; A at 0,3"]
}

test "going by height can shorten a roll" {
  var plain = roll(10), packer = roll(10)
  _ = plain.add_all([card("A", 4, 3), card("B", 5, 2), card("C", 2, 4)])
  expect plain.bins[0].size == Extent { width: 10, height: 6 }
  best = packer.add_all_best([card("A", 4, 3), card("B", 5, 2), card("C", 2, 4)])
  expect best.way == Way { order: :height, hold: :free }
  expect layout(packer) == ["10 by 5: C at 0,0; A at 2,0; B at 2,3"]
}

fn three_signs(unit: Int) -> List<Card> {
  [card("A", 5 * unit, unit), card("B", 2 * unit, 3 * unit), card("C", 5 * unit, 2 * unit)]
}

test "going by area can shorten a roll, at any scale" {
  unit = each(1, 100_000_000_000_000_000)
  var plain = roll(10 * unit), packer = roll(10 * unit)
  _ = plain.add_all(three_signs(unit))
  expect plain.bins[0].size == Extent { width: 10 * unit, height: 4 * unit }
  expect packer.add_all_best(three_signs(unit)).way == Way { order: :area, hold: :free }
  expect layout(packer)
    == ["{10 * unit} by {3 * unit}: C at 0,0; B at {5 * unit},0; A at 0,{2 * unit}"]
}

fn sheet_in_use() -> Packer<Card> {
  var packer = sheets(10, 10, Options { padding: 1, max_bins: 1 })
  _ = packer.add(card("old", 4, 4))
  packer
}

test "the best way works around what's already placed" {
  var plain = sheet_in_use(), packer = sheet_in_use()
  expect refusals(plain.add_all([turnable_card("A", 7, 2), turnable_card("B", 6, 5)]))
    == ["B no_room"]
  best = packer.add_all_best([turnable_card("A", 7, 2), turnable_card("B", 6, 5)])
  expect best.way == Way { order: :area, hold: :free } and best.unplaced.is_empty()
  expect layout(packer) == ["10 by 10: old at 0,0; B at 0,5; A at 7,0 turned"]
}

test "a plain batch wins if no way beats it, or if there's nothing to add" {
  var packer = atlas()
  best = packer.add_all_best([
    card("A", 40, 60),
    turnable_card("B", 50, 12),
    turnable_card("C", 800, 600),
  ])
  expect best.way == Way { order: :longer_side, hold: :free }
  expect refusals(best.unplaced) == ["C too_large"]
  expect layout(packer) == ["64 by 64: A at 0,0; B at 42,0 turned"]

  empty = packer.add_all_best([])
  expect empty.way == best.way and empty.unplaced.is_empty()
  expect layout(packer) == ["64 by 64: A at 0,0; B at 42,0 turned"]
}

// Three of the largest bins have more area than an i128 holds, and five more than 128 bits do.
test "a small saving of area counts, however large the other bins are" {
  (most, count) = (Int.max_value(), each(0..=9))
  var packer = exact_bins((1, 1), (most, most))
  for _ in 0..count { _ = packer.add(card("full", most, most)) }

  // A plain batch leaves its bin 4 by 4, which is larger by just 1.
  best = packer.add_all_best([card("A", 1, 3), card("B", 4, 1), card("C", 3, 2)])
  expect best.way == Way { order: :area, hold: :free }
  expect layout(packer)[count] == "5 by 3: C at 0,0; B at 0,2; A at 4,0"
}

test "when the bins run out, adding small items first can leave out fewer than the best way" {
  var searched = sheets(10, 10, Options { max_bins: 1 })
  var batch = List.filled_by(100, _ => card("small", 1, 1))
  batch.push(card("large", 10, 10))
  expect refusals(searched.add_all_best(batch).unplaced) == List.filled(100, "small no_room")

  var by_hand = sheets(10, 10, Options { max_bins: 1 })
  expect by_hand.add_all(List.filled_by(100, _ => card("small", 1, 1))).is_empty()
  expect refusals(by_hand.add_all([card("large", 10, 10)])) == ["large no_room"]
}
