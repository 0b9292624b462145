// Worked examples of a batch in a named way.

import rectpack { Hold, Options, Packer, Shape, Unplaced, Way }

// These can't be copied, so each test also shows that a batch doesn't need to copy its items.
unique type Card { name: Text, shape: Shape }

fn shape_of(item: Card) -> Shape { item.shape }

fn card(name: Str, width: Int, height: Int) -> Card {
  Card { name, shape: Shape { width, height } }
}

fn turnable(name: Str, width: Int, height: Int) -> Card {
  Card { name, shape: Shape { width, height, may_turn: true } }
}

fn sheets(width: Int, height: Int, options: Options = Options {}) -> Packer<Card> {
  Packer<Card>.new(shape_of, rectpack.fixed(width, height), options)
}

// Describes each bin in a line.
fn layout(packer: Packer<Card>) -> List<Text> {
  packer.bins.map(bin => {
    spots = bin.placements.map(placed => {
      turn = if placed.is_turned { " turned" } else { "" }
      "{placed.item.name} at {placed.rect.left},{placed.rect.top}{turn}"
    })

    "{bin.size.width} by {bin.size.height}: {spots.join("; ")}"
  })
}

fn refusals(unplaced: [Unplaced<Card>]) -> List<Text> {
  unplaced.map(left => "{left.item.name} {left.reason.name}")
}

test "a hold turns just the items that may turn and lie the other way" {
  (hold, expected) = each((Hold.upright, ""), (Hold.landscape, "A"), (Hold.portrait, "B"))
  var packer = sheets(20, 20)
  items: List<Card> = [
    turnable("A", 2, 5),
    turnable("B", 5, 2),
    turnable("C", 3, 3),
    card("D", 2, 5),
    card("E", 5, 2),
  ]
  expect packer.add_all_by(items, Way { order: :longer_side, hold }).is_empty()
  names =
    packer.bins[0].placements.map(placed => if placed.is_turned { placed.item.name } else { "" })
  expect names.join("") == expected
}

test "the order goes by an item's own sides, and not by how it's held" {
  var packer = sheets(6, 6)
  way = Way { order: :height, hold: :landscape }
  expect packer.add_all_by([turnable("A", 6, 3), turnable("B", 1, 6)], way).is_empty()
  expect layout(packer) == ["6 by 6: B at 0,0 turned; A at 0,1"]
}

test "refused items are offered again, free to turn, and get their true reasons" {
  var packer = sheets(10, 4, Options { max_bins: 1 })
  items: List<Card> = [
    turnable("A", 3, 8),
    card("B", 2, 4),
    turnable("C", 11, 1),
    turnable("D", 0, 5),
    turnable("E", 3, 7),
  ]

  unplaced = packer.add_all_by(items, Way { order: :longer_side, hold: :upright })
  expect layout(packer) == ["10 by 4: B at 0,0; A at 2,0 turned"]
  expect refusals(unplaced) == ["C too_large", "E no_room", "D no_area"]
}

test "a held item opens a new bin before it turns, but a later addition isn't held" {
  var packer = sheets(10, 10)
  way = Way { order: :area, hold: :upright }
  expect packer.add_all_by([card("A", 10, 8), turnable("B", 2, 9)], way).is_empty()
  _ = packer.add(turnable("C", 2, 9))
  expect layout(packer) == ["10 by 10: A at 0,0; C at 0,8 turned", "10 by 10: B at 0,0"]
}
