// The named items, and the packers, that the worked examples of ways and swaps share.

import rectpack { Extent, Options, Packer, Shape }

// These can't be copied, so each test also shows that its calls don't need to copy an item.
pub unique type Card { pub name: Text, shape: Shape }

pub fn shape_of(item: Card) -> Shape { item.shape }

pub fn card(name: Str, width: Int, height: Int) -> Card {
  Card { name, shape: Shape { width, height } }
}

pub fn turnable_card(name: Str, width: Int, height: Int) -> Card {
  Card { name, shape: Shape { width, height, may_turn: true } }
}

pub fn sheets(width: Int, height: Int, options: Options = Options {}) -> Packer<Card> {
  Packer<Card>.new(shape_of, rectpack.fixed(width, height), options)
}

// The empty atlas of README.md's first example.
pub fn atlas() -> Packer<Card> {
  sizing = rectpack.growing(Extent { width: 32, height: 32 }, Extent { width: 256, height: 256 })
  Packer<Card>.new(shape_of, sizing, Options { padding: 2, max_bins: 1 })
}

// Describes each bin in a line.
pub fn layout(packer: Packer<Card>) -> List<Text> {
  packer.bins.map(bin => {
    spots = bin.placements.map(placed => {
      turn = if placed.is_turned { " turned" } else { "" }
      "{placed.item.name} at {placed.rect.left},{placed.rect.top}{turn}"
    })

    "{bin.size.width} by {bin.size.height}: {spots.join("; ")}"
  })
}
