// It finds a group's size by packing its members, so it and the packer call each other.

data Item { side: Int, members: List<Item> = [] }

fn shape_of(item: Item, block: Int) -> Shape {
  require block > 0

  if item.members.is_empty() {
    return Shape { width: item.side.round_up(block), height: item.side.round_up(block) }
  }

  dot = rectpack.Extent { width: 1, height: 1 }
  var group = Packer<Item>.new(shape_of(_, block), rectpack.growing(dot, page().limit, :exact))
  _ = group.add_all_best(item.members)
  Shape { width: group.bins[0].size.width, height: group.bins[0].size.height }
}

fn new_packer() -> Packer<Item> { Packer<Item>.new(shape_of(_, 4), page()) }
fn square(side: Int) -> Item { Item { side: 0, members: [Item { side }] } }
