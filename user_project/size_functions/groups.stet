// It finds a group's size by packing its members, so it and the packer call each other.

import local/rectpack { Extent, Packer, Shape, Sizing }

pub data Item { side: Int, members: List<Item> = [] }

fn shape_of(item: Item, block: Int) -> Shape {
  require block > 0

  if item.members.is_empty() {
    return Shape { width: item.side.round_up(block), height: item.side.round_up(block) }
  }

  (dot, limit) = (Extent { width: 1, height: 1 }, Extent { width: 40, height: 16 })
  var group = Packer<Item>.new(shape_of(_, block), rectpack.growing(dot, limit, :exact))
  _ = group.add_all_best(item.members)
  Shape { width: group.bins[0].size.width, height: group.bins[0].size.height }
}

pub fn new_packer(page: Sizing) -> Packer<Item> { Packer<Item>.new(shape_of(_, 4), page) }
pub fn square(side: Int) -> Item { Item { side: 0, members: [Item { side }] } }
