// It calls itself.

type Item = picture(Int) | framed(Item)

fn shape_of(item: Item, block: Int) -> Shape {
  match item {
    :picture(side) => Shape { width: side.round_up(block), height: rectpack.Length(side) }
    :framed(inner) => {
      shape = shape_of(inner, block)
      Shape { width: shape.width + 2, height: shape.height + 2 }
    }
  }
}

fn new_packer() -> Packer<Item> { Packer<Item>.new(shape_of(_, 2), page()) }
fn square(side: Int) -> Item { :framed(:picture(side - 2)) }
