// It panics on purpose.

type Item = Text

fn shape_of(item: Text) -> Shape {
  side = item.to_int() else panic("that's not a size")
  Shape { width: side, height: side }
}

fn new_packer() -> Packer<Item> { Packer<Item>.new(shape_of, page()) }
fn square(side: Int) -> Item { if side > 0 { "{side}" } else { "blank" } }
