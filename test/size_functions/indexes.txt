// The items are indexes, and some are out of range.

type Item = Int

fn shape_of(index: Int, sides: [Int]) -> Shape {
  require 0 <= index < sides.size

  Shape { width: sides[index], height: sides[index] }
}

fn new_packer() -> Packer<Item> { Packer<Item>.new(shape_of(_, [4, 8, 12, 16]), page()) }
fn square(side: Int) -> Item { side / 4 - 1 }
