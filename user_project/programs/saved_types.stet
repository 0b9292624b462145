// It saves the package's types. ../saved has the record that `stet accept` made of them, so its
// release is refused if one of them moves to another module, or changes its fields.

import bytes { Bytes }
import local/rectpack { Options, Placement, Shape, Sizing, Spot, Way }

data Saved {
  shapes: List<Shape> = [],
  sizing: Sizing? = none,
  options: Options? = none,
  way: Way? = none,
  spots: List<Spot> = [],
  placements: List<Placement<Int>> = [],
}

Saved is Bytes { is_saved = true }

fn main() {
  saved = Saved { shapes: [Shape { width: 3, height: 4 }] }
  if bytes.try_decode<Saved>(bytes.encode(saved)) == saved { Console.print("read back") }
}
