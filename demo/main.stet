// A print shop lays out a day's stickers on two A4 sheets, in millimeters. It prints the sheets as
// SVG, and logs the stickers that were left out.

import markup
import rectpack { Bin, Options, Packer, Placement, Shape }

data Sticker { name: Text, width: Int, height: Int, color: Text, has_grain: Bool = false }

// A sticker that has to follow the paper's grain can't be turned.
fn shape_of(sticker: Sticker) -> Shape {
  Shape { width: sticker.width, height: sticker.height, may_turn: not sticker.has_grain }
}

fn morning_orders() -> List<Sticker> {
  [Sticker { name: "Banner", width: 400, height: 60, color: "#ccc" }]
    + [Sticker { name: "Bumper", width: 230, height: 52, color: "#f4a261" }].repeat(2)
    + [Sticker { name: "Wine", width: 70, height: 95, color: "#e5989b", has_grain: true }].repeat(5)
    + [Sticker { name: "Fragile", width: 82, height: 38, color: "#e9c46a" }].repeat(7)
    + [Sticker { name: "Jam", width: 44, height: 44, color: "#90be6d" }].repeat(4)
    + [Sticker { name: "Hello", width: 48, height: 20, color: "#8ecae6" }].repeat(10)
}

fn afternoon_orders() -> List<Sticker> {
  [Sticker { name: "Poster", width: 180, height: 250, color: "#ccc" }]
    + [Sticker { name: "Rush", width: 30, height: 14, color: "#cdb4db" }].repeat(8)
}

fn evening_orders() -> List<Sticker> {
  [Sticker { name: "Sale", width: 22, height: 11, color: "#ffafcc" }].repeat(4)
}

fn draw_sticker(placement: Placement<Sticker>) -> Html {
  rect = placement.rect
  middle = "{F64(rect.left + rect.right) / 2.0} {F64(rect.top + rect.bottom) / 2.0}"
  angle = if placement.is_turned { 90 } else { 0 }
  """
    <rect x="{rect.left}" y="{rect.top}" width="{rect.width()}" height="{rect.height()}" rx="3" fill="{placement.item.color}"/>
    <text transform="translate({middle}) rotate({angle})" dy="3">{placement.item.name}</text>
    """
}

fn draw(sheets: [Bin<Sticker>]) -> Html {
  var drawings = List<Html>(), left = 10
  for sheet in sheets {
    drawings.push("""
      <g transform="translate({left} 10)">
      <rect width="{sheet.size.width}" height="{sheet.size.height}" fill="white" stroke="gray"/>
      {sheet.placements.map(draw_sticker)}
      </g>
      """)
    left += sheet.size.width + 10
  }

  """
    <svg xmlns="http://www.w3.org/2000/svg" viewBox="0 0 {left} 317" font-family="sans-serif" font-size="9" text-anchor="middle">
    {drawings}
    </svg>
    """
}

fn main() {
  options = Options { padding: 3, max_bins: 2 }
  var packer = Packer<Sticker>.new(shape_of, rectpack.fixed(210, 297), options)
  for unplaced in packer.add_all(morning_orders()) {
    Log.line("left out {unplaced.item.name}: {unplaced.reason}")
  }

  // Later orders fill the gaps, and move nothing.
  for sticker in afternoon_orders() {
    if packer.add(sticker) is :unplaced(unplaced) {
      Log.line("left out {unplaced.item.name}: {unplaced.reason}")
    }
  }

  // The sheets are nearly full by now, so it's worth trying every way.
  for unplaced in packer.add_all_best(evening_orders()).unplaced {
    Log.line("left out {unplaced.item.name}: {unplaced.reason}")
  }

  // A customer cancels a bumper sticker, and another order of that size takes its spot.
  parade = Sticker { name: "Parade", width: 230, height: 52, color: "#2a9d8f" }
  match packer.swap(bin: 0, left: 0, top: 0, item: parade) {
    :swapped(canceled) => Log.line("swapped out {canceled.name}")
    :refused(refused) => Log.line("left out {refused.item.name}: {refused.reason}")
  }

  Console.print(draw(packer.bins).text())
}
