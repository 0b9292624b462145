// Packs rectangular items into bins, by the maximal-rectangles method.

pub module

import ./src/bin as bins
import ./src/geometry
import ./src/sizing as sizes

pub type Length = geometry.Length
pub type Distance = geometry.Distance
pub type Extent = geometry.Extent
pub type Rect = geometry.Rect
pub type Growth = sizes.Growth
pub type Sizing = sizes.Sizing
pub type Bin<Item: Owned> = bins.Bin<Item>
pub type Placement<Item: Owned> = bins.Placement<Item>

// What the packer needs to know about an item.
pub data Shape { width: Int, height: Int, may_turn: Bool = false }

// Bins that keep one size.
pub fn fixed(width: Length, height: Length) -> Sizing {
  size = Extent { width, height }
  Sizing { start: size, limit: size }
}

// Bins that start small, and grow rightward and downward as their items need.
pub fn growing(start: Extent, limit: Extent, growth: Growth = :doubling) -> Sizing {
  require start.fits_in(limit)

  Sizing { start, limit, growth }
}

pub data Options {
  padding: Distance = 0,   // The least gap between two items. An item may touch its bin's edge.
  max_bins: Size? = none,  // With none, there are as many as it takes.
}

// Where an item was put. `bin` is an index into the packer's bins.
pub data Spot { bin: Size, rect: Rect, is_turned: Bool }

// Why an item wasn't placed.
pub type Reason = no_area | too_large | no_room

Reason is Shown {
  fn text(self) -> LogLine {
    match self {
      :no_area => "its width or height is less than 1"
      :too_large => "it's larger than a bin can be"
      :no_room => "no bin has room for it, and no more bins are allowed"
    }
  }
}

pub data Unplaced<Item: Owned> { item: Item, reason: Reason }

pub type Outcome<Item: Owned> = placed(Spot) | unplaced(Unplaced<Item>)

pub type Packer<Item: Owned> {
  pub readonly bins: List<Bin<Item>>,  // In the order that they were opened. None is empty.
  pub readonly sizing: Sizing,
  pub readonly options: Options,
  shape_of: fn(Item) -> Shape,
}

pub fn Packer.new(
  take shape_of: fn(Item) -> Shape,
  sizing: Sizing,
  options: Options = Options {},
) -> Packer<Item> {
  Packer { bins: [], sizing, options, shape_of }
}

// Puts an item in the first bin that has room or can grow to make some, or else in a new one. If it
// can't, it hands the item back and changes nothing.
pub fn Packer.add(edit self, take item: Item) -> Outcome<Item> {
  shape = @shape_of(item)
  if shape.width < 1 or shape.height < 1 { return :unplaced(Unplaced { item, reason: :no_area }) }
  extent = Extent { width: shape.width, height: shape.height }
  for index in 0..@bins.size {
    position = bins.find_room(@bins[index], extent, shape.may_turn) else continue
    bins.place(edit @bins[index], item, position)
    return :placed(spot_at(index, position))
  }

  var bin = bins.empty<Item>(@sizing, @options.padding)
  position = bins.find_room(bin, extent, shape.may_turn)
    else return :unplaced(Unplaced { item, reason: :too_large })

  if @options.max_bins is some(most) and @bins.size >= most {
    return :unplaced(Unplaced { item, reason: :no_room })
  }

  bins.place(edit bin, item, position)
  @bins.push(bin)
  :placed(spot_at(@bins.size - 1, position))
}

// Adds a batch, and returns the items that couldn't be placed. It goes from the largest item to the
// smallest, which usually packs more tightly than adding them as they come.
pub fn Packer.add_all(edit self, take items: List<Item>) -> List<Unplaced<Item>> {
  items.sort_by(item => batch_order(@shape_of(item)))
  var left_over = List<Unplaced<Item>>()
  for item in take items {
    if take @add(item) is :unplaced(unplaced) { left_over.push(unplaced) }
  }

  left_over
}

// Sorts by the longer side and then the shorter, largest first. `~` reverses the order of Ints as
// `-` would, but can't overflow.
fn batch_order(shape: Shape) -> (Int, Int) {
  (~max(shape.width, shape.height), ~min(shape.width, shape.height))
}

fn spot_at(bin: Size, position: bins.Position) -> Spot {
  Spot { bin, rect: position.rect, is_turned: position.is_turned() }
}
