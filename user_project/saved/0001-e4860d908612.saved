// `stet accept` wrote this. Don't edit it (stet doc SCHEMAS).
stet 55
program src/main.stet

type ./src/main.Saved in bytes by std/format.Coded<std/bytes.Format<std/bytes.Anywhere>>
  sum -	1b705df85a308ffe418e93e05fd512ff read
  step 1 82b87ef4	-	215a3153482448fe	new

copy from_deps/local_rectpack/rectpack.stet	import
  import ./src/bin as bins
  import ./src/geometry
  import ./src/sizing as sizes

copy from_deps/local_rectpack/rectpack.stet	Distance
  pub type Distance = geometry.Distance

copy from_deps/local_rectpack/rectpack.stet	Rect
  pub type Rect = geometry.Rect

copy from_deps/local_rectpack/rectpack.stet	Sizing
  pub type Sizing = sizes.Sizing

copy from_deps/local_rectpack/rectpack.stet	Placement
  pub type Placement<Item: Owned> = bins.Placement<Item>

copy from_deps/local_rectpack/rectpack.stet	Shape
  pub data Shape { width: Int, height: Int, may_turn: Bool = false }

copy from_deps/local_rectpack/rectpack.stet	Options
  pub data Options { padding: Distance = 0, max_bins: Size? = none }

copy from_deps/local_rectpack/rectpack.stet	Spot
  pub data Spot { bin: Size, rect: Rect, is_turned: Bool }

copy from_deps/local_rectpack/rectpack.stet	Order
  pub type Order = longer_side | area | height | width

copy from_deps/local_rectpack/rectpack.stet	Hold
  pub type Hold = free | upright | landscape | portrait

copy from_deps/local_rectpack/rectpack.stet	Way
  pub data Way { order: Order, hold: Hold }

copy from_deps/local_rectpack/src/bin.stet	import
  import ./geometry { Rect }

copy from_deps/local_rectpack/src/bin.stet	Placement
  pub data Placement<Item: Owned> { item: Item, rect: Rect, is_turned: Bool }

copy from_deps/local_rectpack/src/geometry.stet	Length
  pub type Length = Int where it >= 1

copy from_deps/local_rectpack/src/geometry.stet	Distance
  pub type Distance = Int where it >= 0

copy from_deps/local_rectpack/src/geometry.stet	Extent
  pub data Extent { width: Length, height: Length }

copy from_deps/local_rectpack/src/geometry.stet	Extent.fits_in
  pub fn Extent.fits_in(self, other: Extent) -> Bool {
    @width <= other.width and @height <= other.height
  }

copy from_deps/local_rectpack/src/geometry.stet	Rect
  pub data Rect { left: Distance, top: Distance, right: Length, bottom: Length }
    where left < right and top < bottom

copy from_deps/local_rectpack/src/sizing.stet	import
  import ./geometry { Extent }

copy from_deps/local_rectpack/src/sizing.stet	Growth
  pub type Growth = doubling | exact

copy from_deps/local_rectpack/src/sizing.stet	Sizing
  pub data Sizing { start: Extent, limit: Extent, growth: Growth = :doubling }
    where start.fits_in(limit)

copy src/main.stet	import
  import bytes { Bytes }
  import ../from_deps/local_rectpack/rectpack { Options, Placement, Shape, Sizing, Spot, Way }

copy src/main.stet	Saved
  data Saved {
    shapes: List<Shape> = [],
    sizing: Sizing? = none,
    options: Options? = none,
    way: Way? = none,
    spots: List<Spot> = [],
    placements: List<Placement<Int>> = [],
  }

copy src/main.stet	Saved is Bytes
  Saved is Bytes { is_saved = true }
