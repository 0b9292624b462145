// Sizes and rectangles.

pub type Length = Int where it >= 1
pub type Distance = Int where it >= 0

pub data Extent { width: Length, height: Length }

pub fn Extent.fits_in(self, other: Extent) -> Bool {
  @width <= other.width and @height <= other.height
}

pub fn Extent.shorter_side(self) -> Length { min(@width, @height) }
pub fn Extent.longer_side(self) -> Length { max(@width, @height) }
pub fn Extent.turned(self) -> Extent { Extent { width: @height, height: @width } }

// Covers left..right and top..bottom, measured from the top left corner of a bin. The right and
// bottom edges are just outside it.
pub data Rect { left: Distance, top: Distance, right: Length, bottom: Length }
  where left < right and top < bottom

pub fn Rect.at(left: Distance, top: Distance, size: Extent) -> Rect {
  require left <= Int.max_value() - size.width, top <= Int.max_value() - size.height

  Rect { left, top, right: left + size.width, bottom: top + size.height }
}

pub fn Rect.width(self) -> Length { @right - @left }
pub fn Rect.height(self) -> Length { @bottom - @top }
pub fn Rect.extent(self) -> Extent { Extent { width: @width(), height: @height() } }

pub fn Rect.contains(self, inner: Rect) -> Bool {
  @left <= inner.left and inner.right <= @right and @top <= inner.top and inner.bottom <= @bottom
}

// Returns the wider of the horizontal and vertical gaps, which is negative if the two overlap.
pub fn Rect.gap_to(self, other: Rect) -> Int {
  across = max(other.left - @right, @left - other.right)
  down = max(other.top - @bottom, @top - other.bottom)
  max(across, down)
}

// The claims use these terms, which share no code with the functions above.

// One rectangle ends at least `padding` before the other begins, across or down.
pub spec fn are_apart(a: Rect, b: Rect, padding: Int) -> Bool {
  a.right + padding <= b.left
    or b.right + padding <= a.left
    or a.bottom + padding <= b.top
    or b.bottom + padding <= a.top
}

pub spec fn is_within(rect: Rect, size: Extent) -> Bool {
  0 <= rect.left and rect.right <= size.width and 0 <= rect.top and rect.bottom <= size.height
}

pub spec fn is_inside(inner: Rect, outer: Rect) -> Bool {
  outer.left <= inner.left
    and inner.right <= outer.right
    and outer.top <= inner.top
    and inner.bottom <= outer.bottom
}

pub spec fn has_size(rect: Rect, is_turned: Bool, width: Int, height: Int) -> Bool {
  if is_turned {
    rect.right == rect.left + height and rect.bottom == rect.top + width
  } else {
    rect.right == rect.left + width and rect.bottom == rect.top + height
  }
}

pub spec fn has_corner(rect: Rect, left: Int, top: Int) -> Bool {
  rect.left == left and rect.top == top
}
