// Places and lengths on the paper, in whole micrometers. As in SVG, y grows down the page.

pub const mm = 1000

pub type Millimeters = Decimal(3)

// Writes a length in millimeters, with no unit.
pub fn in_mm(length: Int) -> Text { Millimeters.units(length).text().without_trailing_zeros() }

type FineMillimeters = Decimal(4)

// The same for half of a length, with nothing lost if it's odd.
pub fn half_in_mm(length: Int) -> Text {
  FineMillimeters.units(5 * length).text().without_trailing_zeros()
}

pub data Point { x: Int, y: Int }

pub fn Point.distance_to(self, other: Point) -> Int {
  (across, down) = (other.x - @x, other.y - @y)
  (across * across + down * down).isqrt()
}

// The point that's `part / whole` of the way to `other`.
pub fn Point.toward(self, other: Point, part: Int, whole: Int) -> Point {
  require whole > 0

  Point { x: @x + (other.x - @x) * part / whole, y: @y + (other.y - @y) * part / whole }
}

pub fn Point.distance_to_segment(self, from: Point, to: Point) -> Int {
  if from == to { return @distance_to(from) }
  (across, down) = (to.x - from.x, to.y - from.y)
  whole = across * across + down * down
  part = (@x - from.x) * across + (@y - from.y) * down
  @distance_to(from.toward(to, part.clamp(0, whole), whole))
}

pub data Rect { left: Int, top: Int, right: Int, bottom: Int }

pub fn Rect.width(self) -> Int { @right - @left }
pub fn Rect.height(self) -> Int { @bottom - @top }

pub fn Rect.grown(self, margin: Int) -> Rect {
  Rect {
    left: @left - margin,
    top: @top - margin,
    right: @right + margin,
    bottom: @bottom + margin,
  }
}

pub fn Rect.has(self, point: Point) -> Bool {
  @left <= point.x <= @right and @top <= point.y <= @bottom
}

pub fn Rect.contains(self, inner: Rect) -> Bool {
  @left <= inner.left and inner.right <= @right and @top <= inner.top and inner.bottom <= @bottom
}

// Whether the exact point that's `part / whole` of the way from `from` to `to` is less than
// `margin` from the rectangle, both across and down.
pub spec fn is_near_at(
  rect: Rect,
  margin: Int,
  from: Point,
  to: Point,
  part: Int,
  whole: Int,
) -> Bool {
  x = from.x * whole + (to.x - from.x) * part
  y = from.y * whole + (to.y - from.y) * part
  whole > 0
    and 0 <= part <= whole
    and (rect.left - margin) * whole < x < (rect.right + margin) * whole
    and (rect.top - margin) * whole < y < (rect.bottom + margin) * whole
}

// Whether every point of a segment, and not just its ends, keeps `margin` away from the rectangle.
pub spec fn stays_away(rect: Rect, margin: Int, from: Point, to: Point) -> Bool {
  every part: Int, whole: Int { not is_near_at(rect, margin, from, to, part, whole) }
}

// A segment that stays away from a rectangle stays further away from what's inset in it.
pub proof fn stays_away_from_part(
  outer: Rect,
  inner: Rect,
  inset: Int,
  margin: Int,
  from: Point,
  to: Point,
) {
  require stays_away(outer, margin, from, to)
  require outer.left + inset <= inner.left, inner.right + inset <= outer.right
  require outer.top + inset <= inner.top, inner.bottom + inset <= outer.bottom
  claim stays_away(inner, inset + margin, from, to)
}

pub fn Rect.is_clear_of(self, from: Point, to: Point, margin: Int) -> Bool {
  claim if result { stays_away(self, margin, from, to) }

  Rect { left, top, right, bottom } = @grown(margin)
  if max(from.x, to.x) <= left or min(from.x, to.x) >= right { return true }
  if max(from.y, to.y) <= top or min(from.y, to.y) >= bottom { return true }

  // A slanted segment also misses if all four corners are on one side of it.
  (a, b) = (side(from, to, left, top), side(from, to, right, top))
  (c, d) = (side(from, to, left, bottom), side(from, to, right, bottom))
  (a > 0 and b > 0 and c > 0 and d > 0) or (a < 0 and b < 0 and c < 0 and d < 0)
}

// Its sign says which side of the line through `from` and `to` has the point (x, y).
fn side(from: Point, to: Point, x: Int, y: Int) -> Int {
  (to.x - from.x) * (y - from.y) - (to.y - from.y) * (x - from.x)
}

expect in_mm(2500) == "2.5" and in_mm(210 * mm) == "210"
expect Point { x: 0, y: 0 }.distance_to(Point { x: 3, y: -4 }) == 5

test "the nearest point of a segment may be an end" {
  (from, to) = (Point { x: 0, y: 0 }, Point { x: 10, y: 0 })
  expect Point { x: 6, y: 4 }.distance_to_segment(from, to) == 4
  expect Point { x: each(-3, 13), y: 4 }.distance_to_segment(from, to) == 5
}

test "a segment is clear of a rectangle only if its middle is too" {
  rect = Rect { left: 0, top: 0, right: 10, bottom: 10 }
  expect not rect.is_clear_of(Point { x: -50, y: 5 }, Point { x: 50, y: 5 }, 0)
  expect not rect.is_clear_of(Point { x: 5, y: 5 }, Point { x: 5, y: 5 }, 0)
  expect rect.is_clear_of(Point { x: -50, y: 13 }, Point { x: 50, y: 13 }, 3)
  expect rect.is_clear_of(Point { x: 0, y: 25 }, Point { x: 25, y: 0 }, 2)
  expect not rect.is_clear_of(Point { x: 0, y: 25 }, Point { x: 25, y: 0 }, 3)
}
