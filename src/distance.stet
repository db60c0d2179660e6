// Exact, straight-line distance, for claims. None of this is built into the program.
import ./geometry { Point }

// Whether a move of this much across and down is no longer than `reach`.
pub spec fn is_short(across: Int, down: Int, reach: Int) -> Bool {
  opaque
  0 <= reach and across * across + down * down <= reach * reach
}

pub spec fn are_within(a: Point, b: Point, reach: Int) -> Bool {
  is_short(a.x - b.x, a.y - b.y, reach)
}

// The exact coordinate that's `part / whole` of the way from one to another, times `whole`.
pub spec fn along(from: Int, to: Int, part: Int, whole: Int) -> Int {
  from * whole + (to - from) * part
}

// Whether the exact point that's `part / whole` of the way along a segment is within reach of a
// point.
pub spec fn is_at(from: Point, to: Point, part: Int, whole: Int, point: Point, reach: Int) -> Bool {
  is_short(
    along(from.x, to.x, part, whole) - point.x * whole,
    along(from.y, to.y, part, whole) - point.y * whole,
    reach * whole,
  )
}

// Whether every point of the segment from p to q is more than `reach` from every point of the one
// from r to s.
pub spec fn stay_apart(p: Point, q: Point, r: Point, s: Point, reach: Int) -> Bool {
  opaque
  every whole: Int {
    every first in 0..=whole {
      every second in 0..=whole {
        if whole > 0 { not meet(p, q, first, r, s, second, whole, reach) }
      }
    }
  }
}

// Whether `first / whole` of the way from p to q is within reach of `second / whole` from r to s.
pub spec fn meet(
  p: Point,
  q: Point,
  first: Int,
  r: Point,
  s: Point,
  second: Int,
  whole: Int,
  reach: Int,
) -> Bool {
  is_short(
    along(p.x, q.x, first, whole) - along(r.x, s.x, second, whole),
    along(p.y, q.y, first, whole) - along(r.y, s.y, second, whole),
    reach * whole,
  )
}

// Exact points of two segments are apart if the whole points a and b, which are next to them, are.
pub proof fn far_by_proxy(
  p: Point,
  q: Point,
  first: Int,
  a: Point,
  r: Point,
  s: Point,
  second: Int,
  b: Point,
  whole: Int,
  reach: Int,
) {
  require whole > 0, is_at(p, q, first, whole, a, 3), is_at(r, s, second, whole, b, 3)
  require not are_within(a, b, reach + 6)
  claim not meet(p, q, first, r, s, second, whole, reach)

  spec x1 = along(p.x, q.x, first, whole)
  spec y1 = along(p.y, q.y, first, whole)
  spec x2 = along(r.x, s.x, second, whole)
  spec y2 = along(r.y, s.y, second, whole)
  if meet(p, q, first, r, s, second, whole, reach) {
    add(a.x * whole - x1, a.y * whole - y1, 3 * whole, x1 - x2, y1 - y2, reach * whole)
    add(
      a.x * whole - x2,
      a.y * whole - y2,
      (reach + 3) * whole,
      x2 - b.x * whole,
      y2 - b.y * whole,
      3 * whole,
    )
  }
}

pub proof fn stays_between(from: Int, to: Int, part: Int, whole: Int, limit: Int) {
  require 0 <= from <= limit, 0 <= to <= limit, 0 <= part <= whole
  claim 0 <= along(from, to, part, whole) <= limit * whole
}

// The triangle inequality.
pub proof fn add(x1: Int, y1: Int, first: Int, x2: Int, y2: Int, second: Int) {
  require is_short(x1, y1, first), is_short(x2, y2, second)
  claim is_short(x1 + x2, y1 + y2, first + second)

  spec dot = x1 * x2 + y1 * y2
  spec cross = x1 * y2 - x2 * y1
  spec a = x1 * x1 + y1 * y1
  spec b = x2 * x2 + y2 * y2

  // This is Lagrange's identity, which bounds the dot product.
  prove dot * dot + cross * cross == a * b
  prove 0 <= cross * cross
  mul_monotonic(a, first * first, b)
  roots_keep_order(dot, first * second)
}

proof fn roots_keep_order(a: Int, b: Int) {
  require 0 <= b, a * a <= b * b
  claim -b <= a <= b
}

// A move is no longer than another that goes at least as far each way.
pub proof fn shrink(x: Int, y: Int, across: Int, down: Int, reach: Int) {
  require is_short(across, down, reach), x.abs() <= across.abs(), y.abs() <= down.abs()
  claim is_short(x, y, reach)
}

pub proof fn chain(a: Point, b: Point, c: Point, first: Int, second: Int) {
  require are_within(a, b, first), are_within(b, c, second)
  claim are_within(a, c, first + second)

  add(a.x - b.x, a.y - b.y, first, b.x - c.x, b.y - c.y, second)
}

pub proof fn further(a: Point, b: Point, reach: Int, more: Int) {
  require are_within(a, b, reach), reach <= more
  claim are_within(a, b, more), are_within(b, a, more)
}
