// Exact, straight-line distance, for claims. None of this is built into the program.
import ./geometry { Point }

// Whether a move of this much across and down is no longer than `reach`.
pub spec fn is_short(across: Int, down: Int, reach: Int) -> Bool {
  opaque
  0 <= reach and across * across + down * down <= reach * reach
}

pub spec fn are_within(a: Point, b: Point, reach: Int) -> Bool {
  is_short(a.x - b.x, a.y - b.y, reach)
}

// The exact coordinate that's `part / whole` of the way from one to another, times `whole`.
pub spec fn along(from: Int, to: Int, part: Int, whole: Int) -> Int {
  from * whole + (to - from) * part
}

// Whether the exact point that's `part / whole` of the way along a segment is within reach of a
// point.
pub spec fn is_at(from: Point, to: Point, part: Int, whole: Int, point: Point, reach: Int) -> Bool {
  is_short(
    along(from.x, to.x, part, whole) - point.x * whole,
    along(from.y, to.y, part, whole) - point.y * whole,
    reach * whole,
  )
}

pub proof fn stays_between(from: Int, to: Int, part: Int, whole: Int, limit: Int) {
  require 0 <= from <= limit, 0 <= to <= limit, 0 <= part <= whole
  claim 0 <= along(from, to, part, whole) <= limit * whole

  mul_monotonic(from, limit, whole - part)
  mul_monotonic(to, limit, part)
  mul_nonnegative(from, whole - part)
}

pub proof fn widen(across: Int, down: Int, reach: Int, more: Int) {
  require is_short(across, down, reach), reach <= more
  claim is_short(across, down, more), is_short(-across, -down, more)
}

// The triangle inequality.
pub proof fn add(x1: Int, y1: Int, first: Int, x2: Int, y2: Int, second: Int) {
  require is_short(x1, y1, first), is_short(x2, y2, second)
  claim is_short(x1 + x2, y1 + y2, first + second)

  spec dot = x1 * x2 + y1 * y2
  spec cross = x1 * y2 - x2 * y1
  spec a = x1 * x1 + y1 * y1
  spec b = x2 * x2 + y2 * y2
  prove dot * dot + cross * cross == a * b
  prove 0 <= cross * cross
  mul_monotonic(a, first * first, b)
  mul_monotonic(b, second * second, first * first)
  roots_keep_order(dot, first * second)
}

pub proof fn roots_keep_order(a: Int, b: Int) {
  require 0 <= b, a * a <= b * b
  claim -b <= a <= b
}

pub proof fn each_way(across: Int, down: Int, reach: Int) {
  require is_short(across, down, reach)
  claim across.abs() <= reach, down.abs() <= reach

  roots_keep_order(across, reach)
  roots_keep_order(down, reach)
}

pub proof fn magnify(across: Int, down: Int, reach: Int, times: Int) {
  require times > 0
  claim is_short(across * times, down * times, reach * times) == is_short(across, down, reach)
}

// A move is no longer than another that goes at least as far each way.
pub proof fn shrink(x: Int, y: Int, across: Int, down: Int, reach: Int) {
  require is_short(across, down, reach), x.abs() <= across.abs(), y.abs() <= down.abs()
  claim is_short(x, y, reach)

  prove x * x <= across * across
  prove y * y <= down * down
}

pub proof fn chain(a: Point, b: Point, c: Point, first: Int, second: Int) {
  require are_within(a, b, first), are_within(b, c, second)
  claim are_within(a, c, first + second)

  add(a.x - b.x, a.y - b.y, first, b.x - c.x, b.y - c.y, second)
}

pub proof fn further(a: Point, b: Point, reach: Int, more: Int) {
  require are_within(a, b, reach), reach <= more
  claim are_within(a, b, more), are_within(b, a, more)

  widen(a.x - b.x, a.y - b.y, reach, more)
}
