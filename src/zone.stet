// The part of the plot that's too near a curve for another line, kept as a bitmap. Asking about a
// point then takes the same time however many samples the curve has.
part proofs/zone

import bitset { BitSet }
import ./distance { are_within, is_short }
import ./geometry { Point, Rect }
import ./stroke { Kind, Stretch, Stroke }

// The side of a pixel, and the step by which strokes are followed.
pub const pixel = 100

// Each point of a line, with its rounding, is within this of one of the steps along its stroke. Ink
// is up to 3 from a place on the stroke, and rounding adds up to 4 to the half step from there.
const step_error = pixel / 2 + 7

// Covers a pixel's diagonal and the error on each of two strokes, so that rounding can only make a
// gap wider.
pub const allowance = 141 + 2 * step_error

// How far a zone goes from the strokes that it surrounds. A lone dot may be wider than a line.
pub data Reach { from_line: Size, from_dot: Size }

// The disks that are put around one kind of stroke. `half_widths` gives their shape in pixels, at
// each number of rows from the middle, and `centers` has the pixels that already have one.
data Disks { half_widths: List<Int>, centers: BitSet = BitSet() }

pub type Zone {
  plot: Rect,
  pub readonly reach: Reach,
  around_lines: Disks,
  around_dots: Disks,
  covered: BitSet = BitSet(),
}
  claim are_covered(@around_lines, @covered, @plot, @reach.from_line + allowance)
  claim are_covered(@around_dots, @covered, @plot, @reach.from_dot + allowance)

pub spec fn Reach.of(self, kind: Kind) -> Int {
  if kind is :dot { @from_dot } else { @from_line }
}

pub spec fn Zone.reach_from(self, stroke: Stroke) -> Int { @reach.of(stroke.kind()) }

// What `has` answers. It refuses a point outside the plot, so such a point is never found clear.
pub spec fn Zone.holds(self, point: Point) -> Bool {
  opaque
  not is_in(@plot, point)
    or has_bit(
      @covered,
      index_of(@plot, (point.x - @plot.left) / pixel, (point.y - @plot.top) / pixel),
    )
}

// Whether the zone has every point that's within its reach of the stroke. It goes a little further,
// so that a step can stand for the line around it.
pub spec fn Zone.surrounds(self, stroke: Stroke) -> Bool {
  every at in 0..=stroke.length() {
    every point: Point {
      if are_within(point, stroke.place(at), @reach_from(stroke) + step_error + 3) { @holds(point) }
    }
  }
}

// Has every point of the plot that's within reach of the strokes.
pub fn Zone.around(strokes: [Stroke], plot: Rect, reach: Reach) -> Zone {
  claim result.reach == reach
  claim every stroke in strokes { result.surrounds(stroke) }

  var zone = Zone {
    plot,
    reach,
    around_lines: Disks { half_widths: disk_of(reach.from_line + allowance) },
    around_dots: Disks { half_widths: disk_of(reach.from_dot + allowance) },
  }

  for done, stroke in strokes {
    // Covering one stroke takes nothing away from those before it.
    invariant every earlier in strokes[..done] { zone.has_steps(earlier, earlier.length() + 1) }

    zone.cover_steps(stroke)
  }

  prove every stroke in strokes { zone.surrounds(stroke) } by { steps_surround(zone, stroke) }
  zone
}

fn disk_of(radius: Int) -> List<Int> {
  require radius >= 0
  claim is_disk(result, radius)

  List.filled_by(radius / pixel + 1, row => half_width(radius, row))
}

fn half_width(radius: Int, row: Int) -> Int {
  claim result >= 0, not is_short((result + 1) * pixel, row * pixel, radius)

  (radius * radius - (row * pixel) * (row * pixel)).isqrt() / pixel
}

// Adds the whole of a stroke to what the zone surrounds.
pub fn Zone.cover_steps(edit self, stroke: Stroke) {
  claim @keeps(old self), @has_steps(stroke, stroke.length() + 1)

  for (_, point) in stroke.walk(pixel) {
    invariant _rest.stroke == stroke and _rest.step == pixel and _rest.ahead % pixel == 0
    invariant @keeps(old self), @has_steps(stroke, _rest.ahead - pixel + 1)

    @cover(point, stroke.kind())
  }
}

fn Zone.columns(self) -> Int { @plot.width() / pixel + 1 }

fn Zone.pixel_of(self, point: Point) -> (Int, Int) {
  require @plot.left <= point.x <= @plot.right, @plot.top <= point.y <= @plot.bottom

  ((point.x - @plot.left) / pixel, (point.y - @plot.top) / pixel)
}

// Adds one step of a stroke of this kind.
pub fn Zone.cover(edit self, center: Point, kind: Kind) {
  claim @keeps(old self), @has_center(center, kind)

  (column, middle) = @pixel_of(center)
  index = middle * @columns() + column
  edit disks = if kind is :dot { @around_dots } else { @around_lines }
  if not disks.centers.add(index) { return }
  add_disk(
    edit @covered,
    disks.half_widths,
    @plot,
    column,
    middle,
    proof_only(@reach.of(kind) + allowance),
  )
}

fn add_disk(
  edit covered: BitSet,
  disk: [Int],
  plot: Rect,
  column: Int,
  middle: Int,
  radius: ProofOnly<Int>,
) {
  proved require is_disk(disk, radius)
  claim has_disk(covered, plot, column, middle, radius)
  claim every index: Int {
    if (old covered).has(index) { covered.has(index) }
  }

  (columns, rows) = (plot.width() / pixel + 1, plot.height() / pixel + 1)
  proof within_rows(disk, radius, middle, columns, column, rows)
  for row in max(middle - disk.size + 1, 0)..min(middle + disk.size, rows) {
    invariant every index: Int {
      if (old covered).has(index) { covered.has(index) }
    }

    invariant every r in 0..row {
      every c in 0..columns {
        if is_short((c - column) * pixel, (r - middle) * pixel, radius) {
          has_bit(covered, index_of(plot, c, r))
        }
      }
    }

    proof within_half_width(disk, radius, row - middle, column, columns)
    half = disk[(row - middle).abs()]
    start = row * columns
    _ = covered.add_range(start + max(column - half, 0), start + min(column + half + 1, columns))
  }
}

pub fn Zone.has(self, point: Point) -> Bool {
  claim result == @holds(point)

  (column, row) = @pixel_of(point)
  @covered.has(row * @columns() + column)
}

// The step that stands for a distance along a stroke.
pub spec fn nearest_step(stroke: Stroke, at: Int) -> Int {
  min((at + pixel / 2) / pixel * pixel, stroke.length())
}

pub spec fn have_step(zones: [read Zone], stroke: Stroke, at: Int) -> Bool {
  any zone in zones { zone.holds(stroke.place(nearest_step(stroke, at))) }
}

// Whether these are stretches of a stroke of this length, in order and with space between them.
pub spec fn are_in_order(stretches: [Stretch], length: Int) -> Bool {
  every j, stretch in stretches {
    0 <= stretch.from <= stretch.to <= length and every i in 0..j { stretches[i].to < stretch.from }
  }
}

// Whether one stretch has all that's within `margin` of a distance, on a stroke of this length.
pub spec fn take_in(stretches: [Stretch], at: Int, margin: Int, length: Int) -> Bool {
  any stretch in stretches {
    stretch.from <= max(at - margin, 0) and min(at + margin, length) <= stretch.to
  }
}

// The stretches of a stroke that are in any of the zones or boxes, in order. Each runs from the
// last clear step before it to the first one after, or further if that's less than `shortest_near`.
// A clear part that's shorter than `shortest_clear` is too small to follow, and so counts as near.
pub fn near_stretches(
  stroke: Stroke,
  zones: [read Zone],
  shortest_near: Int,
  shortest_clear: Int,
  boxes: [Rect] = [],
) -> List<Stretch> {
  claim are_in_order(result, stroke.length())
  claim every at in 0..=stroke.length() {
    if have_step(zones, stroke, at) { take_in(result, at, 1, stroke.length()) }
  }

  var stretches = List<Stretch>()
  for (distance, point) in stroke.walk(pixel) {
    invariant _rest.stroke == stroke and _rest.step == pixel and _rest.ahead % pixel == 0
    invariant every stretch in stretches {
      stretch.from <= max(min(_rest.ahead, stroke.length()) - pixel, 0)
    }

    invariant every at in 0..min(_rest.ahead - pixel, stroke.length()) + 1 {
      if is_step(stroke, at) and any zone in zones { zone.holds(stroke.place(at)) } {
        take_in(stretches, at, pixel, stroke.length())
      }
    }

    if zones.any(zone => zone.has(point)) or boxes.any(box => box.has(point)) {
      add_step(edit stretches, distance, stroke.length(), shortest_near, shortest_clear)
    }
  }

  stretches
}

// Adds the steps on both sides of a distance, to the last stretch or else as a new one.
pub fn add_step(
  edit stretches: List<Stretch>,
  distance: Int,
  length: Int,
  shortest_near: Int,
  shortest_clear: Int,
) {
  require shortest_clear > 0

  spec start = max(distance - pixel, 0)
  spec is_next = 0 <= distance <= length
    and are_in_order(old stretches, length)
    and every stretch in old stretches { stretch.from <= start }
  claim if is_next {
    are_in_order(stretches, length) and every stretch in stretches { stretch.from <= start }
  }

  claim if is_next { take_in(stretches, distance, pixel, length) }
  claim every at in 0..=length {
    if take_in(old stretches, at, pixel, length) and is_next {
      take_in(stretches, at, pixel, length)
    }
  }

  var from = distance - pixel, to = distance + pixel
  if stretches.last() is some(previous) and from - previous.to < shortest_clear {
    (from, to) = (previous.from, max(to, previous.to))
    _ = stretches.pop()
  } else if from < shortest_clear {
    from = 0
  } else {
    to = max(to, from + shortest_near)
  }

  stretches.push(Stretch { from, to: if length - to < shortest_clear { length } else { to } })
}
