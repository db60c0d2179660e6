// Why a disk of pixels around each step takes in every point that's near a stroke.
part of zone

spec fn columns_of(plot: Rect) -> Int { (plot.right - plot.left) / pixel + 1 }
spec fn rows_of(plot: Rect) -> Int { (plot.bottom - plot.top) / pixel + 1 }
spec fn index_of(plot: Rect, column: Int, row: Int) -> Int { row * columns_of(plot) + column }

spec fn has_bit(bits: BitSet, index: Int) -> Bool {
  0 <= index <= Int.max_value() and bits.has(index)
}

spec fn is_in(plot: Rect, point: Point) -> Bool {
  plot.left <= point.x <= plot.right and plot.top <= point.y <= plot.bottom
}

// Whether these half widths take in every pixel within the radius.
spec fn is_disk(disk: [Int], radius: Int) -> Bool {
  disk.size * pixel > radius and every row, half in disk {
    half >= 0 and not is_short((half + 1) * pixel, row * pixel, radius)
  }
}

proof fn within_rows(disk: [Int], radius: Int, middle: Int, columns: Int, column: Int, rows: Int) {
  require is_disk(disk, radius)
  claim every r in 0..rows {
    every c in 0..columns {
      if is_short((c - column) * pixel, (r - middle) * pixel, radius) {
        (r - middle).abs() < disk.size
      }
    }
  }
}

proof fn within_half_width(disk: [Int], radius: Int, down: Int, column: Int, columns: Int) {
  require is_disk(disk, radius), down.abs() < disk.size

  spec half = disk[down.abs()]
  claim every c in 0..columns {
    if is_short((c - column) * pixel, down * pixel, radius) { (c - column).abs() <= half }
  }
}

spec fn has_disk(covered: BitSet, plot: Rect, column: Int, middle: Int, radius: Int) -> Bool {
  every r in 0..rows_of(plot) {
    every c in 0..columns_of(plot) {
      if is_short((c - column) * pixel, (r - middle) * pixel, radius) {
        has_bit(covered, index_of(plot, c, r))
      }
    }
  }
}

// Whether the disks have this radius, and the whole of each is covered.
spec fn are_covered(disks: Disks, covered: BitSet, plot: Rect, radius: Int) -> Bool {
  is_disk(disks.half_widths, radius) and every column in 0..columns_of(plot) {
    every row in 0..rows_of(plot) {
      if has_bit(disks.centers, index_of(plot, column, row)) {
        has_disk(covered, plot, column, row, radius)
      }
    }
  }
}

spec fn Zone.has_center(self, point: Point, kind: Kind) -> Bool {
  is_in(@plot, point)
    and has_bit(
      if kind is :dot { @around_dots.centers } else { @around_lines.centers },
      index_of(@plot, (point.x - @plot.left) / pixel, (point.y - @plot.top) / pixel),
    )
}

spec fn Zone.keeps(self, earlier: Zone) -> Bool {
  @plot == earlier.plot and @reach == earlier.reach and every point: Point, kind: Kind {
    if earlier.has_center(point, kind) { @has_center(point, kind) }
  }
}

spec fn is_step(stroke: Stroke, at: Int) -> Bool { at % pixel == 0 or at == stroke.length() }

// Whether each step that's before `end` is the center of a disk.
spec fn Zone.has_steps(self, stroke: Stroke, end: Int) -> Bool {
  every at in 0..min(end, stroke.length() + 1) {
    if is_step(stroke, at) { @has_center(stroke.place(at), stroke.kind()) }
  }
}

proof fn is_near_a_step(stroke: Stroke, at: Int) {
  require 0 <= at <= stroke.length()
  claim are_within(stroke.place(at), stroke.place(nearest_step(stroke, at)), step_error - 3)

  spec step = nearest_step(stroke, at)
  stroke.nearby_places(min(at, step), max(at, step))
  distance.further(
    stroke.place(max(at, step)),
    stroke.place(min(at, step)),
    (at - step).abs() + 4,
    step_error - 3,
  )
}

proof fn steps_surround(zone: Zone, stroke: Stroke) {
  require zone.has_steps(stroke, stroke.length() + 1)
  claim zone.surrounds(stroke)

  spec reach = zone.reach_from(stroke)
  prove every at in 0..=stroke.length() {
    every point: Point {
      if are_within(point, stroke.place(at), reach + step_error + 3) { zone.holds(point) }
    }
  } by {
    spec center = stroke.place(nearest_step(stroke, at))
    is_near_a_step(stroke, at)
    distance.chain(point, stroke.place(at), center, reach + step_error + 3, step_error - 3)
    disk_holds(zone, center, stroke.kind(), point)
  }
}

// If two strokes come within reach of each other, the step that stands for that place is in the
// zone. The 6 is for ink, which is up to 3 from a place on each of them.
pub proof fn Zone.catches(self, own: Stroke, own_at: Int, other: Stroke, at: Int, reach: Int) {
  require @surrounds(own), 0 <= own_at <= own.length(), 0 <= at <= other.length()
  require are_within(other.place(at), own.place(own_at), reach), reach <= @reach_from(own) + 6
  claim @holds(other.place(nearest_step(other, at)))

  spec step = other.place(nearest_step(other, at))
  is_near_a_step(other, at)
  distance.chain(step, other.place(at), own.place(own_at), step_error - 3, @reach_from(own) + 6)
}

proof fn disk_holds(zone: Zone, center: Point, kind: Kind, point: Point) {
  spec reach = zone.reach.of(kind)

  require zone.has_center(center, kind), are_within(point, center, reach + 2 * step_error)

  claim zone.holds(point)

  if is_in(zone.plot, point) {
    spec column = (center.x - zone.plot.left) / pixel
    spec middle = (center.y - zone.plot.top) / pixel
    spec c = (point.x - zone.plot.left) / pixel
    spec r = (point.y - zone.plot.top) / pixel
    spec x_error = (c - column) * pixel - (point.x - center.x)
    spec y_error = (r - middle) * pixel - (point.y - center.y)

    // Rounding both points down to pixels moves them by less than a pixel's diagonal.
    prove is_short(pixel - 1, pixel - 1, 141)
    distance.shrink(x_error, y_error, pixel - 1, pixel - 1, 141)
    distance.add(
      point.x - center.x,
      point.y - center.y,
      reach + 2 * step_error,
      x_error,
      y_error,
      141,
    )
  }
}
