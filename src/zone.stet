// The part of the plot that's too near a curve for another line, kept as a bitmap. Asking about a
// point then takes the same time however many samples the curve has.
import bitset { BitSet }
import ./geometry { Point, Rect }
import ./stroke { Stretch, Stroke }

// The side of a pixel, and the step by which strokes are followed.
const pixel = 100

// Covers a pixel's diagonal and half a step on each of two strokes, so that rounding can only make
// a gap wider.
const allowance = 250

pub type Zone {
  plot: Rect,
  // The half width of a disk at each number of rows from its middle, in pixels.
  disk: List<Int>,
  centers: BitSet = BitSet(),
  covered: BitSet = BitSet(),
}

// Has every point of the plot that's less than `reach` from the strokes.
pub fn Zone.around(strokes: [Stroke], plot: Rect, reach: Int) -> Zone {
  radius = reach + allowance
  disk = List.filled_by(
    radius / pixel + 1,
    row => (radius.pow(2) - (row * pixel).pow(2)).isqrt() / pixel,
  )
  var zone = Zone { plot, disk }
  for stroke in strokes { stroke.walk(pixel, (_, point) => zone.cover(point)) }
  zone
}

fn Zone.columns(self) -> Int { @plot.width() / pixel + 1 }
fn Zone.rows(self) -> Int { @plot.height() / pixel + 1 }

fn Zone.pixel_of(self, point: Point) -> (Int, Int) {
  require @plot.left <= point.x <= @plot.right, @plot.top <= point.y <= @plot.bottom

  ((point.x - @plot.left) / pixel, (point.y - @plot.top) / pixel)
}

fn Zone.cover(edit self, center: Point) {
  (column, middle) = @pixel_of(center)
  columns = @columns()
  if not @centers.add(middle * columns + column) { return }
  for row in max(middle - @disk.size + 1, 0)..min(middle + @disk.size, @rows()) {
    half = @disk[(row - middle).abs()]
    start = row * columns
    _ = @covered.add_range(start + max(column - half, 0), start + min(column + half + 1, columns))
  }
}

pub fn Zone.has(self, point: Point) -> Bool {
  (column, row) = @pixel_of(point)
  @covered.has(row * @columns() + column)
}

// The stretches of a stroke that are near something, in order. Each runs from the last clear step
// before it to the first one after, or further if that's less than `shortest_near`. A clear part
// that's shorter than `shortest_clear` is too small to follow, and so counts as near.
pub fn near_stretches(
  stroke: Stroke,
  shortest_near: Int,
  shortest_clear: Int,
  is_near: fn(Point) -> Bool,
) -> List<Stretch> {
  var stretches = List<Stretch>()
  stroke.walk(pixel, (distance, point) => {
    if is_near(point) {
      add_step(edit stretches, distance, stroke.length(), shortest_near, shortest_clear)
    }
  })

  stretches
}

// Adds the steps on both sides of a distance, to the last stretch or else as a new one.
fn add_step(
  edit stretches: List<Stretch>,
  distance: Int,
  length: Int,
  shortest_near: Int,
  shortest_clear: Int,
) {
  var from = distance - pixel, to = distance + pixel
  if stretches.last() is some(previous) and from - previous.to < shortest_clear {
    (from, to) = (previous.from, max(to, previous.to))
    _ = stretches.pop()
  } else if from < shortest_clear {
    from = 0
  } else {
    to = max(to, from + shortest_near)
  }

  stretches.push(Stretch { from, to: if length - to < shortest_clear { length } else { to } })
}

// The stretches of each stroke that are within `reach` of an earlier part of the same curve, as
// those of a fast oscillation are.
pub fn doubled_stretches(strokes: [Stroke], plot: Rect, reach: Int) -> List<List<Stretch>> {
  // The last few millimeters are always within reach, so they wait here before they count.
  lag = 2 * (reach + allowance) / pixel
  var behind = Zone.around([], plot, reach), recent = Deque<Point>()
  strokes.map(stroke => near_stretches(stroke, 0, reach, point => {
    recent.push_back(point)
    if recent.size > lag and recent.pop_front() is some(oldest) { behind.cover(oldest) }
    behind.has(point)
  }))
}
