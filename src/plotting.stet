// Turns a curve's samples into strokes on the paper, and cuts off what's outside the axes.
import ./axes { Axes }
import ./geometry { Point }
import ./samples { Curve, Sample }
import ./scale { Range }
import ./stroke { Stroke }

// What the axes hide of a curve. `cuts` are where its line leaves or enters them, in order. There
// may be none, since a lone sample or a whole branch can be outside.
pub data Clipping { has_sample_outside: Bool = false, cuts: List<Point> = [] }

// There's a stroke for each time that a branch enters the plot.
pub fn plot(curve: Curve, axes: Axes) -> (List<Stroke>, Clipping) {
  (x_window, y_window) = (axes.x.window(), axes.y.window())
  var runs = List<List<Point>>(), clipping = Clipping {}
  for branch in curve.branches {
    samples =
      branch.map(sample => Sample { x: x_window.snapped(sample.x), y: y_window.snapped(sample.y) })
    if samples.any(sample => not (x_window.has(sample.x) and y_window.has(sample.y))) {
      clipping.has_sample_outside = true
    }

    var is_drawing = false, has_entered = false
    for whole in segments(samples) {
      visible = whole.within(x_window, y_window) else continue
      if not is_drawing {
        start = axes.point_of(visible.from)
        runs.push([start])
        has_entered = visible.from != whole.from
        if has_entered { clipping.cuts.push(start) }
      }

      edit run = runs[runs.size - 1]
      end = axes.point_of(visible.to)
      run.push(end)
      is_drawing = visible.to == whole.to
      if is_drawing { continue }

      // A line that only touches the edge enters and leaves at one place.
      if not (has_entered and run.all(point => point == end)) { clipping.cuts.push(end) }
    }
  }

  (runs.map(points => Stroke(points)), clipping)
}

// The y values at the corners and the ends of the part of a curve that's within a range of x.
pub fn heights_within(curve: Curve, x_range: Range) -> List<F64> {
  var heights = List<F64>()
  for branch in curve.branches {
    samples = branch.map(sample => Sample { ..sample, x: x_range.snapped(sample.x) })
    for whole in segments(samples) {
      if whole.within_x(x_range) is some(visible) { heights.extend([visible.from.y, visible.to.y]) }
    }
  }

  heights
}

// The y value at an x that's between those of two joined samples.
pub fn height_at(x: F64, from: Sample, to: Sample) -> F64 {
  slide_into(Range { low: x, high: x }, from, to).y
}

data Segment { from: Sample, to: Sample }

// The first segment has no length, so that a lone sample is drawn too.
fn segments(branch: [Sample]) -> List<Segment> {
  List.filled_by(branch.size, index => Segment {
    from: branch[max(index - 1, 0)],
    to: branch[index],
  })
}

fn Segment.within(self, x_window: Range, y_window: Range) -> Segment? {
  narrowed = try @within_x(x_window)
  narrowed.transposed().within_x(y_window)?.transposed()
}

fn Segment.transposed(self) -> Segment {
  Segment { from: @from.transposed(), to: @to.transposed() }
}

fn Segment.within_x(self, window: Range) -> Segment? {
  if max(@from.x, @to.x) < window.low or min(@from.x, @to.x) > window.high { return none }
  Segment { from: slide_into(window, @from, @to), to: slide_into(window, @to, @from) }
}

// Moves one end of a segment toward the other until its x is in the window.
fn slide_into(window: Range, end: Sample, other: Sample) -> Sample {
  if window.has(end.x) { return end }
  x = if end.x < window.low { window.low } else { window.high }

  // Near a pole, a value can be so large that a difference would overflow unless it's halved, and
  // that measuring from that end would lose all precision.
  (near, far) = if end.x.abs() < other.x.abs() { (end, other) } else { (other, end) }
  share = (x / 2.0 - near.x / 2.0) / (far.x / 2.0 - near.x / 2.0)
  half_rise = (far.y / 2.0 - near.y / 2.0) * share
  Sample { x, y: near.y + half_rise + half_rise }
}
