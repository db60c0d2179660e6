// Turns a curve's samples into strokes on the paper, and cuts off what's outside the axes. It also
// finds the highest and lowest places of what's left.
import big { Integer }
import ./axes { Axes }
import ./geometry { Point }
import ./samples { Curve, Sample }
import ./scale { Range }
import ./stroke { Stroke }

// What the axes hide of a curve. `cuts` are where its line leaves or enters them, in order. There
// may be none, since a lone sample or a whole branch can be outside.
pub data Clipping { has_sample_outside: Bool = false, cuts: List<Point> = [] }

// There's a stroke for each time that a branch enters the plot.
pub fn plot(curve: Curve, axes: Axes) -> (List<Stroke>, Clipping) {
  (x_window, y_window) = (axes.x.window(), axes.y.window())
  var runs = List<List<Point>>(), clipping = Clipping {}
  for branch in curve.branches {
    samples = branch.map(sample => snapped(sample, x_window, y_window))
    if samples.any(sample => not (x_window.has(sample.x) and y_window.has(sample.y))) {
      clipping.has_sample_outside = true
    }

    var is_drawing = false, has_entered = false
    for whole in segments(samples) {
      visible = whole.within(x_window, y_window) else continue
      if not is_drawing {
        start = axes.point_of(visible.from)
        runs.push([start])
        has_entered = visible.from != whole.from
        if has_entered { clipping.cuts.push(start) }
      }

      edit run = runs[runs.size - 1]
      end = axes.point_of(visible.to)
      run.push(end)
      is_drawing = visible.to == whole.to
      if is_drawing { continue }

      // A line that only touches the edge enters and leaves at one place.
      if not (has_entered and run.all(point => point == end)) { clipping.cuts.push(end) }
    }
  }

  (runs.map(points => Stroke(points)), clipping)
}

fn snapped(sample: Sample, x_window: Range, y_window: Range) -> Sample {
  Sample { x: x_window.snapped(sample.x), y: y_window.snapped(sample.y) }
}

pub data Extremes { highest: Sample, lowest: Sample }

// Goes by the values as given, since the paper rounds small differences away. Of equal places, it
// takes the first drawn.
pub fn extremes(curve: Curve, x_window: Range, y_window: Range) -> Extremes? {
  claim every branch in curve.branches {
    every sample in branch {
      if x_window.takes_in(sample.x) and y_window.takes_in(sample.y) {
        result is some(found) and not (sample.y > found.highest.y or sample.y < found.lowest.y)
      }
    }
  }

  places = curve.branches.flat_map(branch => places_within(branch, x_window, y_window))
  Extremes {
    highest: try places.max_by(place => place.y),
    lowest: try places.min_by(place => place.y),
  }
}

spec fn has_samples(places: [Sample], samples: [Sample], x_window: Range, y_window: Range) -> Bool {
  every sample in samples {
    if x_window.takes_in(sample.x) and y_window.takes_in(sample.y) {
      any place in places { identical(place, sample) }
    }
  }
}

// The samples that are within the axes and the places where the line is cut off, in order.
fn places_within(branch: [Sample], x_window: Range, y_window: Range) -> List<Sample> {
  claim has_samples(result, branch, x_window, y_window)

  var places = List<Sample>()
  for index, sample in branch {
    if index > 0 {
      places.append(Segment { from: branch[index - 1], to: sample }.cuts(x_window, y_window))
    }

    if x_window.takes_in(sample.x) and y_window.takes_in(sample.y) { places.push(sample) }
  }

  places
}

// The y values at the corners and the ends of the part of a curve that's within a range of x.
pub fn heights_within(curve: Curve, x_range: Range) -> List<F64> {
  var heights = List<F64>()
  for branch in curve.branches {
    samples = branch.map(sample => Sample { ..sample, x: x_range.snapped(sample.x) })
    for whole in segments(samples) {
      if whole.within_x(x_range) is some(visible) { heights.extend([visible.from.y, visible.to.y]) }
    }
  }

  heights
}

// The y value at an x that's between those of two joined samples.
pub fn height_at(x: F64, from: Sample, to: Sample) -> F64 {
  slide_into(Range { low: x, high: x }, from, to).y
}

data Segment { from: Sample, to: Sample }

// The first segment has no length, so that a lone sample is drawn too.
fn segments(branch: [Sample]) -> List<Segment> {
  List.filled_by(branch.size, index => Segment {
    from: branch[max(index - 1, 0)],
    to: branch[index],
  })
}

fn Segment.within(self, x_window: Range, y_window: Range) -> Segment? {
  narrowed = try @within_x(x_window)
  narrowed.transposed().within_x(y_window)?.transposed()
}

fn Segment.transposed(self) -> Segment {
  Segment { from: @from.transposed(), to: @to.transposed() }
}

fn Segment.within_x(self, window: Range) -> Segment? {
  if max(@from.x, @to.x) < window.low or min(@from.x, @to.x) > window.high { return none }
  Segment { from: slide_into(window, @from, @to), to: slide_into(window, @to, @from) }
}

// Where the segment enters and leaves the axes, with the heights that its own ends give it there.
fn Segment.cuts(self, x_window: Range, y_window: Range) -> List<Sample> {
  whole = Segment { from: snapped(@from, x_window, y_window), to: snapped(@to, x_window, y_window) }
  visible = whole.within(x_window, y_window) else return []
  var cuts = List<Sample>()
  for (end, cut) in [(whole.from, visible.from), (whole.to, visible.to)] {
    if cut == end { continue }

    // Snapping an end onto an edge can leave the cut just beyond it.
    (x, y) = (between(cut.x, @from.x, @to.x), between(cut.y, @from.y, @to.y))
    is_at_side = not x_window.has(end.x) and cut.x == end.x.clamp(x_window.low, x_window.high)
    cuts.push(Sample { x, y: if is_at_side { @exact_height(x) } else { y } })
  }

  cuts
}

fn between(value: F64, one: F64, other: F64) -> F64 {
  value.clamp(min(one, other), max(one, other))
}

// Works in decimals, as she wrote them, and rounds only once, so that equal heights stay equal.
fn Segment.exact_height(self, x: F64) -> F64 {
  decimals = [x, @from.x, @to.x, @from.y, @to.y].map(
    value => value.decimal_digits() else panic("samples are finite")
  )
  var places = 0
  for (_, exponent) in decimals { places = max(places, -exponent) }

  ten = Integer.from_int(10)
  scaled = decimals.map(((digits, exponent)) => ten.pow(exponent + places).mul_int(digits))
  [at, from_x, to_x, from_y, to_y] = scaled else panic("there are five numbers")
  weighted = from_y.mul(to_x.sub(at)).add(to_y.mul(at.sub(from_x)))
  weighted.divide_to_float(to_x.sub(from_x).mul(ten.pow(places)))
    else panic("x is between two different ends")
}

// Moves one end of a segment toward the other until its x is in the window.
fn slide_into(window: Range, end: Sample, other: Sample) -> Sample {
  if window.has(end.x) { return end }
  x = if end.x < window.low { window.low } else { window.high }

  // Near a pole, a value can be so large that a difference would overflow unless it's halved, and
  // that measuring from that end would lose all precision.
  (near, far) = if end.x.abs() < other.x.abs() { (end, other) } else { (other, end) }
  share = (x / 2.0 - near.x / 2.0) / (far.x / 2.0 - near.x / 2.0)
  half_rise = (far.y / 2.0 - near.y / 2.0) * share
  Sample { x, y: near.y + half_rise + half_rise }
}
