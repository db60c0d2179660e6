// Turns a curve's samples into strokes on the paper, and cuts off what's outside the axes. It also
// finds the highest and lowest places of what's left.
import ./axes { Axes }
import ./geometry { Point }
import ./samples { Curve, Sample }
import ./scale { Range }
import ./segment { Segment, Window }
import ./stroke { Stroke }

// What the axes hide of a curve. `cuts` are where its line leaves or enters them, in order. There
// may be none, since a lone sample or a whole branch can be outside.
pub data Clipping { has_sample_outside: Bool = false, cuts: List<Point> = [] }

// There's a stroke for each time that a branch enters the plot.
pub fn plot(curve: Curve, axes: Axes) -> (List<Stroke>, Clipping) {
  window = axes.window()
  var runs = List<List<Point>>(), clipping = Clipping {}
  for branch in curve.branches {
    samples = branch.map(sample => window.snapped(sample))
    if samples.any(sample => not (window.x.has(sample.x) and window.y.has(sample.y))) {
      clipping.has_sample_outside = true
    }

    var is_drawing = false, has_entered = false
    for index in 0..samples.size {
      whole = Segment.ending_at(index, samples)
      visible = whole.within(window) else continue
      if not is_drawing {
        start = axes.point_of(visible.from)
        runs.push([start])
        has_entered = visible.from != whole.from
        if has_entered { clipping.cuts.push(start) }
      }

      edit run = runs[runs.size - 1]
      end = axes.point_of(visible.to)
      run.push(end)
      is_drawing = visible.to == whole.to
      if is_drawing { continue }

      // A line that only touches the edge enters and leaves at one place.
      if not (has_entered and run.all(point => point == end)) { clipping.cuts.push(end) }
    }
  }

  (runs.map(points => Stroke(points)), clipping)
}

pub data Extremes { highest: Sample, lowest: Sample }

// Goes by the values as given, since the paper rounds small differences away. Of equal places, it
// takes the first drawn.
pub fn extremes(curve: Curve, window: Window) -> Extremes? {
  claim every branch in curve.branches {
    every sample in branch {
      if window.x.takes_in(sample.x) and window.y.takes_in(sample.y) {
        result is some(found) and not (sample.y > found.highest.y or sample.y < found.lowest.y)
      }
    }
  }

  places = curve.branches.flat_map(branch => places_within(branch, window))
  Extremes {
    highest: try places.max_by(place => place.y),
    lowest: try places.min_by(place => place.y),
  }
}

spec fn has_samples(places: [Sample], samples: [Sample], window: Window) -> Bool {
  every sample in samples {
    if window.x.takes_in(sample.x) and window.y.takes_in(sample.y) {
      any place in places { identical(place, sample) }
    }
  }
}

// The samples that are within the axes and the places where the line is cut off, in order.
fn places_within(branch: [Sample], window: Window) -> List<Sample> {
  claim has_samples(result, branch, window)

  var places = List<Sample>()
  for index, sample in branch {
    if index > 0 {
      places.append(cuts_of(Segment.ending_at(index, branch), window))
    }

    if window.takes_in(sample) { places.push(sample) }
  }

  places
}

// The y values at the corners and the ends of the part of a curve that's within a range of x.
pub fn heights_within(curve: Curve, x_range: Range) -> List<F64> {
  var heights = List<F64>()
  for branch in curve.branches {
    samples = branch.map(sample => Sample { ..sample, x: x_range.snapped(sample.x) })
    for index in 0..samples.size {
      whole = Segment.ending_at(index, samples)
      if whole.within_x(x_range) is some(visible) { heights.extend([visible.from.y, visible.to.y]) }
    }
  }

  heights
}

// Where a segment enters and leaves the axes, with the heights that its own ends give it there.
fn cuts_of(given: Segment, window: Window) -> List<Sample> {
  whole = Segment { from: window.snapped(given.from), to: window.snapped(given.to) }
  visible = whole.within(window) else return []
  var cuts = List<Sample>()
  for (end, cut) in [(whole.from, visible.from), (whole.to, visible.to)] {
    if cut == end { continue }

    // Snapping an end onto an edge can leave the cut just beyond it.
    Sample { x, y } = given.clamped(cut)
    is_at_side = not window.x.has(end.x) and cut.x == end.x.clamp(window.x.low, window.x.high)
    cuts.push(Sample { x, y: if is_at_side { given.exact_height_at(x) } else { y } })
  }

  cuts
}
