// Turns the parts of a curve that are within the axes into strokes on the paper, and finds where
// it's cut off, highest and lowest.
import ./axes { Axes }
import ./clipping { Part }
import ./geometry { Point }
import ./samples { Curve, Sample }
import ./stroke { Stroke }

// How much of a curve the axes show. `cuts` are where its line leaves or enters them, in order.
// There may be none, since a lone sample or a whole branch can be outside. There are no `extremes`
// if all of it is.
pub data Extent { has_sample_outside: Bool, cuts: List<Point>, extremes: Extremes? }

pub data Extremes { highest: Sample, lowest: Sample }

pub data Plotted { strokes: List<Stroke>, extent: Extent }

pub fn plot(curve: Curve, axes: Axes) -> Plotted {
  claim every branch in curve.branches {
    every sample in branch {
      if axes.x.window().takes_in(sample.x) and axes.y.window().takes_in(sample.y) {
        result.extent.extremes is some(found)
          and not (sample.y > found.highest.y or sample.y < found.lowest.y)
      }
    }
  }

  window = axes.window()
  parts = clipping.parts_within(curve, window)
  var strokes = List<Stroke>(), cuts = List<Point>()
  for part in parts {
    points = points_of(part, axes)
    strokes.push(Stroke(points))
    if part.entry is not none { cuts.push(points[0]) }

    // A line that only touches the edge enters and leaves at one place.
    only_touches = part.entry is not none and points.all(point => point == points[0])
    if part.exit is not none and not only_touches { cuts.push(points[points.size - 1]) }
  }

  has_sample_outside =
    curve.branches.any(branch => branch.any(sample => not window.takes_in(sample)))
  Plotted { strokes, extent: Extent { has_sample_outside, cuts, extremes: extremes_of(parts) } }
}

// Where a curve's lone dots would be, on axes that are still being tried.
pub fn lone_dots(curve: Curve, axes: Axes) -> List<Point> {
  clipping.parts_within(curve, axes.window()).filter_map(part => {
    stroke = Stroke(points_of(part, axes))
    if stroke.is_dot() { stroke.start() } else { none }
  })
}

fn points_of(part: Part, axes: Axes) -> List<Point> {
  var points = List<Point>()
  if part.entry is some(cut) { points.push(axes.point_of(cut.at)) }
  for sample in part.samples { points.push(axes.point_of(sample)) }
  if part.exit is some(cut) { points.push(axes.point_of(cut.at)) }
  points
}

// Goes by the values as given, since the paper rounds small differences away. Of equal places, it
// takes the first drawn.
fn extremes_of(parts: [Part]) -> Extremes? {
  claim every part in parts {
    every sample in part.samples {
      result is some(found) and not (sample.y > found.highest.y or sample.y < found.lowest.y)
    }
  }

  places = parts.flat_map(part => places_of(part))
  Extremes {
    highest: try places.max_by(place => place.y),
    lowest: try places.min_by(place => place.y),
  }
}

fn places_of(part: Part) -> List<Sample> {
  claim every sample in part.samples {
    any place in result { identical(place, sample) }
  }

  var places = List<Sample>()
  if part.entry is some(cut) { places.push(cut.exact_place()) }
  places.extend(part.samples)
  if part.exit is some(cut) { places.push(cut.exact_place()) }
  places
}
