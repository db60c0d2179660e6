// Cuts a curve off at the axes, in the reader's values. Its strokes and all that the guide says of
// its course are worked out from the parts that this leaves, so they agree.
import ./samples { Curve, Sample }
import ./scale { Range }
import ./segment { Segment, Window }

// An unbroken part of a curve that's within the axes. It has an `entry` or an `exit` if its line
// goes on outside them at that end. The samples are as she gave them, and there may be none.
pub data Part { entry: Cut?, samples: List<Sample> = [], exit: Cut? = none }

// A place where a segment, which is `given` as she wrote it, meets an edge. It's drawn `at` there.
pub type Cut { pub readonly at: Sample, given: Segment, is_at_side: Bool }

// The cut that brought one end of a segment in to `at`, if it had to move.
fn cut_from(end: Sample, at: Sample, given: Segment, window: Window) -> Cut? {
  if at == end { return none }
  is_at_side = not window.x.has(end.x) and at.x == end.x.clamp(window.x.low, window.x.high)
  Cut { at, given, is_at_side }
}

// The place with a height that can be compared with the samples'. At the top or the bottom, that's
// already the edge's own.
pub fn Cut.exact_place(self) -> Sample {
  // Snapping an end onto an edge can leave the cut just beyond it.
  place = @given.clamped(@at)
  if @is_at_side { Sample { ..place, y: @given.exact_height_at(place.x) } } else { place }
}

// Whether each of these samples that's within the window is in one of the parts.
pub spec fn have_samples(parts: [Part], samples: [Sample], window: Window) -> Bool {
  every sample in samples {
    if window.x.takes_in(sample.x) and window.y.takes_in(sample.y) {
      any part in parts {
        any kept in part.samples { identical(kept, sample) }
      }
    }
  }
}

// There's a part for each time that a branch enters the window, in the order drawn.
pub fn parts_within(curve: Curve, window: Window) -> List<Part> {
  claim every branch in curve.branches { have_samples(result, branch, window) }

  curve.branches.flat_map(branch => parts_of_branch(branch, window))
}

fn parts_of_branch(branch: [Sample], window: Window) -> List<Part> {
  claim have_samples(result, branch, window)

  var parts = List<Part>()
  for index, sample in branch {
    given = Segment.ending_at(index, branch)
    whole = Segment { from: window.snapped(given.from), to: window.snapped(given.to) }
    visible = whole.within(window) else continue
    if parts.is_empty() or parts[parts.size - 1].exit is not none {
      parts.push(Part { entry: cut_from(whole.from, visible.from, given, window) })
    }

    edit part = parts[parts.size - 1]
    part.exit = cut_from(whole.to, visible.to, given, window)
    if part.exit is none { part.samples.push(sample) }
  }

  parts
}

// The y values at the corners and the ends of what a curve has within a range of x. They decide the
// range of y, so there's no window yet.
pub fn heights_within(curve: Curve, x_range: Range) -> List<F64> {
  var heights = List<F64>()
  for branch in curve.branches {
    samples = branch.map(sample => Sample { ..sample, x: x_range.snapped(sample.x) })
    for index in 0..samples.size {
      whole = Segment.ending_at(index, samples)
      if whole.within_x(x_range) is some(visible) { heights.extend([visible.from.y, visible.to.y]) }
    }
  }

  heights
}
