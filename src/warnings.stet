// Finds where a curve can't be told from itself. Another sheet wouldn't help with that, so the
// reader is warned, and the curve is drawn as it is.
import ./clearance
import ./geometry { Point, Rect }
import ./stroke { Kind, Stretch, Stroke }
import ./style { Style }
import ./zone { Reach, Zone }

// `too_close_to_itself` is where a long stretch of that begins, of one line or else of several
// together. `merged_dot` is the first lone dot with less than the dash gap of white from an earlier
// one.
pub data Warnings { too_close_to_itself: Point?, merged_dot: Point? }

pub fn find(strokes: [Stroke], plot: Rect, style: Style) -> Warnings {
  reach = clearance.reach_barring(style.line_width, style)
  Warnings {
    too_close_to_itself: too_close_in_one_line(strokes, plot, reach, style.long_stretch)
      else too_close_in_short_lines(strokes, plot, reach, style.long_stretch),
    merged_dot: first_merged_dot(strokes, style.dot_spacing()),
  }
}

// A line may stay by what was drawn before it, as a fast oscillation does.
fn too_close_in_one_line(strokes: [Stroke], plot: Rect, reach: Reach, long_stretch: Int) -> Point? {
  for index, stretches in stretches_near_earlier(strokes, plot, reach) {
    long = stretches.first_where(stretch => stretch.length() > long_stretch) else continue
    return strokes[index].point_at(long.from)
  }

  none
}

// The stretches of each stroke that are within reach of an earlier part of the same curve.
fn stretches_near_earlier(strokes: [Stroke], plot: Rect, reach: Reach) -> List<List<Stretch>> {
  // The last few millimeters are always within reach, so they wait here before they count.
  lag = 2 * (reach.from_line + zone.allowance) / zone.pixel
  var behind = Zone.around([], plot, reach), recent = Deque<(Point, Kind)>()
  strokes.map(stroke => {
    var stretches = List<Stretch>()
    for (distance, point) in stroke.walk(zone.pixel) {
      recent.push_back((point, stroke.kind()))
      if recent.size > lag and recent.pop_front() is some((oldest, kind)) {
        behind.cover(oldest, kind)
      }

      if behind.has(point) {
        zone.add_step(edit stretches, distance, stroke.length(), 0, reach.from_line)
      }
    }

    stretches
  })
}

// Lines that are each shorter than a long stretch can still merge, as a fine sawtooth's do.
fn too_close_in_short_lines(
  strokes: [Stroke],
  plot: Rect,
  reach: Reach,
  long_stretch: Int,
) -> Point? {
  if strokes.count(stroke => not stroke.is_dot()) < 2 { return none }
  near = lines_near_others(strokes.filter(stroke => not stroke.is_dot()), plot, reach)
  if near.sum(line => line.length()) > long_stretch { near[0].start() } else { none }
}

// The lines that are within reach of the other lines along their whole length, in order.
fn lines_near_others(lines: [Stroke], plot: Rect, reach: Reach) -> List<Stroke> {
  // A line's steps that are clear of the earlier lines all have to be near later ones.
  var earlier = Zone.around([], plot, reach), clear_steps = List<List<Point>>()
  for line in lines {
    clear_steps.push(
      line.walk(zone.pixel).map(((_, point)) => point).filter(point => not earlier.has(point))
    )
    earlier.cover_steps(line)
  }

  var later = Zone.around([], plot, reach), near = List<Stroke>()
  for index, line in reverse lines {
    if clear_steps[index].all(point => later.has(point)) { near.push(line) }
    later.cover_steps(line)
  }

  near.reversed()
}

// The dots so far are kept in the squares of a grid, so that each is only compared with those
// around it.
fn first_merged_dot(strokes: [Stroke], spacing: Int) -> Point? {
  var squares = Map<(Int, Int), List<Point>>()
  for stroke in strokes {
    if not stroke.is_dot() { continue }
    dot = stroke.start()
    (column, row) = (dot.x / spacing, dot.y / spacing)
    for across in column - 1..=column + 1 {
      for down in row - 1..=row + 1 {
        earlier = squares.get((across, down)) else continue
        if earlier.any(other => dot.distance_to(other) < spacing) { return dot }
      }
    }

    squares.get_or_insert((column, row), []).push(dot)
  }

  none
}
