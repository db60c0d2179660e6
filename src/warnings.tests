import ./fixtures { track_of, track_through, usual_style, with_dots_of }
import ./geometry { mm }

test "a curve that doubles back is too close to itself, but not one that turns or crosses itself" {
  expect track_through([(60, 100), (160, 100), (160, 102), (60, 102)]).warnings.too_close_to_itself
      is some(point)
    and point.x > 150 * mm
  expect track_through([
    (60, 60),
    (120, 120),
    (120, 60),
    (60, 120),
    (60, 60),
  ]).warnings.too_close_to_itself is none
}

test "lines that merge count for their whole length, in any order, but only if it's over a stretch" {
  long: List<(Int, Int)> = [(60, 100), (160, 100)]
  (end, is_too_close) = each((130, false), (131, true))
  short: List<List<(Int, Int)>> = [[(70, 103), (80, 103)], [(120, 103), (end, 103)]]
  curve = track_of(each([long] + short, short + [long], [short[0], long, short[1]]), usual_style)
  expect curve.warnings.too_close_to_itself
    == if is_too_close { Point { x: 70 * mm, y: 103 * mm } } else { none }
}

// The lines that are all within reach of the others, measured point against segment.
fn lines_within(reach: Int, strokes: [Stroke]) -> List<Stroke> {
  lines = strokes.filter(stroke => not stroke.is_dot())
  var found = List<Stroke>()
  for index, line in lines {
    others = lines[..index] + lines[index + 1..]
    if line.walk(20)
        .all(((_, point)) => others.any(other => distance_from(other, point) <= reach)) {
      found.push(line)
    }
  }

  found
}

fn distance_from(line: Stroke, point: Point) -> Int {
  point.distance_to_segment(line.start(), line.end())
}

type Place = Int where 100 <= it <= 124
type Offset = Int where -6 <= it <= 6

// No line here is a long stretch by itself. Some parts are lone dots, which don't count.
test "short lines are too close if those that are wholly near the others add up to a long stretch" (
  parts: [(Place, Place, Offset, Offset); 8],
) {
  sizes = Style { ..usual_style, long_stretch: each(9, 20) * mm, given_dot_size: each(1, 6) * mm }
  curve = track_of(parts.map(((x, y, across, down)) => [(x, y), (x + across, y + down)]), sizes)
  if curve.warnings.too_close_to_itself is some(point) {
    // Nearness may be rounded toward wider gaps.
    near = lines_within(4400, curve.strokes)
    expect near.sum(line => line.length()) > sizes.long_stretch
    expect near.any(line => distance_from(line, point) <= 2)
  } else {
    expect lines_within(4000, curve.strokes).sum(line => line.length()) <= sizes.long_stretch
  }
}

test "two dots merge unless they have the whole dash gap between them" {
  (across, down) = each((3000, 0), (0, -3000), (-1800, 2400), (1800, 2400))
  first = Point { x: each(99_000, 101_999), y: each(99_000, 101_999) }
  apart = Point { x: first.x + across, y: first.y + down }
  nearer = Point { x: apart.x - across.sign(), y: apart.y - down.sign() }
  spacing = usual_style.dash_spacing()
  expect first_merged_dot([Stroke([first]), Stroke([apart])], spacing) is none
  expect first_merged_dot([Stroke([first]), Stroke([nearer])], spacing) == nearer
  expect first_merged_dot([Stroke([first]), Stroke([first])], spacing) == first
}

test "large dots merge from further apart" {
  expect track_of([[(100, 100)], [(106, 100)]], with_dots_of(4)).warnings.merged_dot is none
  expect track_of([[(100, 100)], [(105, 100)]], with_dots_of(4)).warnings.merged_dot?.x == 105 * mm
}
