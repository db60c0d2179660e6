import ./fixtures { track_of, track_through, usual_style, with_dots_of }
import ./geometry { mm }

fn level(y: Int) -> Track { track_through([(60, y), (160, y)]) }

fn broken_by(track: Track, others: [Track]) -> Broken? {
  var obstacles = Obstacles {}
  for other in others { obstacles.add(other.clearance) }
  track.give_way(obstacles, usual_style)
}

test "lines run too close if they're side by side or cross at a shallow angle" {
  expect run_too_close(level(100), level(103), usual_style)
  expect not run_too_close(level(100), level(105), usual_style)
  expect run_too_close(level(100), track_through([(60, 90), (160, 110)]), usual_style)
  expect not run_too_close(level(100), track_through([(60, 70), (160, 130)]), usual_style)
  expect not run_too_close(level(100), level(103), Style { ..usual_style, long_stretch: 100 * mm })
}

test "a stretch that's long on either curve counts" {
  zigzag = track_through([(100, 97), (101, 103), (102, 97), (103, 103), (104, 97)])
  expect not level(100).runs_beside(zigzag, usual_style)
  expect run_too_close(level(100), zigzag, usual_style)
  expect run_too_close(zigzag, level(100), usual_style)
}

test "a crossing gets a break that leaves the gap on both sides" {
  broken = broken_by(track_through([(100, 50), (100, 150)]), [level(100)]) else panic("it's small")
  expect broken.breaks.size == 1 and (broken.breaks[0].y - 100 * mm).abs() <= 100
  expect broken.pieces.size == 2
  expect broken.pieces.all(piece => 45_500 <= piece.stretch.length() <= 46_000)
}

test "a curve that only grazes the gap gets a break that can be felt" {
  graze = track_through([(70, 60), (100, 96), (130, 60)])
  broken = broken_by(graze, [level(100)]) else panic("it's small")
  [before, after] = broken.pieces else panic("there's one break")
  expect after.stretch.from - before.stretch.to == 3 * mm
}

test "breaks may not add up to a long one, or take most of a stroke" {
  upright = track_through([(100, 50), (100, 150)])
  expect broken_by(upright, [level(90), level(100), level(110)]) is none
  expect broken_by(track_through([(100, 100), (100, 108)]), [level(100)]) is none
  expect broken_by(track_through([(100, 101)]), [level(100)]) is none
  expect broken_by(track_through([(100, 110)]), [level(100)])?.pieces.size == 1
}

test "a curve that doubles back is tangled, but not one that turns or crosses itself" {
  expect track_through([(60, 100), (160, 100), (160, 102), (60, 102)]).tangle is some(point)
    and point.x > 150 * mm
  expect track_through([(60, 60), (120, 120), (120, 60), (60, 120), (60, 60)]).tangle is none
}

test "lines that merge count for their whole length, in any order, but only if it's over a stretch" {
  long: List<(Int, Int)> = [(60, 100), (160, 100)]
  (end, is_tangled) = each((130, false), (131, true))
  short: List<List<(Int, Int)>> = [[(70, 103), (80, 103)], [(120, 103), (end, 103)]]
  curve = track_of(each([long] + short, short + [long], [short[0], long, short[1]]), usual_style)
  expect curve.tangle == if is_tangled { Point { x: 70 * mm, y: 103 * mm } } else { none }
}

// The lines that are all within reach of the others, measured point against segment.
fn lines_within(reach: Int, strokes: [Stroke]) -> List<Stroke> {
  lines = strokes.filter(stroke => not stroke.is_dot())
  var found = List<Stroke>()
  for index, line in lines {
    others = lines[..index] + lines[index + 1..]
    if line.walk(20)
        .all(((_, point)) => others.any(other => distance_from(other, point) <= reach)) {
      found.push(line)
    }
  }

  found
}

fn distance_from(line: Stroke, point: Point) -> Int {
  point.distance_to_segment(line.start(), line.end())
}

type Place = Int where 100 <= it <= 124
type Offset = Int where -6 <= it <= 6

// No line here is a long stretch by itself. Some parts are lone dots, which don't count.
test "short lines are tangled if those that are wholly near the others add up to a long stretch" (
  parts: [(Place, Place, Offset, Offset); 8],
) {
  sizes = Style { ..usual_style, long_stretch: each(9, 20) * mm, given_dot_size: each(1, 6) * mm }
  curve = track_of(parts.map(((x, y, across, down)) => [(x, y), (x + across, y + down)]), sizes)
  if curve.tangle is some(point) {
    // Nearness may be rounded toward wider gaps.
    near = lines_within(4400, curve.strokes)
    expect near.sum(line => line.length()) > sizes.long_stretch
    expect near.any(line => distance_from(line, point) <= 2)
  } else {
    expect lines_within(4000, curve.strokes).sum(line => line.length()) <= sizes.long_stretch
  }
}

test "two dots merge unless they have the whole dash gap between them" {
  (across, down) = each((3000, 0), (0, -3000), (-1800, 2400), (1800, 2400))
  first = Point { x: each(99_000, 101_999), y: each(99_000, 101_999) }
  apart = Point { x: first.x + across, y: first.y + down }
  nearer = Point { x: apart.x - across.sign(), y: apart.y - down.sign() }
  spacing = usual_style.dash_spacing()
  expect first_merged_dot([Stroke([first]), Stroke([apart])], spacing) is none
  expect first_merged_dot([Stroke([first]), Stroke([nearer])], spacing) == nearer
  expect first_merged_dot([Stroke([first]), Stroke([first])], spacing) == first
}

test "large dots merge from further apart" {
  expect track_of([[(100, 100)], [(106, 100)]], with_dots_of(4)).merged_dot is none
  expect track_of([[(100, 100)], [(105, 100)]], with_dots_of(4)).merged_dot?.x == 105 * mm
}

test "a line runs too close to a row of dots by their edges, even if they're its own" {
  (sizes, is_close) = each((usual_style, false), (with_dots_of(8), true))
  row: List<List<(Int, Int)>> = List.filled_by(10, step => [(60 + 10 * step, 105)])
  line: List<List<(Int, Int)>> = [[(60, 100), (160, 100)]]
  expect run_too_close(track_of(line, sizes), track_of(row, sizes), sizes) == is_close
  expect (track_of(row + line, sizes).tangle is not none) == is_close
}
