import ./fixtures { track_of, track_through, usual_style, with_dots_of }
import ./geometry { mm }

fn level(y: Int) -> Track { track_through([(60, y), (160, y)]) }

fn broken_by(track: Track, others: [Track]) -> Broken? {
  var obstacles = Obstacles {}
  for other in others { obstacles.add(other.clearance) }
  track.give_way(obstacles, usual_style)
}

test "lines run too close if they're side by side or cross at a shallow angle" {
  expect run_too_close(level(100), level(103), usual_style)
  expect not run_too_close(level(100), level(105), usual_style)
  expect run_too_close(level(100), track_through([(60, 90), (160, 110)]), usual_style)
  expect not run_too_close(level(100), track_through([(60, 70), (160, 130)]), usual_style)
  expect not run_too_close(level(100), level(103), Style { ..usual_style, long_stretch: 100 * mm })
}

test "a stretch that's long on either curve counts" {
  zigzag = track_through([(100, 97), (101, 103), (102, 97), (103, 103), (104, 97)])
  expect not level(100).runs_beside(zigzag, usual_style)
  expect run_too_close(level(100), zigzag, usual_style)
  expect run_too_close(zigzag, level(100), usual_style)
}

test "a crossing gets a break that leaves the gap on both sides" {
  broken = broken_by(track_through([(100, 50), (100, 150)]), [level(100)]) else panic("it's small")
  expect broken.breaks.size == 1 and (broken.breaks[0].y - 100 * mm).abs() <= 100
  expect broken.pieces.size == 2
  expect broken.pieces.all(piece => 45_500 <= piece.stretch.length() <= 46_000)
}

test "a curve that only grazes the gap gets a break that can be felt" {
  graze = track_through([(70, 60), (100, 96), (130, 60)])
  broken = broken_by(graze, [level(100)]) else panic("it's small")
  [before, after] = broken.pieces else panic("there's one break")
  expect after.stretch.from - before.stretch.to == 3 * mm
}

test "breaks may not add up to a long one, or take most of a stroke" {
  upright = track_through([(100, 50), (100, 150)])
  expect broken_by(upright, [level(90), level(100), level(110)]) is none
  expect broken_by(track_through([(100, 100), (100, 108)]), [level(100)]) is none
  expect broken_by(track_through([(100, 101)]), [level(100)]) is none
  expect broken_by(track_through([(100, 110)]), [level(100)])?.pieces.size == 1
}

test "a line runs too close to a row of dots by their edges, even if they're its own" {
  (sizes, is_close) = each((usual_style, false), (with_dots_of(8), true))
  row: List<List<(Int, Int)>> = List.filled_by(10, step => [(60 + 10 * step, 105)])
  line: List<List<(Int, Int)>> = [[(60, 100), (160, 100)]]
  expect run_too_close(track_of(line, sizes), track_of(row, sizes), sizes) == is_close
  expect (track_of(row + line, sizes).warnings.too_close_to_itself is not none) == is_close
}
