import ./fixtures { level_track, track_through, usual_style }
import ./geometry { mm }

fn broken_by(track: Track, others: [Track]) -> Broken? {
  var obstacles = Obstacles {}
  for other in others { obstacles.add(other.clearance) }
  give_way(track, obstacles, usual_style)
}

test "a crossing gets a break that leaves the gap on both sides" {
  broken =
    broken_by(track_through([(100, 50), (100, 150)]), [level_track(100)]) else panic("it's small")
  expect broken.breaks.size == 1 and (broken.breaks[0].y - 100 * mm).abs() <= 100
  expect broken.pieces.size == 2
  expect broken.pieces.all(piece => 45_500 <= piece.stretch.length() <= 46_000)
}

test "a curve that only grazes the gap gets a break that can be felt" {
  graze = track_through([(70, 60), (100, 96), (130, 60)])
  broken = broken_by(graze, [level_track(100)]) else panic("it's small")
  [before, after] = broken.pieces else panic("there's one break")
  expect after.stretch.from - before.stretch.to == 3 * mm
}

test "breaks may not add up to a long one, or take most of a stroke" {
  upright = track_through([(100, 50), (100, 150)])
  expect broken_by(upright, [level_track(90), level_track(100), level_track(110)]) is none
  expect broken_by(track_through([(100, 100), (100, 108)]), [level_track(100)]) is none
  expect broken_by(track_through([(100, 101)]), [level_track(100)]) is none
  expect broken_by(track_through([(100, 110)]), [level_track(100)])?.pieces.size == 1
}
