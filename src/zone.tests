import ./geometry { mm }

const square = Rect { left: 0, top: 0, right: 25_500, bottom: 25_500 }

// The exact distance from a point to a segment, by projecting onto it.
fn distance_to_segment(point: Point, from: Point, to: Point) -> F64 {
  (x, y) = (F64(point.x - from.x), F64(point.y - from.y))
  (across, down) = (F64(to.x - from.x), F64(to.y - from.y))
  if from == to { return x.hypot(y) }
  share = ((x * across + y * down) / (across * across + down * down)).clamp(0.0, 1.0)
  (x - share * across).hypot(y - share * down)
}

test "a zone has every point within reach, and none that's 0.4 mm beyond it" (
  ends: [u8; 4],
  size: u8,
  dot_size: u8,
) {
  from = Point { x: Int(ends[0]) * 99, y: Int(ends[1]) * 99 }
  to = each(from, Point { x: Int(ends[2]) * 99, y: Int(ends[3]) * 99 })
  (from_line, from_dot) = (200 + Int(size) * 23, 200 + Int(dot_size) * 23)
  zone = Zone.around([Stroke([from, to])], square, Reach { from_line, from_dot })
  reach = if from == to { from_dot } else { from_line }
  for x in 0..square.right by 317 {
    for y in 0..square.bottom by 317 {
      distance = distance_to_segment(Point { x, y }, from, to)

      // A point stands for the half step on either side of it.
      if distance < F64(reach + pixel / 2) { expect zone.has(Point { x, y }) }
      if distance > F64(reach + 400) { expect not zone.has(Point { x, y }) }
    }
  }
}

test "a dot has its whole reach even where its own line has already been" {
  (middle, end) = (Point { x: 10 * mm, y: 10 * mm }, Point { x: 20 * mm, y: 10 * mm })
  zone = Zone.around([Stroke([middle, end]), Stroke([middle])], square, Reach {
    from_line: mm,
    from_dot: 5 * mm,
  })

  expect zone.has(Point { ..middle, y: 15 * mm }) and not zone.has(Point { ..end, y: 15 * mm })
}

test "near stretches take in clear parts that are too small to follow" {
  var stretches = List<Stretch>()
  for distance in 0..100 * mm by pixel {
    if distance / mm is 2 | 30 | 33 | 50 | 97 {
      add_step(edit stretches, distance, 100 * mm, 0, 4 * mm)
    }
  }

  expect stretches.map(stretch => (stretch.from, stretch.to))
    == [(0, 3000), (29_900, 34_000), (49_900, 51_000), (96_900, 100_000)]
}
