// How far rounding to whole micrometers can move the places along a stroke.
part of stroke

proof fn place_in_segment(stroke: Stroke, next: Int, at: Int) {
  require 0 < next < stroke.points.size
  require stroke.distances[next - 1] <= at <= stroke.distances[next]

  spec start = stroke.distances[next - 1]
  spec length = stroke.distances[next] - start
  claim stroke.place(at)
    == share_of_way(stroke.points[next - 1], stroke.points[next], at - start, length)
}

// Places are about as far apart as their distances along the stroke, or nearer.
pub proof fn Stroke.nearby_places(self, a: Int, b: Int) {
  require 0 <= a <= b <= @length(), b - a <= finest_detail
  claim are_within(@place(b), @place(a), b - a + 4)

  if a < b and @distances.find_where(at => at > a) is some(next) {
    spec corner = @distances[next]
    nearby_in_segment(self, next, a, min(b, corner))
    if b > corner {
      nearby_in_segment(self, next + 1, corner, b)
      distance.chain(@place(b), @place(corner), @place(a), b - corner + 1, corner - a + 3)
    }
  }
}

proof fn nearby_in_segment(stroke: Stroke, next: Int, a: Int, b: Int) {
  require 0 < next < stroke.points.size
  require stroke.distances[next - 1] <= a <= b <= stroke.distances[next]
  claim are_within(stroke.place(b), stroke.place(a), b - a + 3)
  claim if a == stroke.distances[next - 1] {
    are_within(stroke.place(b), stroke.place(a), b - a + 1)
  }

  spec start = stroke.distances[next - 1]
  spec length = stroke.distances[next] - start
  spec across = stroke.points[next].x - stroke.points[next - 1].x
  spec down = stroke.points[next].y - stroke.points[next - 1].y
  place_in_segment(stroke, next, b)
  nearby_shares(across, down, length, a - start, b - start)
  share_from_start(across, down, length, b - start)
}

// The exact move along part of a segment, magnified by the segment's length.
proof fn exact_move(across: Int, down: Int, length: Int, part: Int) {
  require is_short(across, down, length + 1), 0 <= part <= length
  claim is_short(across * part, down * part, (part + 1) * length)
}

proof fn share_from_start(across: Int, down: Int, length: Int, part: Int) {
  require is_short(across, down, length + 1), 0 <= part <= length, length > 0

  spec x = share(across, part, length)
  spec y = share(down, part, length)
  claim is_short(x, y, part + 1)

  distance.shrink(x * length, y * length, across * part, down * part, (part + 1) * length)
}

proof fn nearby_shares(across: Int, down: Int, length: Int, a: Int, b: Int) {
  require is_short(across, down, length + 1), 0 <= a <= b <= length, length > 0

  spec x = share(across, b, length) - share(across, a, length)
  spec y = share(down, b, length) - share(down, a, length)
  claim is_short(x, y, b - a + 3)

  spec x_error = x * length - across * (b - a)
  spec y_error = y * length - down * (b - a)
  exact_move(across, down, length, b - a)
  share_error(across, length, a, b)
  distance.shrink(x_error, y_error, length, length, 2 * length)
  distance.add(across * (b - a), down * (b - a), (b - a + 1) * length, x_error, y_error, 2 * length)
}

proof fn share_error(amount: Int, length: Int, a: Int, b: Int) {
  require 0 <= a <= b <= length, length > 0
  claim ((share(amount, b, length) - share(amount, a, length)) * length - amount * (b - a)).abs()
    <= length
}

proof fn is_a_segment(stroke: Stroke, from: Int, to: Int, stretch: Stretch) {
  require stroke.is_straight(from, to), stretch.from <= from, to <= stretch.to
  claim stroke.has_segment(stroke.place(from), stroke.place(to), stretch)
}

pub proof fn Stroke.has_own_segment(self, end: Int) {
  require 0 <= end < @points.size

  spec start = max(end - 1, 0)
  claim @has_segment(@points[start], @points[end], Stretch { from: 0, to: @length() })

  if @points.size > 1 {
    place_in_segment(self, max(end, 1), @distances[start])
    place_in_segment(self, max(end, 1), @distances[end])
  }

  prove @points[start] == @place(@distances[start]) and @points[end] == @place(@distances[end])
}

// Every exact point of a segment is within 3 micrometers of a place in its stretch.
pub proof fn Stroke.segment_stays_near(
  self,
  start: Point,
  end: Point,
  stretch: Stretch,
  part: Int,
  whole: Int,
) {
  require @has_segment(start, end, stretch), 0 <= part <= whole, whole > 0
  claim any at in stretch.from..=stretch.to { is_at(start, end, part, whole, @place(at), 3) }

  prove every to in stretch.from..=stretch.to {
    every from in stretch.from..=to {
      if start == @place(from) and end == @place(to) and @is_straight(from, to) {
        any at in stretch.from..=stretch.to { is_at(start, end, part, whole, @place(at), 3) }
      }
    }
  } by {
    straight_stays_near(self, from, to, part, whole)
  }
}

proof fn straight_stays_near(stroke: Stroke, from: Int, to: Int, part: Int, whole: Int) {
  require stroke.is_straight(from, to), 0 <= part <= whole, whole > 0

  spec at = from + share(to - from, part, whole)
  claim from <= at <= to,
    is_at(stroke.place(from), stroke.place(to), part, whole, stroke.place(at), 3)

  spec x = along(stroke.place(from).x, stroke.place(to).x, part, whole) - stroke.place(at).x * whole
  spec y = along(stroke.place(from).y, stroke.place(to).y, part, whole) - stroke.place(at).y * whole
  if from < to and stroke.distances.find_where(corner => corner > from) is some(next) {
    spec start = stroke.distances[next - 1]
    spec length = stroke.distances[next] - start
    spec across = stroke.points[next].x - stroke.points[next - 1].x
    spec down = stroke.points[next].y - stroke.points[next - 1].y
    place_in_segment(stroke, next, from)
    place_in_segment(stroke, next, to)
    place_in_segment(stroke, next, at)
    prove is_length_of(stroke.points[next - 1], stroke.points[next], length)
    prove across.abs() <= length and down.abs() <= length
    share_between(stroke.points[next - 1].x, across, length, from - start, to - start, part, whole)
    share_between(stroke.points[next - 1].y, down, length, from - start, to - start, part, whole)
  }

  prove x.abs() <= 2 * whole and y.abs() <= 2 * whole
  distance.shrink(x, y, 2 * whole, 2 * whole, 3 * whole)
}

proof fn share_between(
  origin: Int,
  amount: Int,
  length: Int,
  a: Int,
  b: Int,
  part: Int,
  whole: Int,
) {
  require amount.abs() <= length, 0 <= a < b <= length, 0 <= part <= whole, whole > 0

  spec at = a + share(b - a, part, whole)
  spec exact =
    along(origin + share(amount, a, length), origin + share(amount, b, length), part, whole)
  claim (exact - (origin + share(amount, at, length)) * whole).abs() <= 2 * whole

  spec size = amount.abs()
  spec first = share(size, a, length)
  spec last = share(size, b, length)
  spec middle = share(size, at, length)
  spec sign = if amount < 0 { -1 } else { 1 }
  prove share(amount, a, length) == sign * first
    and share(amount, b, length) == sign * last
    and share(amount, at, length) == sign * middle
  spec error = along(first, last, part, whole) - middle * whole
  spec slip = along(a, b, part, whole) - at * whole
  spec rest = size * at - middle * length
  prove 0 <= slip <= whole
  prove 0 <= rest <= length
  distance.stays_between(size * a - first * length, size * b - last * length, part, whole, length)
  prove 0 <= size * slip <= length * whole
  prove 0 <= rest * whole <= length * whole
  prove -whole * length <= error * length <= 2 * whole * length
  prove error.abs() <= 2 * whole
}

pub proof fn Stroke.line_is_its_point(self, points: [Point], stretch: Stretch) {
  require @points.size == 1, @has_line(points, stretch)
  claim every point in points { point == @points[0] }
}
