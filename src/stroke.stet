// A run of joined points on the paper, whose places are named by their distance along it.
part proofs/stroke

import ./distance { along, are_within, is_at, is_short }
import ./geometry { Point }

// The part of a stroke between two distances from its start.
pub data Stretch { from: Int, to: Int }

pub fn Stretch.length(self) -> Int { @to - @from }
pub fn Stretch.middle(self) -> Int { (@from + @to) / 2 }

// `distances[i]` is how far along the stroke `points[i]` is.
pub type Stroke { pub readonly points: List<Point>, distances: List<Int> }
  claim @points.size == @distances.size > 0 and @distances[0] == 0
  claim every j in 0..@distances.size {
    every i in 0..j { @distances[i] < @distances[j] }
  }
  // A segment's length is rounded down, by less than a micrometer.
  claim every i in 1..@points.size {
    is_length_of(@points[i - 1], @points[i], @distances[i] - @distances[i - 1])
  }
  claim every i in 1..@distances.size - 1 { @distances[i] - @distances[i - 1] >= finest_detail }

// No finger can feel finer detail than this, and rounding would make up much of its length.
const finest_detail = 100

pub fn Stroke.new(points: [Point]) -> Stroke {
  require not points.is_empty()

  var stroke = Stroke { points: [points[0]], distances: [0] }
  for index, point in points {
    step = stroke.end().distance_to(point)
    if step >= finest_detail or (step > 0 and index == points.size - 1) {
      stroke.distances.push(stroke.length() + step)
      stroke.points.push(point)
    }
  }

  stroke
}

pub fn Stroke.start(self) -> Point { @points[0] }
pub fn Stroke.end(self) -> Point { @points[@points.size - 1] }
pub fn Stroke.length(self) -> Int { @distances[@distances.size - 1] }

// Whether it's a lone dot, and not a line.
pub fn Stroke.is_dot(self) -> Bool { @length() == 0 }

// The two kinds of stroke, whose ink may differ in width.
pub type Kind = line | dot

pub fn Stroke.kind(self) -> Kind {
  if @is_dot() { :dot } else { :line }
}

// The point at a distance along the stroke. Claims take a curve to be these points, of which
// there's one for every micrometer.
pub spec fn Stroke.place(self, distance: Int) -> Point {
  opaque
  next = @distances.find_where(at => at > distance) else return @points[@points.size - 1]
  if next == 0 { return @points[0] }
  start = @distances[next - 1]
  share_of_way(@points[next - 1], @points[next], distance - start, @distances[next] - start)
}

spec fn share_of_way(from: Point, to: Point, part: Int, whole: Int) -> Point {
  require 0 <= part <= whole, whole > 0

  Point {
    x: from.x + share(to.x - from.x, part, whole),
    y: from.y + share(to.y - from.y, part, whole),
  }
}

spec fn share(amount: Int, part: Int, whole: Int) -> Int {
  require 0 <= part <= whole, whole > 0
  claim min(0, amount) <= result <= max(0, amount)

  amount * part / whole
}

spec fn is_length_of(from: Point, to: Point, length: Int) -> Bool {
  opaque
  (across, down) = (to.x - from.x, to.y - from.y)
  0 <= length and across * across + down * down < (length + 1) * (length + 1)
}

pub fn Stroke.point_at(self, distance: Int) -> Point {
  require 0 <= distance <= @length()
  claim result == @place(distance)

  next = @distances.partition_point(at => at <= distance)
  if next == @points.size { @end() } else { @point_before(next, distance) }
}

fn Stroke.point_before(self, next: Int, distance: Int) -> Point {
  proved require 0 < next < @points.size and @distances[next - 1] <= distance <= @distances[next]
  claim result == @place(distance)

  start = @distances[next - 1]
  @points[next - 1].toward(@points[next], distance - start, @distances[next] - start)
}

// Whether a segment runs straight along the stroke, between two places in the stretch.
pub spec fn Stroke.has_segment(self, start: Point, end: Point, stretch: Stretch) -> Bool {
  opaque
  any to in stretch.from..=stretch.to {
    any from in stretch.from..=to {
      start == @place(from) and end == @place(to) and @is_straight(from, to)
    }
  }
}

spec fn Stroke.is_straight(self, from: Int, to: Int) -> Bool {
  0 <= from <= to <= @length() and every corner in @distances { corner <= from or to <= corner }
}

// Whether these points run along the stroke, from one end of the stretch to the other.
pub spec fn Stroke.has_line(self, points: [Point], stretch: Stretch) -> Bool {
  points.first() == @place(stretch.from)
    and points.last() == @place(stretch.to)
    and @has_segments(points, stretch)
}

spec fn Stroke.has_segments(self, points: [Point], stretch: Stretch) -> Bool {
  every i in 1..points.size { @has_segment(points[i - 1], points[i], stretch) }
}

// The two ends of a stretch, and every corner between them.
pub fn Stroke.points_in(self, stretch: Stretch) -> List<Point> {
  require stretch.from <= stretch.to
  claim @has_line(result, stretch)

  var points: List<Point> = [@point_at(stretch.from)]
  first = @distances.partition_point(at => at <= stretch.from)
  spec var reached = stretch.from
  for index in first..@distances.partition_point(at => at < stretch.to) {
    invariant reached == if index == first { stretch.from } else { @distances[index - 1] }
    invariant points.size > 0
      and points[0] == @place(stretch.from)
      and points[points.size - 1] == @place(reached)
    invariant @has_segments(points, stretch)

    proof place_in_segment(self, index, @distances[index])
    prove @points[index] == @place(@distances[index])
    proof is_a_segment(self, reached, @distances[index], stretch)
    points.push(@points[index])
    spec reached = @distances[index]
  }

  end = @point_at(stretch.to)
  proof is_a_segment(self, reached, stretch.to, stretch)
  points.push(end)
  points
}

// Gives both ends and the places every `step` between them, in order, each with its distance.
pub fn Stroke.walk(self, step: Int) -> Walk {
  require step > 0

  Walk { stroke: self, step }
}

// `ahead` is the distance of the next step. One that's past the end stops short there.
pub type Walk {
  pub readonly stroke: read Stroke,
  pub readonly step: Int,
  pub readonly ahead: Int = 0,
  corner: Int = 1,
}
  claim @step > 0 and 0 < @corner <= @stroke.distances.size
  claim @stroke.distances[@corner - 1] <= @ahead

pub Walk is Iterator {
  fn next(edit self) -> (Int, Point)? {
    claim @stroke == old @stroke and @step == old @step
    claim (result is none) == (old @ahead >= @stroke.length() + @step)
    claim if result is some((distance, point)) {
      distance == min(old @ahead, @stroke.length())
        and point == @stroke.place(distance)
        and @ahead == old @ahead + @step
    }

    distance = @ahead
    if distance >= @stroke.length() + @step { return none }
    @ahead += @step
    if distance >= @stroke.length() { return (@stroke.length(), @stroke.end()) }
    while @stroke.distances[@corner] <= distance { @corner += 1 }
    (distance, @stroke.point_before(@corner, distance))
  }
}

test "places are found by their distance along a stroke" {
  corner = Point { x: 3000, y: 4000 }
  stroke = Stroke([Point { x: 0, y: 0 }, Point { x: 1, y: 0 }, corner, Point { x: 3000, y: 0 }])
  expect stroke.points.size == 3 and stroke.length() == 9000
  expect stroke.points_in(Stretch { from: 2500, to: 6000 })
    == [Point { x: 1500, y: 2000 }, corner, Point { x: 3000, y: 3000 }]
  visited = stroke.walk(4000).map(((distance, point)) => (distance, point.y))
  expect visited == [(0, 0), (4000, 3200), (8000, 1000), (9000, 0)]
}

test "one point is a stroke of no length" {
  point = Point { x: 5, y: 5 }
  expect Stroke([point, point]).points_in(Stretch { from: 0, to: 0 }) == [point, point]
}
