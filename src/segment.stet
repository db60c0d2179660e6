// The straight line between two joined samples, in the reader's values and not yet on the paper.
import big { Integer }
import ./samples { Sample }
import ./scale { Range }

// The values that the two axes show.
pub data Window { x: Range, y: Range }

pub fn Window.takes_in(self, sample: Sample) -> Bool {
  @x.takes_in(sample.x) and @y.takes_in(sample.y)
}

pub fn Window.snapped(self, sample: Sample) -> Sample {
  Sample { x: @x.snapped(sample.x), y: @y.snapped(sample.y) }
}

pub data Segment { from: Sample, to: Sample }

// The segment that ends at one of a branch's samples. The first has no length, so that a lone
// sample is drawn too.
pub fn Segment.ending_at(index: Int, branch: [Sample]) -> Segment {
  Segment { from: branch[max(index - 1, 0)], to: branch[index] }
}

pub fn Segment.within(self, window: Window) -> Segment? {
  narrowed = try @within_x(window.x)
  narrowed.transposed().within_x(window.y)?.transposed()
}

fn Segment.transposed(self) -> Segment {
  Segment { from: @from.transposed(), to: @to.transposed() }
}

pub fn Segment.within_x(self, window: Range) -> Segment? {
  if max(@from.x, @to.x) < window.low or min(@from.x, @to.x) > window.high { return none }
  Segment { from: slide_into(window, @from, @to), to: slide_into(window, @to, @from) }
}

// Moves one end of a segment toward the other until its x is in the window.
fn slide_into(window: Range, end: Sample, other: Sample) -> Sample {
  if window.has(end.x) { return end }
  x = if end.x < window.low { window.low } else { window.high }

  // Near a pole, a value can be so large that a difference would overflow unless it's halved, and
  // that measuring from that end would lose all precision.
  (near, far) = if end.x.abs() < other.x.abs() { (end, other) } else { (other, end) }
  share = (x / 2.0 - near.x / 2.0) / (far.x / 2.0 - near.x / 2.0)
  half_rise = (far.y / 2.0 - near.y / 2.0) * share
  Sample { x, y: near.y + half_rise + half_rise }
}

// Moves a place that rounding has left beyond the segment's ends back to them.
pub fn Segment.clamped(self, place: Sample) -> Sample {
  Sample {
    x: place.x.clamp(min(@from.x, @to.x), max(@from.x, @to.x)),
    y: place.y.clamp(min(@from.y, @to.y), max(@from.y, @to.y)),
  }
}

// The y value at an x that's between those of the ends. Its last digits may be wrong, so use it for
// a height that's only going to be drawn, or rounded for the guide.
pub fn Segment.rough_height_at(self, x: F64) -> F64 {
  slide_into(Range { low: x, high: x }, @from, @to).y
}

// The same, for a height that's going to be compared with others. It's far slower, since it works
// in decimals, as she wrote them, and rounds only once, so that equal heights stay equal.
pub fn Segment.exact_height_at(self, x: F64) -> F64 {
  decimals = [x, @from.x, @to.x, @from.y, @to.y].map(
    value => value.decimal_digits() else panic("samples are finite")
  )
  var places = 0
  for (_, exponent) in decimals { places = max(places, -exponent) }

  ten = Integer.from_int(10)
  scaled = decimals.map(((digits, exponent)) => ten.pow(exponent + places).mul_int(digits))
  [at, from_x, to_x, from_y, to_y] = scaled else panic("there are five numbers")
  weighted = from_y.mul(to_x.sub(at)).add(to_y.mul(at.sub(from_x)))
  weighted.divide_to_float(to_x.sub(from_x).mul(ten.pow(places)))
    else panic("x is between two different ends")
}
