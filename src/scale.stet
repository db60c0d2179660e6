// Chooses round numbers for the ticks of an axis.

pub data Range { low: F64, high: F64 }

pub Range is FromText {
  misfit = "must be two different numbers, the lower first, as in -2:2"

  fn read(text: Str) -> Range? {
    (first, second) = text.cut(':')
    range = Range { low: try first.to_float(), high: try (try second).to_float() }
    if range.low.is_finite() and range.high.is_finite() and not range.is_flat() {
      range
    } else {
      none
    }
  }
}

pub Range is Shown {
  fn text(self) -> Text { "{@low}:{@high}" }
}

pub fn Range.has(self, value: F64) -> Bool { @low <= value <= @high }

// Moves a value that a rounding error has left outside the range to its end. On paper that's at
// most a few micrometers.
pub fn Range.snapped(self, value: F64) -> F64 {
  inside = min(max(value, @low), @high)
  if (value - inside).abs() <= 1e-5 * (@high - @low) { inside } else { value }
}

// Whether a value is in the range, or only a rounding error outside it.
pub fn Range.takes_in(self, value: F64) -> Bool { @has(@snapped(value)) }

// Ends that agree to twelve digits differ only by rounding, as those of sin² + cos² do.
fn Range.is_flat(self) -> Bool { @high - @low <= 1e-12 * max(@low.abs(), @high.abs()) }

// The range that holds all the values. A constant gets one with itself in the middle.
pub fn Range.around(values: [F64]) -> Range? {
  range = Range { low: try values.min(), high: try values.max() }
  if not range.is_flat() { return range }
  margin = if range.low == 0.0 { 1.0 } else { range.low.abs() }
  Range { low: range.low - margin, high: range.high + margin }
}

// The distance between ticks, which is `digit` times ten to the power of `exponent`.
data Step { digit: Int, exponent: Int }

fn Step.times(self, count: Int) -> F64 { F64.from_decimal(count * @digit, @exponent) }

// Has a tick at each whole number of steps from `first` to `last`. `ends` has the values of those
// two, which are slow to work out and are needed for every sample.
pub type Scale { step: Step, first: Int, last: Int, pub readonly ends: Range, asked: Range }

// Lists the scales that cover the range in at most `max_steps` steps, the finest first. There are
// none if the range is at the very limits of floating point.
pub fn covering(range: Range, max_steps: Int) -> List<Scale> {
  magnitude = (range.high - range.low).log10().floor().to_int() else return []
  var scales = List<Scale>()
  for exponent in magnitude - 2..=magnitude + 1 {
    for digit in [1, 2, 5] {
      if with_step(range, Step { digit, exponent }) is some(scale) and scale.steps() <= max_steps {
        scales.push(scale)
      }
    }
  }

  scales
}

fn with_step(range: Range, step: Step) -> Scale? {
  size = step.times(1)
  if not (F64.smallest_normal() <= size <= F64.max_value()) { return none }

  // A value that passes a tick by a rounding error isn't worth another step.
  slack = 1e-6
  first = try (range.low / size + slack).floor().to_int()
  last = try (range.high / size - slack).ceil().to_int()
  ends = Range { low: step.times(first), high: step.times(last) }
  if not (ends.high - ends.low).is_finite() { return none }
  Scale { step, first, last, ends, asked: range }
}

pub fn Scale.steps(self) -> Int { @last - @first }

// The values that are drawn, which include any that the slack left just past an end.
pub fn Scale.window(self) -> Range {
  Range { low: min(@ends.low, @asked.low), high: max(@ends.high, @asked.high) }
}

// The number that's `part / whole` of the way along the axis, to a hundredth of a step.
pub fn Scale.number_at(self, part: Int, whole: Int) -> Text {
  hundredths = 100 * @first + (200 * @steps() * part + whole).floor_div(2 * whole)
  written([hundredths * @step.digit], @step.exponent - 2)[0]
}

// The exact number at each tick.
pub fn Scale.numbers(self) -> List<Text> {
  written(List.filled_by(@steps() + 1, index => (@first + index) * @step.digit), @step.exponent)
}

// Writes multiples of a power of ten. They all have exponents if that saves over two characters.
fn written(multiples: [Int], exponent: Int) -> List<Text> {
  plain = multiples.map(digits => plain_number(digits, exponent))
  short = multiples.map(digits => scientific_number(digits, exponent))
  if longest(short) + 2 < longest(plain) { short } else { plain }
}

fn longest(texts: [Text]) -> Int { texts.map(text => text.size).max() else 0 }

fn plain_number(digits: Int, exponent: Int) -> Text {
  if digits < 0 { return "-{plain_number(-digits, exponent)}" }
  if digits == 0 { return "0" }
  if exponent >= 0 { return "{digits}{"0".repeat(exponent)}" }
  padded = "{digits}".pad_start(1 - exponent, '0')
  with_point(padded, padded.size + exponent)
}

fn scientific_number(digits: Int, exponent: Int) -> Text {
  if digits < 0 { return "-{scientific_number(-digits, exponent)}" }
  if digits == 0 { return "0" }
  mantissa = "{digits}"
  "{with_point(mantissa, 1)}e{exponent + mantissa.size - 1}"
}

fn with_point(digits: Str, at: Int) -> Text {
  "{digits[..at]}.{digits[at..]}0".without_trailing_zeros()
}
