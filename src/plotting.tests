import ./fixtures { curve_of, ten_by_ten }
import ./scale { Range }

fn strokes_of(rows: Str) -> List<List<Point>> {
  plot(curve_of(rows), ten_by_ten()).strokes.map(stroke => stroke.points)
}

fn at(x: F64, y: F64) -> Point { ten_by_ten().point_of(Sample { x, y }) }

test "samples are joined in order, except across a missing value" {
  expect strokes_of("0,0 10,10 5,0") == [[at(0.0, 0.0), at(10.0, 10.0), at(5.0, 0.0)]]
  expect strokes_of("0,1 1,1 2, 3,4") == [[at(0.0, 1.0), at(1.0, 1.0)], [at(3.0, 4.0)]]
}

test "a curve stops where it leaves the plot, and starts again where it returns" {
  expect strokes_of("0,0 4,20 8,0")
    == [[at(0.0, 0.0), at(2.0, 10.0)], [at(6.0, 10.0), at(8.0, 0.0)]]
  expect strokes_of("-7,10 23,10") == [[at(0.0, 10.0), at(10.0, 10.0)]]
  expect strokes_of("-5,8 2,15").is_empty()
}

test "huge values are cut off in the right place" {
  expect strokes_of("1,1.7e308 3,-1.7e308") == [[at(2.0, 10.0), at(2.0, 0.0)]]
  expect strokes_of("0,0 2e300,1e300") == [[at(0.0, 0.0), at(10.0, 5.0)]]
}

test "a rounding error doesn't break a curve that runs along an edge" {
  expect strokes_of("0,10 5,10.000000000000002 10,10")
    == [[at(0.0, 10.0), at(5.0, 10.0), at(10.0, 10.0)]]
}

test "a value that has all but underflowed draws no stray line" {
  expect strokes_of("8,-5e-324 9,0") == [[at(8.0, 0.0), at(9.0, 0.0)]]
}

test "a sample that's a rounding error beyond the range of x counts toward that of y" {
  curve = curve_of("1.0000000000000002,7")
  expect clipping.heights_within(curve, Range { low: 0.0, high: 1.0 }).has(7.0)
}

test "any finite segment has finite extremes, or none" (values: [F64; 4]) {
  if not values.all(value => value.is_finite()) { return }
  [x1, y1, x2, y2] = values
  curve = Curve { name: "f", branches: [[Sample { x: x1, y: y1 }, Sample { x: x2, y: y2 }]] }
  Plotted { strokes, extent } = plot(curve, ten_by_ten())
  expect (extent.extremes is none) == strokes.is_empty()
  if extent.extremes is some(ends) {
    expect min(y1, y2) <= ends.lowest.y <= ends.highest.y <= max(y1, y2)
  }
}
