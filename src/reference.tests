import ./fixtures { ten_by_ten, usual_style, wanted_lines }
import ./samples { Sample }

fn placed(level: Str, upright: Str = "") -> References {
  place(wanted_lines(level, upright), ten_by_ten(), usual_style)
}

fn names(lines: [Reference]) -> Text { lines.map(line => line.name()).join(", ") }

test "a list has finite numbers and the word ticks, and nothing else" {
  expect LineList.read("-1,ticks,.5,2e3,ticks")?.text() == "-1,.5,2e3,ticks"
  expect LineList.read(each("", "1,,2", "1,", "1, 2", "1;2", "tick", "inf", "nan", "1e999")) is none
}

test "a repeated value is one line, written as it was first typed" {
  expect names(placed("5.0,0,5,-0,50e-1", "5").drawn) == "y = 5.0, y = 0, x = 5"
}

test "a tick that's also given by number is one line, which counts as numbered" {
  lines = placed(each("ticks,8.0,2", "8.0,ticks,2", "8.0,2,ticks"))
  expect names(lines.in_order()) == "y = 0, y = 2, y = 4, y = 6, y = 8.0, y = 10"
  expect names(lines.drawn.filter(line => line.is_numbered)) == "y = 8.0, y = 2"
}

test "the edge counts as inside, as it does for samples" {
  lines = placed("-1e-5,10.001,10,1e308", "-0.001,0,10.00001")
  expect names(lines.drawn) == "y = -1e-5, y = 10, x = 0, x = 10.00001"
  expect names(lines.outside) == "y = 10.001, y = 1e308, x = -0.001"
}

test "a line runs from its axis to the far side of the plot" {
  axes = ten_by_ten()
  [level, upright] = placed("8", "3").drawn.map(line => line.course(axes)) else panic("two lines")
  Point { x, y } = axes.point_of(Sample { x: 3.0, y: 8.0 })
  corner = axes.page.lines[0].points[1]
  expect level.points == [Point { ..corner, y }, Point { x: axes.plot.right, y }]
  expect upright.points == [Point { ..corner, x }, Point { x, y: axes.plot.top }]
}

test "parallel lines need the line gap between them, and a refusal names both" {
  expect placed("1.01,7,1") fails TooClose { first: "y = 1", second: "y = 1.01" }
  expect placed("", "ticks,2.9") fails TooClose { first: "x = 2.9", second: "x = 3" }
  expect placed("50,50.01").outside.size == 2

  // The gap is 3 mm of white, and each line is half a millimeter wide.
  micrometer = 10.0 / F64(ten_by_ten().plot.height())
  expect placed("0,{3500.0 * micrometer}").drawn.size == 2
  expect placed("0,{3499.0 * micrometer}") fails TooClose { .. }
}
