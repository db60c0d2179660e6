import ./fixtures { graph_of, usual_style, wanted_lines, with_dots_of }
import ./geometry { Point, mm }

// Draws curves on axes from 0 to 10.
fn ruled(
  rows: Str,
  level: Str,
  upright: Str = "",
  sizes: Style = usual_style,
  header: Str = "x,f",
) -> Graph {
  var drawn = graph_of(rows, sizes, header: header)
  add_lines(edit drawn, wanted_lines(level, upright), sizes)
  drawn
}

// Where the pieces of the first level line start and end, on the first sheet.
fn Graph.spans(self) -> List<(Int, Int)> {
  @sheets[0].rulings[0].map(line => (line.points[0].x, line.points[1].x))
}

test "a line is whole where nothing is near, even where it crosses another" {
  drawn = ruled("8,8 10,10", "0,5", "0,5")
  for index, line in drawn.references.drawn {
    expect drawn.sheets[0].rulings[index] is [whole]
      and whole.points == line.course(drawn.axes).points
  }
}

test "a line stops a gap short of a curve or a dot, rounded up by at most 0.4 mm" {
  drawn = ruled(each("5,10 5,0", "5,5 , 9,9"), "5")
  [(start, before), (after, end)] = drawn.spans() else panic("there's one break")
  expect start == drawn.axes.corner.x and end == drawn.axes.plot.right
  for distance in [drawn.axes.across(5.0) - before, after - drawn.axes.across(5.0)] {
    expect 3750 < distance <= 4150
  }
}

test "a line stops the same gap short of a large dot's edge" {
  drawn = ruled("5,5 , 9,9", "5", sizes: with_dots_of(6))
  [(_, before), (after, _)] = drawn.spans() else panic("there's one break")
  for distance in [drawn.axes.across(5.0) - before, after - drawn.axes.across(5.0)] {
    expect 6250 < distance <= 6650
  }
}

test "a line gives way to a curve at the edge, even between the axis and the plot" {
  drawn = ruled("0,0 0,10", "5")
  expect drawn.spans() is [(start, _)] and start > drawn.axes.across(0.0) + 3750
}

test "a line doesn't pass through a curve's break, or between its dashes" {
  sizes = Style { ..usual_style, line_gap: mm / 2, dash_gap: 6 * mm }
  drawn = ruled("0,,5 10,,5 5,0, 5,10,", "5", "ticks", sizes, header: "x,f,g")
  sheet = drawn.sheets[0]
  expect sheet.inks[1].breaks.size == 1 and sheet.inks[1].texture is :dashed
  expect drawn.spans().is_empty()
  y = drawn.axes.down(5.0)
  expect sheet.rulings.all(lines => lines.all(line => line.points[0].y < y or line.points[1].y > y))
}

test "a line stops a gap short of braille" {
  drawn = ruled("1,5 2,5", "5", header: "x,label")
  bounds = drawn.sheets[0].labels[0].bounds()
  [_, (start, _)] = drawn.spans() else panic("the curve and its label make one break")
  expect 3250 <= start - bounds.right <= 3650
}

test "a scrap between two breaks is left out" {
  expect ruled("5,0 5,10 5.6,10 5.6,0 10,0", "5").spans().size == 3
  expect ruled("5,0 5,10 5.5,10 5.5,0 10,0", "5").spans().size == 2
}

test "a break is never shorter than the gap between dashes" {
  drawn = ruled("5,0 5,10", "5", sizes: Style { ..usual_style, dash_gap: 15 * mm })
  expect drawn.spans() is [(_, before), (after, _)] and after - before - mm / 2 >= 15 * mm
}

test "a line gives way only to the curves of its own sheet" {
  drawn = ruled("0,5,5 5,5,5 10,5,10", "5", header: "x,f,g")
  expect drawn.sheets.map(sheet => sheet.rulings[0].size) == [0, 1]
}
