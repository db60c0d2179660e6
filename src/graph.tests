import random
import ./fixtures { graph_of, request_for, ueb, usual_style, with_dots_of }
import ./geometry { Point }
import ./labeling
import ./scale { Range }

fn drawn(request: Request) -> Graph { draw(request, ueb(), usual_style) }

const two_lines = "x,rising line,g\n0,0,100\n10,10,100"

test "long names and captions move into the key" {
  graph = drawn(Request { ..request_for(two_lines), title: "very ".repeat(10) + "long" })
  expect graph.key.entries.map(entry => entry.abbreviation.print) == ["rl", "vv"]
  labels = graph.sheets[0].page.labels.map(label => label.phrase.print)
  expect labels[0] == "vv" and labels.last_items(2) == ["rl", "g"]
}

test "the y axis fits what's within the range of x" {
  request = Request { ..request_for("x,f\n0,0\n100,100"), x_range: Range { low: 2.0, high: 5.0 } }
  expect drawn(request).axes.y.ends == Range { low: 2.0, high: 5.0 }
}

test "a curve outside the axes is on no sheet, and a graph of none is refused" {
  request = request_for(two_lines)
  low = drawn(Request { ..request, y_range: Range { low: 0.0, high: 10.0 } })
  expect low.sheets.map(sheet => sheet.members) == [[0]]
  expect drawn(Request { ..request, y_range: Range { low: 20.0, high: 30.0 } }) fails AllOutside {}

  expect drawn(Request { ..request, x_range: Range { low: 20.0, high: 30.0 } }) fails AllOutside {}
}

test "two curves can't have names that feel the same" {
  expect drawn(request_for("x,f,⠋\n0,1,2")) fails naming.SameName { first: "f", second: "⠋" }
  expect drawn(request_for("x,f,f\u{a0}\n0,1,2")) fails naming.SameName { first: "f", second: "f" }
}

test "an abbreviation doesn't feel like a name that ends in a blank cell" {
  graph = drawn(request_for("x,damped sine,ds\u{2800}\n0,1,2"))
  expect graph.curves.map(curve => curve.track.label.print) == ["da", "ds"]
}

test "an abbreviation doesn't feel like the title or the name of an axis" {
  graph = drawn(Request { ..request_for("ds,damped sine\n0,1"), title: "da", y_name: "dm" })
  expect graph.curves[0].track.label.print == "dp"
}

test "any finite samples are drawn, unless no axis could be numbered for them" (values: [F64; 6]) {
  if not values.all(value => value.is_finite()) { return }
  [x1, x2, f1, f2, g1, g2] = values
  graph = drawn(
    request_for("x,f,g\n{x1},{f1},{g1}\n{x2},{f2},{g2}")
  ) catch axes.Unnumberable { .. } {
    expect values.any(value => value.abs() > 1e300 or 0.0 < value.abs() < 1e-290)
    return
  }

  expect graph.sheets.flat_map(sheet => sheet.members) == [0, 1]
}

type Halves = Int where 0 <= it <= 2

fn points_in_unit_square(rows: Str) -> List<List<Point>> {
  graph_of(rows, end: 1.0).curves[0].track.strokes.map(stroke => stroke.points)
}

test "rounding errors in the samples don't change what's drawn" (corners: [(Halves, Halves); 4]) {
  // These are the last digit of a double, of a single and of a number that has underflowed.
  error = each(2e-16, 1.2e-7, 5e-324) * each(-1.0, 1.0)
  var exact = "", noisy = ""
  for index, (across, up) in corners {
    (x, y) = (F64(across) / 2.0, F64(up) / 2.0)
    nudge = if index % 2 == 0 { error } else { 0.0 }
    exact.add("{x},{y} ")
    noisy.add("{x + nudge},{y + nudge} ")
  }

  expect points_in_unit_square(noisy) == points_in_unit_square(exact)
}

test "the plot shrinks only if a large dot is near its edge" {
  (rows, shrinks) = each(
    ("0,0\n10,10", false),
    ("0,0\n10,10\n\n1,9", false),
    ("0.1,5", true),
    ("9.9,5", true),
    ("5,0.1", true),
    ("5,9.9", true),
  )
  usual = graph_of(rows).axes.plot
  plot = graph_of(rows, with_dots_of(10)).axes.plot
  expect usual.contains(plot) and (plot != usual) == shrinks
}

test "a label in the margin keeps the gap from a large dot in the plot's corner" {
  sizes = with_dots_of(10)
  graph = graph_of("10,10", sizes)
  bounds = labeling.in_margin(graph.curves[0].track, graph.axes, sizes).bounds()
  expect bounds.left - graph.axes.plot.right == 8000 and sizes.printable().contains(bounds)
}

// From the nearest raised dot of the first curve's label to that curve's nearest line.
fn distance_to_own_line(graph: Graph) -> Int {
  sheet = graph.sheets[0]
  var distances = List<Int>()
  for stroke in graph.curves[sheet.members[0]].track.strokes {
    for i in 1..stroke.points.size {
      for dot in sheet.labels[0].dots() {
        distances.push(dot.distance_to_segment(stroke.points[i - 1], stroke.points[i]))
      }
    }
  }

  distances.min() else panic("the curve has a line")
}

test "a label goes by its curve's line, and not by a dot that's further right" {
  expect distance_to_own_line(drawn(request_for("x,f\n0,0\n5,5\n\n7,1\n\n10,9"))) <= 15_000
}

type Tick = Int where 0 <= it <= 10

// Dots that repeat are many parts, but take no more room, so there's always some beside the line.
test "wherever a curve's dots are, its label is beside its line" (places: [(Tick, Tick); 5]) {
  if places[0] == places[1] { return }
  row = places.map(((x, y)) => "{x},{y}\n")
  rows = "{row[2]}\n{row[0]}{row[1]}\n" + "{row[3]}\n{row[4]}\n".repeat(each(1, 101))
  expect distance_to_own_line(graph_of(rows, with_dots_of(each(1, 4)))) <= 15_000
}

test "a scribble's label is beside it, though nearly all of its length has no room" {
  var rng = random.new(each(0..3)), rows = ""
  for _ in 0..1000 { rows.add("{5.0 * rng.float()},{10.0 * rng.float()}\n") }
  expect distance_to_own_line(graph_of(rows + each("", "\n10,9"))) <= 15_000
}

type Gap = Int where 100 <= it <= 100_000

test "with any gaps, the layout fits or says that there's no room" (
  paper: style.Paper,
  is_portrait: Bool,
  gaps: [Gap; 5],
) {
  [line_width, line_gap, dash_gap, braille_gap, long_stretch] = gaps
  sizes = Style { paper, is_portrait, line_width, line_gap, dash_gap, braille_gap, long_stretch }
  graph = draw(
    request_for("x,f,going down\n0,0,1\n1,1,0"),
    ueb(),
    sizes,
  ) catch style.NoRoom { .. } {
    return
  }

  expect graph.sheets.flat_map(sheet => sheet.members) == [0, 1]
}

type DotSize = Int where 100 <= it <= 10_000
type SmallGap = Int where 100 <= it <= 12_000

test "dots on every edge are whole, and keep the gap from the axes" (
  paper: style.Paper,
  widths: [DotSize; 2],
  gaps: [SmallGap; 2],
) {
  (line_width, size) = (min(widths[0], widths[1]), max(widths[0], widths[1]))
  [line_gap, braille_gap] = gaps
  sizes = Style { ..usual_style, paper, line_width, line_gap, braille_gap, given_dot_size: size }
  graph = graph_of("0,0\n\n0,10\n\n10,10\n\n10,0", sizes)
  dots = graph.sheets[0].inks[0].lines
  expect dots.size == 4
  for dot in dots {
    center = dot.points[0]
    expect dot.width == size and sizes.printable().grown(-size / 2).has(center)
    for line in graph.axes.page.lines {
      for i in 1..line.points.size {
        distance = center.distance_to_segment(line.points[i - 1], line.points[i])
        expect 2 * distance >= 2 * line_gap + size + line_width
      }
    }
  }
}
