import ./fixtures { graph_of, request_for, ueb, usual_style }
import ./request { Request }
import ./scale { Range }

test "the guide says what's on each sheet, and why" {
  request = Request {
    ..request_for("t,f,falling line,g,far\n0,0,10,,99\n5,5,5,5,99\n10,10,0,,99"),
    title: "Lines",
    y_range: Range { low: 0.0, high: 10.0 },
  }

  expect write(graph.draw(request, ueb(), usual_style), 1, usual_style) == """
    Tactile graph: Lines
    Print on A4 paper, landscape, at 100 percent, with no margins. Fit to page would shrink the braille.
    Each sheet has its number in the top right corner.
    Lines are 1 mm wide, and at least 3 mm from other curves and 3 mm from braille.
    Where two curves meet, the one that's listed later has a break of at most 20 mm.

    The axes are the same on every sheet. A tick at zero is longer than the others.
    Along the bottom is t, with ticks at 0, 1, 2, 3, 4, 5, 6, 7, 8, 9, 10.
    Up the left side is y, with ticks at 0, 2, 4, 6, 8, 10.
    Places are given as (across, up), to a hundredth of the step between ticks.

    Sheet 1, in sheet-1.svg, has 2 curves.

    f: solid line.
    Its label, f, is in the right margin, level with 10.
    It runs from (0, 0) to (10, 10).
    It's highest at (10, 10) and lowest at (0, 0).

    falling line: dashed line.
    Its label, fl, is in the right margin, level with 0.
    It runs from (0, 10) to (10, 0).
    It's highest at (0, 10) and lowest at (10, 0).
    It has 1 break, at (5, 5).

    Sheet 2, in sheet-2.svg, has 1 curve.

    g: no line, just 1 dot.
    Its label, g, is at (5.15, 5).
    It's a single dot, at (5, 5).

    Warning: "far" is outside the axes, and isn't drawn.

    The key is also in braille, in key-1.svg.
    fl (⠋⠇) means falling line.

    """
}

// What the guide says of a curve after its label, on axes from 0 to 4.
fn course_of(rows: Str) -> List<Text> {
  drawn = graph_of(rows, end: 4.0)
  about_course(drawn.curves[0].track.strokes, drawn.curves[0].extent, drawn.axes)
}

const outside = "Some of it is outside the axes."

test "a line is cut off at any edge, even between two samples that are outside" {
  expect course_of("9,1 -9,1")[1..]
    == [outside, "It's cut off at (4, 1), (0, 1).", "Within the axes, it's level."]
  expect course_of("0,0 1,4 2,8")[2] == "It's cut off at (1, 4)."
  expect course_of("0,0 2,8 0,0")[2] == "It's cut off at (1, 4), (1, 4)."
}

test "a line that only touches the axes is cut off once" {
  expect course_of(each("0,8 2,4 4,8", "0,8 2,4", "2,4 4,8"))
    == ["It's a single dot, at (2, 4).", outside, "It's cut off at (2, 4)."]
}

test "a part that's wholly outside is mentioned, though no line is cut" {
  expect course_of("0,0 1,4 , 2,8 3,9")[1..]
    == [outside, "Within the axes, it's highest at (1, 4) and lowest at (0, 0)."]
  expect course_of("1,1 , 5,1") == ["It's a single dot, at (1, 1).", outside]
}

test "a sample that's put on the edge for rounding counts as inside" {
  expect course_of("-1e-9,0 2,4.00001 4,0")[1..] == ["It's highest at (2, 4) and lowest at (0, 0)."]
}

fn heights_of(rows: Str) -> Text { course_of(rows).last() else panic("a curve has a course") }

test "samples that are put on the edge are compared as she gave them" {
  expect heights_of("0,0 1,4.00001 2,4.00002 3,4 4,-1e-9")
    == "It's highest at (2, 4) and lowest at (4, 0)."
  expect heights_of("0,4 4,4.00001") == "It's level at this scale."
  expect heights_of(each("-9,4.00001 2,4.00001", "0,4.00001 2,4.00001 3,9", "9,0 4.00001,1 0,1"))
    == "Within the axes, it's level."
}

test "of equal heights, the first drawn is named, even where it's cut off" {
  expect heights_of(each("1,0 2,4 3,-0 4,4", "1,-0 2,4 3,0 4,4"))
    == "It's highest at (2, 4) and lowest at (1, 0)."
  expect heights_of("-1,3.3 2,0.1 5,3.3")
    == "Within the axes, it's highest at (0, 2.235) and lowest at (2, 0.1)."
  expect heights_of("5,3.3 2,0.1 -1,3.3")
    == "Within the axes, it's highest at (4, 2.235) and lowest at (2, 0.1)."
  expect heights_of("-1,0.1 1,0.5 2,0.3 3,2")
    == "Within the axes, it's highest at (3, 2) and lowest at (0, 0.3)."
}

test "a dot isn't called a line" {
  request = request_for("x,f,center\n0,0,\n5,0,5\n10,0,")
  guide = write(graph.draw(request, ueb(), usual_style), 0, usual_style)
  expect guide.contains("\ncenter: no line, just 1 dot.\n")
}

test "the guide names the curves that were parted" {
  request = request_for("x,f,g\n0,1,1\n1,1,1")
  guide = write(graph.draw(request, ueb(), usual_style), 0, usual_style)
  expect guide.ends_with("It's level.\nIt runs too close to share a sheet with: f.\n")
  expect guide.contains("It's level.\nIt runs too close to share a sheet with: g.\n")
}

test "a curve that's too close to itself gets a warning" {
  request = request_for("x,f\n0,0\n10,0\n0,0")
  expect warnings(graph.draw(request, ueb(), usual_style))
    == [`"f" runs too close to itself, from (9.9, 0); a narrower range may help`]
}
