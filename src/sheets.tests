import ./fixtures { ten_by_ten, track_through, ueb, usual_style }
import ./geometry { Point, mm }
import ./page { Line }
import ./stroke { Stroke }

fn arranged(tracks: [Track]) -> List<Sheet> {
  arrange(tracks.map(each => each), ten_by_ten(), ueb(), usual_style)
}

fn level_lines(heights: [Int]) -> List<List<Int>> {
  arranged(heights.map(y => track_through([(45, y), (250, y)]))).map(sheet => sheet.members)
}

test "a curve goes on the first sheet where it's clear of the others" {
  expect level_lines([50, 52, 100, 102]) == [[0, 2], [1, 3]]
  expect level_lines([50, 50, 50]) == [[0], [1], [2]]
}

test "a sheet has no more curves than textures, or than can be labeled" {
  expect level_lines([50, 70, 90, 110, 130]) == [[0, 1, 2, 3], [4]]
  expect level_lines([100, 106, 112]) == [[0, 1], [2]]
}

test "the later curve gets the next texture, and the break" {
  sheets = arranged([track_through([(60, 50), (160, 150)]), track_through([(60, 150), (160, 50)])])
  expect sheets.size == 1
  expect sheets[0].inks.map(each => (each.texture, each.breaks.size)) == [(:solid, 0), (:dashed, 1)]
}

test "a curve that's too short for a texture gets a sheet where it can be solid" {
  line = track_through([(45, 50), (250, 50)])
  expect arranged([line, track_through([(100, 100), (115, 100)])]).size == 1
  expect arranged([line, track_through([(100, 100), (114, 100)])]).size == 2
  expect arranged([line, track_through([(100, 100)])]).size == 1
}

test "a curve that fills in its own dashes gets a sheet where it can be solid" {
  line = track_through([(45, 50), (250, 50)])
  lap: List<(Int, Int)> = [(100, 100), (150, 100), (150, 130), (100, 130)]
  expect arranged([line, track_through(lap + [(100, 100)])]).size == 1
  expect arranged([line, track_through(lap + lap + lap + [(100, 100)])]).size == 2

  jagged = List.filled_by(100, step => (100 + step, 100 + step % 2))
  expect arranged([line, track_through(jagged)]).size == 2
}

type Shape = line | one_dot | two_dots | line_and_dot

fn Shape.track_at(self, y: Int) -> Track {
  spans: List<(Int, Int)> = match self {
    :line => [(45, 250)]
    :one_dot => [(250, 250)]
    :two_dots => [(45, 45), (250, 250)]
    :line_and_dot => [(45, 200), (250, 250)]
  }

  strokes = spans.map(((from, to)) => Stroke([Point { x: from * mm, y }, Point { x: to * mm, y }]))
  Track(ueb().translate("a"), strokes, ten_by_ten().plot, usual_style)
}

// Several dots can't carry a texture, so they come first on a sheet. The third curve is dotted.
test "dots move a curve to another sheet only if it would be a dotted line" {
  shapes = [each(Shape.all), each(Shape.all), each(Shape.all), each(Shape.all), Shape.line]
  var expected = List<List<Int>>()
  for index, shape in shapes {
    at = expected.find_where(members => match shape {
      :two_dots => false
      :one_dot => members.size < 4
      :line | :line_and_dot =>
        members.size < 4 and not (members.size == 2 and shapes[members[0]] is :two_dots)
    })

    if at is some(sheet) { expected[sheet].push(index) } else { expected.push([index]) }
  }

  tracks = List.filled_by(shapes.size, index => shapes[index].track_at((40 + 22 * index) * mm))
  expect arranged(tracks).map(sheet => sheet.members) == expected
}

type Coordinate = Int where 0 <= it <= 12

// Points every half millimeter along some lines.
fn ink_of(lines: [Line]) -> List<Point> {
  var points = List<Point>()
  for line in lines {
    stroke = Stroke(line.points)
    for (_, point) in stroke.walk(500) { points.push(point) }
  }

  points
}

// This measures the ink itself, point against point, and doesn't use zones.
test "two curves that share a sheet keep the gap, and aren't close for long" (
  corners: [(Coordinate, Coordinate); 6],
) {
  in_mm = corners.map(((x, y)) => (60 + 7 * x, 60 + 7 * y))
  tracks: List<Track> = [track_through(in_mm[..3]), track_through(in_mm[3..])]
  [sheet] = arranged(tracks) else return
  lines = sheet.page.lines[ten_by_ten().page.lines.size..]
  solid = ink_of(lines[..1])
  expect lines.size > 1
  expect ink_of(lines[1..]).all(point => solid.all(other => point.distance_to(other) >= 4000))

  var last_clear = 0
  for (distance, point) in tracks[1].strokes[0].walk(500) {
    if solid.all(other => point.distance_to(other) >= 4000) { last_clear = distance }
    expect distance - last_clear <= usual_style.long_stretch + 500
  }
}

type Wobble = Int where 0 <= it <= 3000
type Pace = Int where 300 <= it <= 3000
type Passes = Int where 1 <= it <= 3

// The widest white space that's centered between one mark and the next.
fn white_after(index: Int, lines: [Line], ink: [Point]) -> Int {
  end = lines[index].points.last() else panic("a line has points")
  middle = end.toward(lines[index + 1].points[0], 1, 2)
  nearest = ink.map(point => point.distance_to(middle)).min() else panic("there's ink")
  2 * nearest - usual_style.line_width
}

test "most of the spaces in a texture are white paper, however its curve wanders" (
  wobble: Wobble,
  pace: Pace,
  passes: Passes,
) {
  var points = List<Point>()
  for pass in 0..passes {
    way = List.filled_by(50_000 / pace, step => Point {
      x: 100_000 + step * pace,
      y: 150_000 + step % 2 * wobble,
    })

    points.append(if pass % 2 == 0 { way } else { way.reversed() })
  }

  var tracks = [50, 70, 90].first_items(each(1..=3)).map(y => track_through([(45, y), (250, y)]))
  tracks.push(Track(ueb().translate("w"), [Stroke(points)], ten_by_ten().plot, usual_style))
  [sheet] = arranged(tracks) else {
    expect passes > 1 or 10 * wobble > pace
    return
  }

  lines = sheet.inks[tracks.size - 1].lines
  ink = ink_of(lines)
  spaces = List.filled_by(lines.size - 1, index => white_after(index, lines, ink))
  expect 2 * spaces.count(white => white >= 1800) > spaces.size
}
