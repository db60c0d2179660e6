import ./breaks
import ./fixtures { ten_by_ten, track_of, track_through, usual_style, with_dots_of }

// Where the label goes, if the whole of the curve has ink.
fn corner_beside(curve: Track, rivals: [Stroke], sizes: Style = usual_style) -> Point? {
  whole = breaks.give_way(curve, breaks.Obstacles {}, sizes) else panic("nothing is near")
  axes = ten_by_ten()
  beside(curve, whole.pieces, rivals, axes.page, axes.plot, sizes)?.corner
}

// Labels a level line from 60 to 160 mm across, and 100 mm down.
fn corner_among(rivals: [Track], name: Str = "ab") -> Point? {
  line = track_through([(60, 100), (160, 100)], name)
  corner_beside(line, rivals.flat_map(rival => rival.strokes))
}

test "a label goes at the right end of its curve" {
  expect corner_among([]) == Point { x: 163_500, y: 96_750 }
}

test "a label keeps to the side that's away from another curve" {
  expect corner_among([track_through([(60, 92), (200, 92)])]) == Point { x: 163_500, y: 103_500 }
}

test "nearness is judged by the raised dots, and not by the rest of a cell" {
  rival = track_through([(175, 60), (175, 140)])
  expect corner_among([rival], "a") == Point { x: 163_500, y: 96_750 }
  expect corner_among([rival], "⠈") != Point { x: 163_500, y: 96_750 }
}

test "a curve that's hemmed in on both sides has no place for a label" {
  expect corner_among([
    track_through([(45, 94), (200, 94)]),
    track_through([(45, 106), (200, 106)]),
  ]) is none
}

test "a label goes by a dot only if there's no room beside the line" {
  curve = track_of([[(60, 100), (160, 100)], [(200, 140)]], usual_style)
  rivals = track_of([[(45, 94), (200, 94)], [(45, 106), (200, 106)]], usual_style).strokes
  (count, corner) =
    each((1, Point { x: 163_500, y: 103_500 }), (2, Point { x: 203_500, y: 136_750 }))
  expect corner_beside(curve, rivals[..count]) == corner
}

// Labels a dot that's 9 mm across, at 100 mm each way.
fn corner_beside_dot(rival: [List<(Int, Int)>]) -> Point? {
  sizes = with_dots_of(9)
  corner_beside(track_of([[(100, 100)]], sizes, "l"), track_of(rival, sizes).strokes, sizes)
}

const right_of_dot = Point { x: 107_500, y: 96_750 }

test "a label keeps the gap from a large dot's edge" {
  expect corner_beside_dot([]) == right_of_dot
}

// The label's cell ends at 111.5 mm, and there's 3 mm of white between it and its own dot.
test "a label's own dot and another curve's are both judged by their edges" {
  expect corner_beside_dot([[(119, 60), (119, 140)]]) == right_of_dot
  expect corner_beside_dot([[(117, 60), (117, 140)]]) != right_of_dot
  expect corner_beside_dot([[(123, 100)]]) == right_of_dot
  expect corner_beside_dot([[(121, 100)]]) != right_of_dot
}

test "the margin has room beside a curve along the plot's edge" {
  axes = ten_by_ten()
  label = in_margin(track_through([(60, 100)]), axes, usual_style)
  expect axes.page.has_room_for(label) and usual_style.printable().contains(label.bounds())
  expect label.bounds().left - axes.plot.right == 3500
}
