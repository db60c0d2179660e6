import ./fixtures { ten_by_ten, track_through, usual_style }

// Labels a level line from 60 to 160 mm across, and 100 mm down.
fn corner_among(rivals: [Track], name: Str = "ab") -> Point? {
  line = track_through([(60, 100), (160, 100)], name)
  whole = line.give_way(track.Obstacles {}, usual_style) else panic("nothing is near")
  axes = ten_by_ten()
  beside(
    line,
    whole.pieces,
    rivals.flat_map(rival => rival.strokes),
    axes.page,
    axes.plot,
    usual_style,
  )?.corner
}

test "a label goes at the right end of its curve" {
  expect corner_among([]) == Point { x: 163_500, y: 96_750 }
}

test "a label keeps to the side that's away from another curve" {
  expect corner_among([track_through([(60, 92), (200, 92)])]) == Point { x: 163_500, y: 103_500 }
}

test "nearness is judged by the raised dots, and not by the rest of a cell" {
  rival = track_through([(175, 60), (175, 140)])
  expect corner_among([rival], "a") == Point { x: 163_500, y: 96_750 }
  expect corner_among([rival], "⠈") != Point { x: 163_500, y: 96_750 }
}

test "a curve that's hemmed in on both sides has no place for a label" {
  expect corner_among([
    track_through([(45, 94), (200, 94)]),
    track_through([(45, 106), (200, 106)]),
  ]) is none
}

test "the margin has room beside a curve along the plot's edge" {
  axes = ten_by_ten()
  label = in_margin(track_through([(60, 100)]), axes.plot, usual_style)
  expect axes.page.has_room_for(label) and usual_style.printable().contains(label.bounds())
  expect label.bounds().left - axes.plot.right == 3500
}
