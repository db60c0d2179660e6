import ./fixtures { ten_by_ten, usual_style }

test "each number is centered on its tick, where samples of that value go" {
  axes = ten_by_ten()
  expect axes.page.labels.map(label => label.phrase.print).join(" ")
    == "Graph y x 0 1 2 3 4 5 6 7 8 9 10 0 2 4 6 8 10"
  point = axes.point_of(Sample { x: 3.0, y: 8.0 })
  (three, eight) = (axes.page.labels[6].bounds(), axes.page.labels[18].bounds())
  expect (three.left + three.right) / 2 == point.x and (eight.top + eight.bottom) / 2 == point.y
  expect axes.page.lines.any(line => line.points.all(end => end.x == point.x))
  expect axes.page.lines.any(line => line.points.all(end => end.y == point.y))
}

test "on any paper, the axes keep a full gap from the plot, and the braille can be printed" {
  gap = each(100, 3 * mm, 12_345)
  sizes = Style {
    ..usual_style,
    paper: each(style.Paper.all),
    is_portrait: each(false, true),
    line_width: each(333, 9 * mm),
    line_gap: gap,
    braille_gap: gap,
  }

  axes = ten_by_ten(sizes)
  expect axes.page.labels.all(label => sizes.printable().contains(label.bounds()))
  for line in axes.page.lines {
    for i in 1..line.points.size {
      expect axes.plot.is_clear_of(line.points[i - 1], line.points[i], gap + sizes.line_width)
    }
  }
}

test "gaps that leave no room are refused" {
  expect ten_by_ten(Style { ..usual_style, braille_gap: 60 * mm }) fails NoRoom { .. }
}
