import ./fixtures { track_of, with_dots_of }
import ./geometry { mm }

// A curve's corners, in millimeters, with a list for each part.
type Parts = List<List<(Int, Int)>>

// Inks the curves on one sheet, with lone dots that are 6 mm across.
fn inked(curves: [Parts]) -> List<Ink>? {
  sizes = with_dots_of(6)
  members = List.filled_by(curves.size, index => index)
  tracks = curves.map(parts => track_of(parts, sizes))
  for_sheet(members, tracks.map(each => each), sizes)
}

fn level(y: Int) -> Parts { [[(60, y), (160, y)]] }
fn dot(y: Int) -> Parts { [[(100, y)]] }

test "only lone dots take the size, whatever the texture of their curve's line" {
  inks = inked([40, 70, 100, 130].map(y => level(y) + dot(y + 15))) else panic("they're apart")
  for ink in inks {
    last = ink.lines.size - 1
    expect ink.lines[..last].all(line => line.width == mm) and ink.lines[last].width == 6 * mm
  }
}

test "a dot that lacks the gap from an earlier line or dot can't share its sheet" {
  expect inked([level(100), dot(106)]) is none
  expect inked([level(100), dot(107)]) is not none
  expect inked([dot(100), dot(109)]) is none
  expect inked([dot(100), dot(110)]) is not none
}

test "a line's break leaves the gap on both sides of an earlier dot" {
  inks = inked([dot(100), level(100)]) else panic("the break is small")
  ends = inks[1].lines.flat_map(line => line.points)
  nearest = ends.map(point => (point.x - 100 * mm).abs()).min() else panic("the line has ink")
  expect inks[1].breaks.size == 1 and 6500 < nearest <= 6900
}

test "a curve whose own dots fill the spaces between its dashes isn't dashed" {
  (y, is_dashed) = each((103, false), (105, true))
  row: Parts = List.filled_by(50, step => [(60 + 2 * step, y)])
  expect (inked([level(50), level(100) + row]) is not none) == is_dashed
}
