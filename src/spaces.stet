// Measures the white paper between a curve's dashes. They're cut by distance along the line, so
// their spaces close up where it's jagged, or goes back over itself.
import ./geometry { Point, Rect }
import ./page { Line }
import ./style { Style }
import ./track { Piece }

// Whether more than half of the spaces can be felt, if there are any. There's a line for each mark.
pub fn are_mostly_open(marks: [Piece], lines: [Line], style: Style) -> Bool {
  var middles = List<Point>()
  for i in 1..marks.size {
    // A longer space is a break, and no part of the texture.
    length = marks[i].stretch.from - marks[i - 1].stretch.to
    if marks[i].stroke != marks[i - 1].stroke or length > 2 * style.dash_spacing() { continue }
    end = lines[i - 1].points.last() else panic("a line has points")
    middles.push(end.toward(lines[i].points[0], 1, 2))
  }

  // Any bend takes a little from a space, so a tenth of the gap is let go.
  white = style.dash_gap * 9 / 10
  middles.is_empty() or 2 * count_clear(middles, lines, white) > middles.size
}

// How many of the points are the center of a circle of white paper that's `white` across. They're
// kept in the squares of a grid, so that a segment is only compared with those around it.
fn count_clear(points: [Point], lines: [Line], white: Int) -> Int {
  side = lines.map(line => (line.width + white) / 2).max() else return points.size
  var clear = points.group_by(point => (point.x / side, point.y / side))
  for line in lines {
    reach = (line.width + white) / 2
    for i in 1..line.points.size {
      (from, to) = (line.points[i - 1], line.points[i])
      around = Rect {
        left: min(from.x, to.x),
        top: min(from.y, to.y),
        right: max(from.x, to.x),
        bottom: max(from.y, to.y),
      }.grown(reach)

      for column in around.left / side..=around.right / side {
        for row in around.top / side..=around.bottom / side {
          edit square = clear.get((column, row)) else continue
          square.retain(
            point => not around.has(point) or point.distance_to_segment(from, to) >= reach
          )
        }
      }
    }
  }

  clear.values().sum(square => square.size)
}
