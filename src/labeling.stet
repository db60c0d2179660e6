// Finds a place for a curve's label, where it can't be taken for another curve's.
import ./braille { Label, Phrase, cell_height }
import ./geometry { Point, Rect, mm }
import ./page { Page }
import ./stroke { Stroke }
import ./style { Style }
import ./track { Piece, Track }

// About how many places along a curve are tried.
const max_anchors = 100

// The sides of a place on which a label is tried, beginning with the right.
const sides = [(1, 0), (1, -1), (1, 1), (0, -1), (0, 1), (-1, -1), (-1, 1), (-1, 0)]

// Looks beside the pieces that have ink, from right to left. `rivals` are the strokes of the
// sheet's other curves, which have to be further from the label's raised dots than its own, by a
// line gap.
pub fn beside(
  track: Track,
  pieces: [Piece],
  rivals: [Stroke],
  page: Page,
  plot: Rect,
  style: Style,
) -> Label? {
  claim if result is some(label) { label.phrase == track.label }

  // Any further out, it could be read as part of an axis.
  room = Rect { ..plot.grown(cell_height / 2), left: plot.left, right: style.printable().right }
  places = anchors(track, pieces)
  for slack in [0, 2 * mm] {
    for anchor in places {
      for side in sides {
        label = label_near(anchor, side, style.label_spacing() + slack, track.label)
        bounds = label.bounds()
        if room.contains(bounds)
            and is_clear_of(bounds, rivals, distance_from_dots(label, anchor) + style.line_gap)
            and is_clear_of(bounds, track.strokes, style.label_spacing())
            and page.has_room_for(label) {
          return label
        }
      }
    }
  }

  none
}

// A curve that has a sheet to itself can always be labeled in the column right of the plot.
pub fn in_margin(track: Track, plot: Rect, style: Style) -> Label {
  Label {
    corner: Point { x: plot.right + style.label_spacing(), y: plot.top },
    phrase: track.label,
  }
}

fn anchors(track: Track, pieces: [Piece]) -> List<Point> {
  step = max(2 * mm, pieces.sum(piece => piece.stretch.length()) / max_anchors)
  var points = List<Point>()
  for from_end in 0..pieces.size by pieces.size / max_anchors + 1 {
    Piece { stroke, stretch } = pieces[pieces.size - 1 - from_end]
    for at in stretch.from..stretch.to by step { points.push(track.strokes[stroke].point_at(at)) }
    points.push(track.strokes[stroke].point_at(stretch.to))
  }

  points.sorted_by(point => -point.x)
}

fn label_near(anchor: Point, side: (Int, Int), distance: Int, phrase: Phrase) -> Label {
  corner = Point {
    x: anchor.x + offset(side.0, distance, phrase.width()),
    y: anchor.y + offset(side.1, distance, cell_height),
  }

  Label { corner, phrase }
}

// Where something of this size starts, to be before a point, centered on it or after it.
fn offset(side: Int, distance: Int, size: Int) -> Int {
  if side < 0 { -distance - size } else if side == 0 { -size / 2 } else { distance }
}

// From the edge of the nearest raised dot, rounded up. A finger doesn't feel the rest of a cell.
fn distance_from_dots(label: Label, point: Point) -> Int {
  nearest = label.dots().map(dot => dot.distance_to(point)).min() else panic("a name has a dot")
  nearest + 1 - braille.dot_radius
}

// Unlike the page's own test, this also counts the breaks and the spaces between dashes.
fn is_clear_of(bounds: Rect, strokes: [Stroke], margin: Int) -> Bool {
  for stroke in strokes {
    for index, point in stroke.points {
      if not bounds.is_clear_of(stroke.points[max(index - 1, 0)], point, margin) { return false }
    }
  }

  true
}
