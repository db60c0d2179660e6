// Finds a place for a curve's label, where it can't be taken for another curve's.
import ./axes { Axes }
import ./braille { Label, Phrase, cell_height }
import ./geometry { Point, Rect, mm }
import ./page { Page }
import ./stroke { Stroke }
import ./style { Style }
import ./track { Piece, Track }

// About how many places along a curve are tried.
const max_anchors = 100

// The sides of a place on which a label is tried, beginning with the right.
const sides = [(1, 0), (1, -1), (1, 1), (0, -1), (0, 1), (-1, -1), (-1, 1), (-1, 0)]

// Looks beside the pieces that have ink, from right to left, and by lone dots only if the lines
// have no room. `rivals` are the strokes of the sheet's other curves, which have to be further from
// the label's raised dots than its own, by a line gap.
pub fn beside(
  track: Track,
  pieces: [Piece],
  rivals: [Stroke],
  page: Page,
  plot: Rect,
  style: Style,
) -> Label? {
  claim if result is some(label) { label.phrase == track.label }

  lines = pieces.filter(piece => not track.strokes[piece.stroke].is_dot())
  dots = pieces.filter(piece => track.strokes[piece.stroke].is_dot())
  first_clear(track, anchors(track, lines, style), rivals, page, plot, style)
    else first_clear(track, outermost(track, lines), rivals, page, plot, style)
    else first_clear(track, anchors(track, dots, style), rivals, page, plot, style)
}

fn first_clear(
  track: Track,
  places: [Anchor],
  rivals: [Stroke],
  page: Page,
  plot: Rect,
  style: Style,
) -> Label? {
  claim if result is some(label) { label.phrase == track.label }

  // Any further out, it could be read as part of an axis.
  room = Rect { ..plot.grown(cell_height / 2), left: plot.left, right: style.printable().right }
  for slack in [0, 2 * mm] {
    for anchor in places {
      distance = style.label_spacing() + anchor.overhang + slack
      for side in sides {
        label = label_near(anchor.point, side, distance, track.label)
        bounds = label.bounds()
        if room.contains(bounds)
            and is_clear_of(
              bounds,
              rivals,
              distance_from_dots(label, anchor) + style.line_gap,
              style,
            )
            and is_clear_of(bounds, track.strokes, style.label_spacing(), style)
            and page.has_room_for(label) {
          return label
        }
      }
    }
  }

  none
}

// A curve that has a sheet to itself can always be labeled in the column right of the plot.
pub fn in_margin(track: Track, axes: Axes, style: Style) -> Label {
  Label {
    corner: Point { x: axes.plot.right + axes.overhang + style.label_spacing(), y: axes.plot.top },
    phrase: track.label,
  }
}

// A place on a curve. Its ink reaches `overhang` further from there than a line's would.
data Anchor { point: Point, overhang: Int }

fn overhang_of(stroke: Stroke, style: Style) -> Int {
  if stroke.is_dot() { style.dot_overhang() } else { 0 }
}

fn anchors(track: Track, pieces: [Piece], style: Style) -> List<Anchor> {
  step = max(2 * mm, pieces.sum(piece => piece.stretch.length()) / max_anchors)
  var places = List<Anchor>()
  for from_end in 0..pieces.size by pieces.size / max_anchors + 1 {
    Piece { stroke: index, stretch } = pieces[pieces.size - 1 - from_end]
    stroke = track.strokes[index]
    overhang = overhang_of(stroke, style)
    for at in stretch.from..stretch.to by step {
      places.push(Anchor { point: stroke.point_at(at), overhang })
    }

    places.push(Anchor { point: stroke.point_at(stretch.to), overhang })
  }

  places.sorted_by(anchor => -anchor.point.x)
}

// The place that's furthest toward each side. All of a dense line's anchors can be deep inside it,
// but no part of it is beyond these.
fn outermost(track: Track, lines: [Piece]) -> List<Anchor> {
  points = lines.flat_map(piece => track.strokes[piece.stroke].points_in(piece.stretch))
  sides.filter_map(((across, down)) => {
    point = try points.max_by(corner => across * corner.x + down * corner.y)
    Anchor { point, overhang: 0 }
  })
}

fn label_near(anchor: Point, side: (Int, Int), distance: Int, phrase: Phrase) -> Label {
  corner = Point {
    x: anchor.x + offset(side.0, distance, phrase.width()),
    y: anchor.y + offset(side.1, distance, cell_height),
  }

  Label { corner, phrase }
}

// Where something of this size starts, to be before a point, centered on it or after it.
fn offset(side: Int, distance: Int, size: Int) -> Int {
  if side < 0 { -distance - size } else if side == 0 { -size / 2 } else { distance }
}

// From the edge of the nearest raised dot, rounded up. A finger doesn't feel the rest of a cell.
fn distance_from_dots(label: Label, anchor: Anchor) -> Int {
  nearest =
    label.dots().map(dot => dot.distance_to(anchor.point)).min() else panic("a name has a dot")
  nearest + 1 - braille.dot_radius - anchor.overhang
}

// Unlike the page's own test, this also counts the breaks and the spaces between dashes. The
// margin is from the center of a line, and grows for a wider dot.
fn is_clear_of(bounds: Rect, strokes: [Stroke], line_margin: Int, style: Style) -> Bool {
  for stroke in strokes {
    margin = line_margin + overhang_of(stroke, style)
    for index, point in stroke.points {
      if not bounds.is_clear_of(stroke.points[max(index - 1, 0)], point, margin) { return false }
    }
  }

  true
}
