// A curve as it lies on the paper, and the rules for how near it may come to another.
import ./braille { Phrase }
import ./geometry { Point, Rect }
import ./stroke { Stretch, Stroke }
import ./style { Style }
import ./zone { Zone, near_stretches }

// `tangle` is where it first runs too close to itself for a long stretch. Another sheet wouldn't
// help with that, so the reader is warned.
pub data Track { label: Phrase, strokes: List<Stroke>, zone: Zone, tangle: Point? }

pub fn Track.new(label: Phrase, take strokes: List<Stroke>, plot: Rect, style: Style) -> Track {
  nearby = Zone.around(strokes, plot, style.line_spacing())
  Track { label, strokes, zone: nearby, tangle: first_tangle(strokes, plot, style) }
}

fn first_tangle(strokes: [Stroke], plot: Rect, style: Style) -> Point? {
  for index, stretches in zone.doubled_stretches(strokes, plot, style.line_spacing()) {
    long = stretches.first_where(stretch => stretch.length() > style.long_stretch) else continue
    return strokes[index].point_at(long.from)
  }

  none
}

// It takes only one of them to run long, as when a zigzag crowds a short piece of a straight line.
pub fn run_too_close(a: Track, b: Track, style: Style) -> Bool {
  a.runs_beside(b, style) or b.runs_beside(a, style)
}

fn Track.runs_beside(self, other: Track, style: Style) -> Bool {
  @strokes.any(stroke => {
    stretches = near_stretches(stroke, 0, style.line_spacing(), point => other.zone.has(point))
    stretches.any(stretch => stretch.length() > style.long_stretch)
  })
}

// A part of a track that's drawn. `stroke` is an index into its strokes.
pub data Piece { stroke: Int, stretch: Stretch }

// `breaks` has the middle of each part that's left out.
pub data Broken { pieces: List<Piece> = [], breaks: List<Point> = [] }

// Opens a break wherever the track is near another line, at least as long as the space between two
// dashes. Returns none if the breaks wouldn't be small: if one is a long stretch, as it can be
// across two lines, or they take most of a stroke.
pub fn Track.give_way(self, style: Style, is_near: fn(Point) -> Bool) -> Broken? {
  var broken = Broken {}
  for index, stroke in @strokes {
    gaps = near_stretches(stroke, style.dash_spacing(), style.line_spacing(), is_near)
    if gaps.is_empty() {
      broken.pieces.push(Piece { stroke: index, stretch: Stretch { from: 0, to: stroke.length() } })
      continue
    }

    if gaps.any(gap => gap.length() > style.long_stretch) { return none }
    if 2 * gaps.sum(gap => gap.length()) >= stroke.length() { return none }
    for gap in gaps { broken.breaks.push(stroke.point_at(gap.middle())) }
    for stretch in between(gaps, stroke.length()) {
      broken.pieces.push(Piece { stroke: index, stretch })
    }
  }

  broken
}

// What's left of a stroke without its gaps.
fn between(gaps: [Stretch], length: Int) -> List<Stretch> {
  var kept = List<Stretch>(), from = 0
  for gap in gaps {
    if gap.from > from { kept.push(Stretch { from, to: gap.from }) }
    from = gap.to
  }

  if length > from { kept.push(Stretch { from, to: length }) }
  kept
}
