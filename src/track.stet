// A curve as it lies on the paper, and the rules for how near it may come to another.
part proofs/track

import ./distance { are_within }
import ./braille { Phrase }
import ./geometry { Point, Rect }
import ./stroke { Stretch, Stroke }
import ./style { Style }
import ./zone { Zone, near_stretches, nearest_step, take_in }

// `tangle` is where it first runs too close to itself for a long stretch. Another sheet wouldn't
// help with that, so the reader is warned.
pub type Track {
  pub readonly label: Phrase,
  pub readonly strokes: List<Stroke>,
  pub readonly zone: Zone,
  pub readonly tangle: Point?,
}
  claim every stroke in @strokes { @zone.surrounds(stroke) }

// Whether the track's zone was made for the reader's gap.
pub spec fn Track.suits(self, style: Style) -> Bool {
  @zone.reach == style.line_gap + style.line_width
}

pub fn Track.new(label: Phrase, take strokes: List<Stroke>, plot: Rect, style: Style) -> Track {
  claim result.suits(style) and result.label == label

  nearby = Zone.around(strokes, plot, style.line_spacing())
  Track { label, strokes, zone: nearby, tangle: first_tangle(strokes, plot, style) }
}

fn first_tangle(strokes: [Stroke], plot: Rect, style: Style) -> Point? {
  for index, stretches in zone.doubled_stretches(strokes, plot, style.line_spacing()) {
    long = stretches.first_where(stretch => stretch.length() > style.long_stretch) else continue
    return strokes[index].point_at(long.from)
  }

  none
}

// Whether a long stretch of one curve leaves no more than the reader's gap to the other, all along
// it. This is the rule itself, with no zones or steps.
pub spec fn Track.shadows(self, other: Track, style: Style) -> Bool {
  opaque
  any stroke in @strokes {
    any to in 0..=stroke.length() {
      any from in 0..=to {
        to - from > style.long_stretch
          and other.stays_beside(stroke, from, to, style.line_gap + style.line_width)
      }
    }
  }
}

spec fn Track.stays_beside(self, other: Stroke, from: Int, to: Int, reach: Int) -> Bool {
  every at in from..=to { @passes_within(other.place(at), reach) }
}

spec fn Track.passes_within(self, point: Point, reach: Int) -> Bool {
  any stroke in @strokes {
    any at in 0..=stroke.length() { are_within(point, stroke.place(at), reach) }
  }
}

// It takes only one of them to run long, as when a zigzag crowds a short piece of a straight line.
pub fn run_too_close(a: Track, b: Track, style: Style) -> Bool {
  claim if a.suits(style) and b.suits(style) and (a.shadows(b, style) or b.shadows(a, style)) {
    result
  }

  a.runs_beside(b, style) or b.runs_beside(a, style)
}

fn Track.runs_beside(self, other: Track, style: Style) -> Bool {
  claim if other.suits(style) and @shadows(other, style) { result }

  @strokes.any(stroke => other.crowds(stroke, style))
}

fn Track.crowds(self, stroke: Stroke, style: Style) -> Bool {
  claim every to in 0..=stroke.length() {
    every from in 0..=to {
      if to - from > style.long_stretch and @stays_beside(stroke, from, to, @zone.reach) { result }
    }
  }

  stretches = near_stretches(stroke, [@zone], 0, style.line_spacing())
  prove every to in 0..=stroke.length() {
    every from in 0..=to {
      if @stays_beside(stroke, from, to, @zone.reach) {
        any stretch in stretches { stretch.from <= from and to <= stretch.to }
      }
    }
  } by {
    prove every at in from..=to { take_in(stretches, at, 1, stroke.length()) } by {
      step_is_in_zone(self, stroke, at)
    }

    one_stretch_has_all(stretches, from, to, stroke.length())
  }

  stretches.any(stretch => stretch.length() > style.long_stretch)
}

// A part of a track that's drawn. `stroke` is an index into its strokes.
pub data Piece { stroke: Int, stretch: Stretch }

// `breaks` has the middle of each part that's left out.
pub data Broken { pieces: List<Piece> = [], breaks: List<Point> = [] }

// Opens a break wherever the track is in another's zone, at least as long as the space between two
// dashes. Returns none if the breaks wouldn't be small: if one is a long stretch, as it can be
// across two lines, or they take most of a stroke.
pub fn Track.give_way(self, zones: [read Zone], style: Style) -> Broken? {
  var broken = Broken {}
  for index, stroke in @strokes {
    gaps = near_stretches(stroke, zones, style.dash_spacing(), style.line_spacing())
    if gaps.is_empty() {
      broken.pieces.push(Piece { stroke: index, stretch: Stretch { from: 0, to: stroke.length() } })
      continue
    }

    if gaps.any(gap => gap.length() > style.long_stretch) { return none }
    if 2 * gaps.sum(gap => gap.length()) >= stroke.length() { return none }
    for gap in gaps { broken.breaks.push(stroke.point_at(gap.middle())) }
    for stretch in between(gaps, stroke.length()) {
      broken.pieces.push(Piece { stroke: index, stretch })
    }
  }

  broken
}

// What's left of a stroke without its gaps.
fn between(gaps: [Stretch], length: Int) -> List<Stretch> {
  var kept = List<Stretch>(), from = 0
  for gap in gaps {
    if gap.from > from { kept.push(Stretch { from, to: gap.from }) }
    from = gap.to
  }

  if length > from { kept.push(Stretch { from, to: length }) }
  kept
}
