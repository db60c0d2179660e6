// A curve as it lies on the paper, and the rules for how near it may come to another.
part proofs/track

import ./braille { Phrase }
import ./clearance { Clearance }
import ./distance { are_within }
import ./geometry { Point, Rect }
import ./stroke { Kind, Stretch, Stroke }
import ./style { Style }
import ./warnings { Warnings }
import ./zone { Zone, are_in_order, have_step, near_stretches, nearest_step, take_in }

pub type Track {
  pub readonly label: Phrase,
  pub readonly strokes: List<Stroke>,
  pub readonly clearance: Clearance,
  pub readonly warnings: Warnings,
}
  claim every stroke in @strokes { @clearance.surrounds(stroke) }

pub spec fn Track.suits(self, style: Style) -> Bool { @clearance.suits(style) }

pub fn Track.new(label: Phrase, take strokes: List<Stroke>, plot: Rect, style: Style) -> Track {
  claim result.suits(style) and result.label == label

  Track {
    label,
    clearance: Clearance(strokes, plot, style),
    warnings: warnings.find(strokes, plot, style),
    strokes,
  }
}

// Whether no two of its samples are joined, so that it has no line to carry a texture.
pub fn Track.is_only_dots(self) -> Bool { @strokes.all(stroke => stroke.is_dot()) }

pub fn Track.is_several_dots(self) -> Bool { @strokes.size > 1 and @is_only_dots() }

// Whether a long stretch of one curve leaves no more than the reader's gap to the other, all along
// it. This is the rule itself, with no zones or steps.
pub spec fn Track.shadows(self, other: Track, style: Style) -> Bool {
  opaque
  any stroke in @strokes {
    any to in 0..=stroke.length() {
      any from in 0..=to {
        to - from > style.long_stretch and other.stays_beside(stroke, from, to, style)
      }
    }
  }
}

spec fn Track.stays_beside(self, other: Stroke, from: Int, to: Int, style: Style) -> Bool {
  every at in from..=to { @passes_near(other.place(at), style) }
}

// Whether a line through the point would have no more than the reader's gap from the track.
spec fn Track.passes_near(self, point: Point, style: Style) -> Bool {
  any stroke in @strokes {
    reach = style.line_gap + (style.width_of(stroke) + style.line_width).ceil_div(2)
    any at in 0..=stroke.length() { are_within(point, stroke.place(at), reach) }
  }
}

// It takes only one of them to run long, as when a zigzag crowds a short piece of a straight line.
pub fn run_too_close(a: Track, b: Track, style: Style) -> Bool {
  claim if a.suits(style) and b.suits(style) and (a.shadows(b, style) or b.shadows(a, style)) {
    result
  }

  a.runs_beside(b, style) or b.runs_beside(a, style)
}

fn Track.runs_beside(self, other: Track, style: Style) -> Bool {
  claim if other.suits(style) and @shadows(other, style) { result }

  @strokes.any(stroke => other.crowds(stroke, style))
}

fn Track.crowds(self, stroke: Stroke, style: Style) -> Bool {
  claim every to in 0..=stroke.length() {
    every from in 0..=to {
      if to - from > style.long_stretch
          and @suits(style)
          and @stays_beside(stroke, from, to, style) {
        result
      }
    }
  }

  stretches = near_stretches(stroke, [@clearance.barring(:line)], 0, style.line_spacing())
  prove every to in 0..=stroke.length() {
    every from in 0..=to {
      if @suits(style) and @stays_beside(stroke, from, to, style) {
        any stretch in stretches { stretch.from <= from and to <= stretch.to }
      }
    }
  } by {
    prove every at in from..=to { take_in(stretches, at, 1, stroke.length()) } by {
      step_is_in_zone(self, stroke, at, style)
    }
  }

  stretches.any(stretch => stretch.length() > style.long_stretch)
}

// A part of a track that's drawn. `stroke` is an index into its strokes.
pub data Piece { stroke: Int, stretch: Stretch }

pub spec fn Track.has(self, piece: Piece) -> Bool {
  0 <= piece.stroke < @strokes.size
    and 0 <= piece.stretch.from <= piece.stretch.to <= @strokes[piece.stroke].length()
}

// `breaks` has the middle of each part that's left out.
pub data Broken { pieces: List<Piece> = [], breaks: List<Point> = [] }

pub spec fn is_clear(stroke: Stroke, stretch: Stretch, zones: [read Zone]) -> Bool {
  0 <= stretch.from <= stretch.to <= stroke.length()
    and every at in stretch.from..=stretch.to { not have_step(zones, stroke, at) }
}

// Whether the stroke has a piece, and there's one in every part of it that's longer than `longest`.
pub spec fn can_be_followed(pieces: [Piece], stroke: Int, length: Int, longest: Int) -> Bool {
  (any piece in pieces { piece.stroke == stroke }) and every to in 0..=length {
    every from in 0..to - max(longest, 0) {
      any piece in pieces {
        piece.stroke == stroke and piece.stretch.from < to and from < piece.stretch.to
      }
    }
  }
}

// The zones of the curves that come earlier on a sheet.
pub data Obstacles { barring_lines: List<read Zone> = [], barring_dots: List<read Zone> = [] }

pub fn Obstacles.add(edit self, earlier: Clearance) {
  from earlier

  @barring_lines.push(earlier.barring(:line))
  @barring_dots.push(earlier.barring(:dot))
}

pub fn Obstacles.barring(self, kind: Kind) -> [read Zone] {
  if kind is :dot { @barring_dots } else { @barring_lines }
}

// Opens a break wherever the track is in another's zone, at least as long as the space between two
// dashes. Returns none if the breaks wouldn't be small: if one is a long stretch, as it can be
// across two lines, or they take most of a stroke, as any break in a lone dot would.
pub fn Track.give_way(self, obstacles: Obstacles, style: Style) -> Broken? {
  claim if result is some(broken) {
    every piece in broken.pieces {
      0 <= piece.stroke < @strokes.size
        and is_clear(
          @strokes[piece.stroke],
          piece.stretch,
          obstacles.barring(@strokes[piece.stroke].kind()),
        )
    }
  }

  claim if result is some(broken) {
    every index, stroke in @strokes {
      can_be_followed(broken.pieces, index, stroke.length(), style.long_stretch)
    }
  }

  var broken = Broken {}
  for index, stroke in @strokes {
    invariant every done in 0..index {
      can_be_followed(broken.pieces, done, @strokes[done].length(), style.long_stretch)
    }

    gaps = near_stretches(
      stroke,
      obstacles.barring(stroke.kind()),
      style.dash_spacing(),
      style.line_spacing(),
    )
    kept = try around_small_gaps(gaps, stroke.length(), style.long_stretch)
    for gap in gaps { broken.breaks.push(stroke.point_at(gap.middle())) }
    broken.pieces.append(kept.map(stretch => Piece { stroke: index, stretch }))
  }

  broken
}

fn around_small_gaps(gaps: [Stretch], length: Int, longest: Int) -> List<Stretch>? {
  proved require length >= 0 and are_in_order(gaps, length)
  claim if result is some(kept) {
    every piece in kept {
      0 <= piece.from <= piece.to <= length and every gap in gaps {
        piece.from < piece.to and (piece.to <= gap.from or gap.to <= piece.from)
      }
    }
  }

  claim if result is some(kept) {
    not kept.is_empty() and every to in 0..=length {
      every from in 0..to - max(longest, 0) {
        any piece in kept { piece.from < to and from < piece.to }
      }
    }
  }

  if gaps.is_empty() { return [Stretch { from: 0, to: length }] }
  if gaps.any(gap => gap.length() > longest) { return none }
  if 2 * gaps.sum(gap => gap.length()) >= length { return none }
  kept = between(gaps, length)
  prove every to in 0..=length {
    every from in 0..to - max(longest, 0) {
      any piece in kept { piece.from < to and from < piece.to }
    }
  } by {
    outlasts_a_gap(gaps, kept, length, from, to)
  }

  proof something_is_left(gaps, kept, length)
  kept
}

// What's left of a stroke without its gaps.
pub fn between(gaps: [Stretch], length: Int) -> List<Stretch> {
  proved require length >= 0 and are_in_order(gaps, length)
  claim every piece in result {
    0 <= piece.from < piece.to <= length
      and every gap in gaps { piece.to <= gap.from or gap.to <= piece.from }
  }

  claim every at in 0..length { has_span(result, at) or has_span(gaps, at) }

  var kept = List<Stretch>(), from = 0
  for gap in gaps {
    if gap.from > from { kept.push(Stretch { from, to: gap.from }) }
    from = gap.to
  }

  if length > from { kept.push(Stretch { from, to: length }) }
  kept
}
