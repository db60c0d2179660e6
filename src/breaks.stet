// Opens breaks in a curve where it would come too near the curves before it on its sheet.
part proofs/breaks

import ./clearance { Clearance }
import ./geometry { Point }
import ./stroke { Kind, Stretch, Stroke }
import ./style { Style }
import ./track { Piece, Track }
import ./zone { Zone, are_in_order, have_step, near_stretches }

// `breaks` has the middle of each part that's left out.
pub data Broken { pieces: List<Piece> = [], breaks: List<Point> = [] }

pub spec fn is_clear(stroke: Stroke, stretch: Stretch, zones: [read Zone]) -> Bool {
  0 <= stretch.from <= stretch.to <= stroke.length()
    and every at in stretch.from..=stretch.to { not have_step(zones, stroke, at) }
}

// Whether the stroke has a piece, and there's one in every part of it that's longer than `longest`.
pub spec fn can_be_followed(pieces: [Piece], stroke: Int, length: Int, longest: Int) -> Bool {
  (any piece in pieces { piece.stroke == stroke }) and every to in 0..=length {
    every from in 0..to - max(longest, 0) {
      any piece in pieces {
        piece.stroke == stroke and piece.stretch.from < to and from < piece.stretch.to
      }
    }
  }
}

// The zones of the curves that come earlier on a sheet.
pub data Obstacles { barring_lines: List<read Zone> = [], barring_dots: List<read Zone> = [] }

pub fn Obstacles.add(edit self, earlier: Clearance) {
  from earlier

  @barring_lines.push(earlier.barring(:line))
  @barring_dots.push(earlier.barring(:dot))
}

pub fn Obstacles.barring(self, kind: Kind) -> [read Zone] {
  if kind is :dot { @barring_dots } else { @barring_lines }
}

// Opens a break wherever the track is in another's zone, at least as long as the space between two
// dashes. Returns none if the breaks wouldn't be small: if one is a long stretch, as it can be
// across two lines, or they take most of a stroke, as any break in a lone dot would.
pub fn give_way(track: Track, obstacles: Obstacles, style: Style) -> Broken? {
  claim if result is some(broken) {
    every piece in broken.pieces {
      0 <= piece.stroke < track.strokes.size
        and is_clear(
          track.strokes[piece.stroke],
          piece.stretch,
          obstacles.barring(track.strokes[piece.stroke].kind()),
        )
    }
  }

  claim if result is some(broken) {
    every index, stroke in track.strokes {
      can_be_followed(broken.pieces, index, stroke.length(), style.long_stretch)
    }
  }

  var broken = Broken {}
  for index, stroke in track.strokes {
    invariant every done in 0..index {
      can_be_followed(broken.pieces, done, track.strokes[done].length(), style.long_stretch)
    }

    gaps = near_stretches(
      stroke,
      obstacles.barring(stroke.kind()),
      style.dash_spacing(),
      style.line_spacing(),
    )
    kept = try around_small_gaps(gaps, stroke.length(), style.long_stretch)
    for gap in gaps { broken.breaks.push(stroke.point_at(gap.middle())) }
    broken.pieces.append(kept.map(stretch => Piece { stroke: index, stretch }))
  }

  broken
}

fn around_small_gaps(gaps: [Stretch], length: Int, longest: Int) -> List<Stretch>? {
  proved require length >= 0 and are_in_order(gaps, length)
  claim if result is some(kept) {
    every piece in kept {
      0 <= piece.from <= piece.to <= length and every gap in gaps {
        piece.from < piece.to and (piece.to <= gap.from or gap.to <= piece.from)
      }
    }
  }

  claim if result is some(kept) {
    not kept.is_empty() and every to in 0..=length {
      every from in 0..to - max(longest, 0) {
        any piece in kept { piece.from < to and from < piece.to }
      }
    }
  }

  if gaps.is_empty() { return [Stretch { from: 0, to: length }] }
  if gaps.any(gap => gap.length() > longest) { return none }
  if 2 * gaps.sum(gap => gap.length()) >= length { return none }
  kept = around_gaps(gaps, length)
  prove every to in 0..=length {
    every from in 0..to - max(longest, 0) {
      any piece in kept { piece.from < to and from < piece.to }
    }
  } by {
    outlasts_a_gap(gaps, kept, length, from, to)
  }

  proof something_is_left(gaps, kept, length)
  kept
}

// What's left of a stroke without its gaps.
pub fn around_gaps(gaps: [Stretch], length: Int) -> List<Stretch> {
  proved require length >= 0 and are_in_order(gaps, length)
  claim every piece in result {
    0 <= piece.from < piece.to <= length
      and every gap in gaps { piece.to <= gap.from or gap.to <= piece.from }
  }

  claim every at in 0..length { has_span(result, at) or has_span(gaps, at) }

  var kept = List<Stretch>(), from = 0
  for gap in gaps {
    if gap.from > from { kept.push(Stretch { from, to: gap.from }) }
    from = gap.to
  }

  if length > from { kept.push(Stretch { from, to: length }) }
  kept
}
