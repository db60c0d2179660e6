// Decides whether two curves run too close to share a sheet.
part proofs/parting

import ./distance { are_within }
import ./geometry { Point }
import ./stroke { Stroke }
import ./style { Style }
import ./track { Track }
import ./zone { near_stretches, nearest_step, take_in }

// Whether a long stretch of one curve leaves no more than the reader's gap to the other, all along
// it. This is the rule itself, with no zones or steps.
pub spec fn shadows(track: Track, other: Track, style: Style) -> Bool {
  opaque
  any stroke in track.strokes {
    any to in 0..=stroke.length() {
      any from in 0..=to {
        to - from > style.long_stretch and stays_beside(other, stroke, from, to, style)
      }
    }
  }
}

spec fn stays_beside(track: Track, other: Stroke, from: Int, to: Int, style: Style) -> Bool {
  every at in from..=to { passes_near(track, other.place(at), style) }
}

// Whether a line through the point would have no more than the reader's gap from the track.
spec fn passes_near(track: Track, point: Point, style: Style) -> Bool {
  any stroke in track.strokes {
    reach = style.line_gap + (style.width_of(stroke) + style.line_width).ceil_div(2)
    any at in 0..=stroke.length() { are_within(point, stroke.place(at), reach) }
  }
}

// It takes only one of them to run long, as when a zigzag crowds a short piece of a straight line.
pub fn run_too_close(a: Track, b: Track, style: Style) -> Bool {
  claim if a.suits(style) and b.suits(style) and (shadows(a, b, style) or shadows(b, a, style)) {
    result
  }

  runs_beside(a, b, style) or runs_beside(b, a, style)
}

fn runs_beside(track: Track, other: Track, style: Style) -> Bool {
  claim if other.suits(style) and shadows(track, other, style) { result }

  track.strokes.any(stroke => stays_near_for_long(other, stroke, style))
}

// Whether a long stretch of the stroke is in the track's zone.
fn stays_near_for_long(track: Track, stroke: Stroke, style: Style) -> Bool {
  claim every to in 0..=stroke.length() {
    every from in 0..=to {
      if to - from > style.long_stretch
          and track.suits(style)
          and stays_beside(track, stroke, from, to, style) {
        result
      }
    }
  }

  stretches = near_stretches(stroke, [track.clearance.barring(:line)], 0, style.line_spacing())
  prove every to in 0..=stroke.length() {
    every from in 0..=to {
      if track.suits(style) and stays_beside(track, stroke, from, to, style) {
        any stretch in stretches { stretch.from <= from and to <= stretch.to }
      }
    }
  } by {
    prove every at in from..=to { take_in(stretches, at, 1, stroke.length()) } by {
      step_is_in_zone(track, stroke, at, style)
    }
  }

  stretches.any(stretch => stretch.length() > style.long_stretch)
}
