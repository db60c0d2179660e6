// Why ink whose steps are outside a curve's zone is a full gap from that curve's ink.
part of ink

spec fn avoid(marks: [Piece], track: Track, obstacles: Obstacles) -> Bool {
  every mark in marks {
    track.has(mark)
      and is_clear(
        track.strokes[mark.stroke],
        mark.stretch,
        obstacles.barring(track.strokes[mark.stroke].kind()),
      )
  }
}

proof fn gives_way(
  ink: Ink,
  track: Track,
  earlier_ink: Ink,
  earlier: Track,
  obstacles: Obstacles,
  rank: Int,
  style: Style,
) {
  require ink.lies_on(track, style), avoid(ink.marks, track, obstacles)
  require earlier_ink.lies_on(earlier, style), earlier.suits(style)
  require 0 <= rank < obstacles.barring_lines.size,
    identical(obstacles.barring_lines[rank], earlier.clearance.barring(:line))
  require rank < obstacles.barring_dots.size,
    identical(obstacles.barring_dots[rank], earlier.clearance.barring(:dot))
  claim keep_apart(ink, earlier_ink, style.line_gap)

  prove every i, a in ink.lines {
    every j, b in earlier_ink.lines {
      lines_keep_apart(a, b, style.line_gap + (a.width + b.width).ceil_div(2))
    }
  } by {
    spec mark = ink.marks[i]
    spec other = earlier_ink.marks[j]
    spec stroke = track.strokes[mark.stroke]
    spec own = earlier.strokes[other.stroke]
    spec zones = obstacles.barring(stroke.kind())
    spec reach = zones[rank].reach_from(own)
    prove are_far(stroke, mark.stretch, own, other.stretch, reach + 6) by {
      clear_is_far(stroke, mark.stretch, own, other.stretch, zones, rank)
    }

    far_lines(a, stroke, mark.stretch, b, own, other.stretch, reach)
  }
}

// Ink whose steps are outside a zone is clear of each whole stroke that the zone surrounds.
pub proof fn clear_keeps_from(
  line: Line,
  own: Stroke,
  stretch: Stretch,
  other: Stroke,
  zones: [read Zone],
) {
  require own.has_line(line.points, stretch), is_clear(own, stretch, zones)
  require zones.size > 0, zones[0].surrounds(other)

  spec reach = zones[0].reach_from(other)
  claim keeps_from(line, other, reach)

  spec whole = Stretch { from: 0, to: other.length() }
  clear_is_far(own, stretch, other, whole, zones, 0)
  prove every i in 1..line.points.size {
    every j, point in other.points {
      distance.stay_apart(
        line.points[i - 1],
        line.points[i],
        other.points[max(j - 1, 0)],
        point,
        reach,
      )
    }
  } by {
    other.has_own_segment(j)
    far_segments(
      line.points[i - 1],
      line.points[i],
      own,
      stretch,
      other.points[max(j - 1, 0)],
      point,
      other,
      whole,
      reach,
    )
  }
}

// Whether no place in one stretch is within reach of a place in the other.
spec fn are_far(a: Stroke, in_a: Stretch, b: Stroke, in_b: Stretch, reach: Int) -> Bool {
  every at_a in in_a.from..=in_a.to {
    every at_b in in_b.from..=in_b.to { not are_within(a.place(at_a), b.place(at_b), reach) }
  }
}

proof fn clear_is_far(
  a: Stroke,
  in_a: Stretch,
  b: Stroke,
  in_b: Stretch,
  zones: [read Zone],
  rank: Int,
) {
  require is_clear(a, in_a, zones), 0 <= rank < zones.size
  require zones[rank].surrounds(b), 0 <= in_b.from, in_b.to <= b.length()

  spec reach = zones[rank].reach_from(b) + 6
  claim are_far(a, in_a, b, in_b, reach)

  prove every at_a in in_a.from..=in_a.to {
    every at_b in in_b.from..=in_b.to {
      if are_within(a.place(at_a), b.place(at_b), reach) { zone.have_step(zones, a, at_a) }
    }
  } by {
    zones[rank].catches(b, at_b, a, at_a, reach)
  }
}

proof fn far_lines(
  line: Line,
  a: Stroke,
  in_a: Stretch,
  other: Line,
  b: Stroke,
  in_b: Stretch,
  reach: Int,
) {
  require a.has_line(line.points, in_a),
    b.has_line(other.points, in_b),
    are_far(a, in_a, b, in_b, reach + 6)
  claim lines_keep_apart(line, other, reach)

  prove every i in 1..line.points.size {
    every j in 1..other.points.size {
      distance.stay_apart(
        line.points[i - 1],
        line.points[i],
        other.points[j - 1],
        other.points[j],
        reach,
      )
    }
  } by {
    far_segments(
      line.points[i - 1],
      line.points[i],
      a,
      in_a,
      other.points[j - 1],
      other.points[j],
      b,
      in_b,
      reach,
    )
  }
}

proof fn far_segments(
  p: Point,
  q: Point,
  a: Stroke,
  in_a: Stretch,
  r: Point,
  s: Point,
  b: Stroke,
  in_b: Stretch,
  reach: Int,
) {
  require a.has_segment(p, q, in_a), b.has_segment(r, s, in_b), are_far(a, in_a, b, in_b, reach + 6)
  claim distance.stay_apart(p, q, r, s, reach)

  prove every whole: Int {
    every first in 0..=whole {
      every second in 0..=whole {
        if whole > 0 { not distance.meet(p, q, first, r, s, second, whole, reach) }
      }
    }
  } by {
    a.segment_stays_near(p, q, in_a, first, whole)
    b.segment_stays_near(r, s, in_b, second, whole)
    prove every at_a in in_a.from..=in_a.to {
      every at_b in in_b.from..=in_b.to {
        if is_at(p, q, first, whole, a.place(at_a), 3)
            and is_at(r, s, second, whole, b.place(at_b), 3) {
          not distance.meet(p, q, first, r, s, second, whole, reach)
        }
      }
    } by {
      distance.far_by_proxy(p, q, first, a.place(at_a), r, s, second, b.place(at_b), whole, reach)
    }
  }
}

spec fn is_part_of(mark: Piece, piece: Piece) -> Bool {
  mark.stroke == piece.stroke
    and piece.stretch.from <= mark.stretch.from <= mark.stretch.to <= piece.stretch.to
}

// Whether there's a mark in every part of the stroke that meets the piece and is over `longest`.
spec fn is_marked(piece: Piece, marks: [Piece], longest: Int) -> Bool {
  opaque
  (any mark in marks { mark.stroke == piece.stroke }) and every to: Int, from: Int {
    if to - from > longest and piece.stretch.from < to and from < piece.stretch.to {
      has_mark_in(marks, piece.stroke, from, to)
    }
  }
}

proof fn marks_cover(piece: Piece, marks: [Piece], longest: Int) {
  require marks.size > 0, every mark in marks { mark.stroke == piece.stroke }
  require marks[0].stretch.from == piece.stretch.from,
    marks[marks.size - 1].stretch.to == piece.stretch.to
  require every i in 1..marks.size { marks[i].stretch.from - marks[i - 1].stretch.to <= longest }
  claim is_marked(piece, marks, longest)

  prove every to: Int, from: Int {
    if to - from > longest and piece.stretch.from < to and from < piece.stretch.to {
      has_mark_in(marks, piece.stroke, from, to)
    }
  } by {
    if marks.find_where(mark => from <= mark.stretch.to) is some(first) {
      prove marks[first].stretch.from <= to
    }
  }
}

proof fn stays_marked(piece: Piece, marks: [Piece], more: [Piece], longest: Int) {
  require is_marked(piece, marks, longest) or is_marked(piece, more, longest)
  claim is_marked(piece, marks + more, longest)
}

proof fn holes_are_short(marks: [Piece], pieces: [Piece], stroke: Int, length: Int, style: Style) {
  require breaks.can_be_followed(pieces, stroke, length, style.long_stretch),
    length <= Int.max_value()
  require every piece in pieces {
    is_marked(piece, marks, 2 * (style.dash_gap + style.line_width))
  }

  claim has_no_long_hole(marks, stroke, length, longest_hole(style))
}

// A stroke of one point has a mark, and that mark can only be the point itself.
pub proof fn traces_dot(ink: Ink, track: Track, index: Int, style: Style) {
  require ink.traces(track, style), 0 <= index < track.strokes.size

  spec stroke = track.strokes[index]
  claim if stroke.points.size == 1 { has_dot(ink.lines, stroke.points[0], style.dot_size()) }

  if stroke.points.size == 1 and ink.marks.find_where(mark => mark.stroke == index) is some(at) {
    stroke.line_is_its_point(ink.lines[at].points, ink.marks[at].stretch)
  }
}
