// Turns the curves of one sheet into raised lines, with the reader's gap between any two of them.
part proofs/ink

import ./breaks { Obstacles, is_clear }
import ./distance { along, are_within, is_at, is_short }
import ./geometry { Point }
import ./page { Line }
import ./spaces
import ./stroke { Stretch, Stroke }
import ./style { Style }
import ./texture { Texture }
import ./track { Piece, Track }
import ./zone { Zone }

// How one curve is drawn. There's a line for each of its `marks`, which are its dashes and dots.
pub data Ink { texture: Texture, marks: List<Piece>, lines: List<Line>, breaks: List<Point> }

// Whether there's more than `gap` of white between any line of one curve and any of the other's.
pub spec fn keep_apart(one: Ink, other: Ink, gap: Int) -> Bool {
  every a in one.lines {
    every b in other.lines {
      lines_keep_apart(a, b, gap + (a.width + b.width).ceil_div(2))
    }
  }
}

spec fn lines_keep_apart(a: Line, b: Line, reach: Int) -> Bool {
  opaque
  every i in 1..a.points.size {
    every j in 1..b.points.size {
      distance.stay_apart(a.points[i - 1], a.points[i], b.points[j - 1], b.points[j], reach)
    }
  }
}

// Whether every point of a line is more than `reach` from the whole of a stroke, whether or not
// that has ink. The stroke's first segment has no length, so that a lone dot counts too.
pub spec fn keeps_from(line: Line, stroke: Stroke, reach: Int) -> Bool {
  opaque
  every i in 1..line.points.size {
    every j, point in stroke.points {
      distance.stay_apart(
        line.points[i - 1],
        line.points[i],
        stroke.points[max(j - 1, 0)],
        point,
        reach,
      )
    }
  }
}

// Whether all of the ink is along the curve, and little of the curve is without ink.
pub spec fn Ink.traces(self, track: Track, style: Style) -> Bool {
  @lies_on(track, style) and every index, stroke in track.strokes {
    has_no_long_hole(@marks, index, stroke.length(), longest_hole(style))
  }
}

// Whether each line runs along the curve, from one end of its mark to the other.
spec fn Ink.lies_on(self, track: Track, style: Style) -> Bool {
  @lines.size == @marks.size and every i, mark in @marks {
    track.has(mark)
      and @lines[i].width == style.width_of(track.strokes[mark.stroke])
      and track.strokes[mark.stroke].has_line(@lines[i].points, mark.stretch)
  }
}

// Whether one of the lines is a round dot of this size, with this center.
pub spec fn has_dot(lines: [Line], center: Point, size: Int) -> Bool {
  any line in lines {
    line.width == size and every point in line.points { point == center }
  }
}

// A length with no ink is a break, or else the space between two dashes.
spec fn longest_hole(style: Style) -> Int {
  max(style.long_stretch, 2 * (style.dash_gap + style.line_width))
}

// Whether a stroke has a mark, and there's one in every part of it that's longer than `longest`.
spec fn has_no_long_hole(marks: [Piece], stroke: Int, length: Int, longest: Int) -> Bool {
  opaque
  (any mark in marks { mark.stroke == stroke }) and every to in 0..=length {
    every from in 0..to - max(longest, 0) { has_mark_in(marks, stroke, from, to) }
  }
}

spec fn has_mark_in(marks: [Piece], stroke: Int, from: Int, to: Int) -> Bool {
  any mark in marks {
    mark.stroke == stroke and mark.stretch.from <= to and from <= mark.stretch.to
  }
}

// Whether one of a sheet's curves is several dots and nothing else, and another is a dotted line.
// Those feel the same, whatever texture the dots were given.
pub spec fn has_dots_and_dotted_line(members: [Int], inks: [Ink], tracks: [read Track]) -> Bool {
  opaque
  (any member in members {
    0 <= member < tracks.size
      and tracks[member].strokes.size >= 2
      and every stroke in tracks[member].strokes { stroke.length() == 0 }
  })
    and any rank, member in members {
      0 <= member < tracks.size
        and rank < inks.size
        and inks[rank].texture is :dotted
        and any stroke in tracks[member].strokes { stroke.length() > 0 }
    }
}

// Each curve gives way to those before it. Returns none if that takes more than small breaks, or if
// a curve's texture couldn't be felt, or would feel like another curve's dots.
pub fn for_sheet(members: [Int], tracks: [read Track], style: Style) -> List<Ink>? {
  proved require every track in tracks { track.suits(style) }
  claim if result is some(inks) {
    inks.size == members.size and every rank, ink in inks {
      0 <= members[rank] < tracks.size and ink.traces(tracks[members[rank]], style)
    }
  }

  claim if result is some(inks) { are_distinct(inks, style) }
  claim if result is some(inks) { not has_dots_and_dotted_line(members, inks, tracks) }

  // Textures are given out in order, so a curve's rank says whether it would be dotted.
  if members.get(Int(Texture.dotted)) is some(dotted)
      and not tracks[dotted].is_only_dots()
      and members.any(member => tracks[member].is_several_dots()) {
    return none
  }

  var inks = List<Ink>(), obstacles = Obstacles {}
  for rank, member in members {
    invariant inks.size == rank
      and obstacles.barring_lines.size == rank
      and obstacles.barring_dots.size == rank
    invariant every earlier in 0..rank {
      0 <= members[earlier] < tracks.size
        and inks[earlier].traces(tracks[members[earlier]], style)
        and identical(
          obstacles.barring_lines[earlier],
          tracks[members[earlier]].clearance.barring(:line),
        )
        and identical(
          obstacles.barring_dots[earlier],
          tracks[members[earlier]].clearance.barring(:dot),
        )
        and Int(inks[earlier].texture) == earlier
    }

    track = tracks[member]
    ink = try for_track(track, Texture.all[rank], obstacles, style)
    prove every earlier in 0..rank { keep_apart(ink, inks[earlier], style.line_gap) } by {
      gives_way(ink, track, inks[earlier], tracks[members[earlier]], obstacles, earlier, style)
    }

    inks.push(ink)
    obstacles.add(track.clearance)
  }

  inks
}

// Whether every two curves have the reader's gap between them, and different textures.
pub spec fn are_distinct(inks: [Ink], style: Style) -> Bool {
  every later in 0..inks.size {
    every earlier in 0..later {
      keep_apart(inks[later], inks[earlier], style.line_gap)
        and inks[later].texture != inks[earlier].texture
    }
  }
}

fn for_track(track: Track, texture: Texture, obstacles: Obstacles, style: Style) -> Ink? {
  claim if result is some(ink) {
    ink.texture == texture and ink.traces(track, style) and avoid(ink.marks, track, obstacles)
  }

  broken = try breaks.give_way(track, obstacles, style)
  if not shows_texture(broken.pieces, texture, style) { return none }
  marks = marks_of(broken.pieces, texture, style.dash_spacing())
  prove every index, stroke in track.strokes {
    has_no_long_hole(marks, index, stroke.length(), longest_hole(style))
  } by {
    holes_are_short(marks, broken.pieces, index, stroke.length(), style)
  }

  var lines = List<Line>()
  for done, mark in marks {
    invariant lines.size == done and every i in 0..done {
      lines[i].width == style.width_of(track.strokes[marks[i].stroke])
        and track.strokes[marks[i].stroke].has_line(lines[i].points, marks[i].stretch)
    }

    stroke = track.strokes[mark.stroke]
    lines.push(Line { points: stroke.points_in(mark.stretch), width: style.width_of(stroke) })
  }

  if texture is not :solid and not spaces.are_mostly_open(marks, lines, style) { return none }
  Ink { texture, marks, lines, breaks: broken.breaks }
}

// The dashes and dots that the pieces are cut into.
fn marks_of(pieces: [Piece], texture: Texture, space: Int) -> List<Piece> {
  proved require every piece in pieces { piece.stretch.from <= piece.stretch.to }
  claim every mark in result {
    any piece in pieces { is_part_of(mark, piece) }
  }

  claim every piece in pieces { is_marked(piece, result, 2 * space) }

  var marks = List<Piece>()
  for done, piece in pieces {
    stretches = texture.marks(piece.stretch, space)
    more = stretches.map(stretch => Piece { ..piece, stretch })
    proof marks_cover(piece, more, 2 * space)
    prove every whole in pieces[..done + 1] { is_marked(whole, marks + more, 2 * space) } by {
      stays_marked(whole, marks, more, 2 * space)
    }

    marks.append(more)
  }

  marks
}

// A curve whose pieces are all too short would feel solid, as the first on its sheet does. A single
// dot needs no texture, since its label is beside it.
fn shows_texture(pieces: [Piece], texture: Texture, style: Style) -> Bool {
  (pieces is [only] and only.stretch.length() == 0)
    or pieces.any(piece => texture.shows_on(piece.stretch, style.dash_spacing()))
}
