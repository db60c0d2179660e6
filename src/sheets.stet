// Shares out the curves among sheets, and draws them there.
import ./axes { Axes }
import ./braille { Label, Phrase }
import ./braille_table { Table }
import ./geometry { Point }
import ./labeling
import ./page { Line, Page }
import ./stroke { Stretch, Stroke }
import ./style { Style }
import ./texture { Texture }
import ./track { Broken, Piece, Track, run_too_close }
import ./zone { Zone }

// `members` are indexes of tracks, and `drawings` says how each of them was drawn.
pub data Sheet { members: List<Int>, drawings: List<Drawing>, page: Page }
pub data Drawing { texture: Texture, breaks: List<Point>, label: Label }

pub spec fn can_be_told_apart(members: [Int], tracks: [Track], style: Style) -> Bool {
  every a in members {
    0 <= a < tracks.size and every b in members {
      if 0 <= b < a {
        not run_too_close(tracks[a], tracks[b], style)
          and not tracks[a].shadows(tracks[b], style)
          and not tracks[b].shadows(tracks[a], style)
      }
    }
  }
}

pub spec fn times_drawn(sheets: [Sheet], track: Int) -> Int {
  sheets.sum(sheet => sheet.members.count(member => member == track))
}

// Puts each curve in turn on the first sheet that can take it. One that has no strokes, because it
// lies outside the axes, goes on none.
pub fn arrange(tracks: [Track], axes: Axes, table: Table, style: Style) -> List<Sheet> {
  proved require every track in tracks { track.suits(style) }
  claim if succeeds {
    every sheet in result { can_be_told_apart(sheet.members, tracks, style) }
  }

  claim if succeeds {
    every sheet in result { sheet.page.extends(axes.page) }
  }

  claim if succeeds {
    every index, track in tracks {
      times_drawn(result, index) == if track.strokes.is_empty() { 0 } else { 1 }
    }
  }

  var sheets = List<Sheet>()
  for index, track in tracks {
    invariant every other in 0..tracks.size {
      times_drawn(sheets, other)
        == if other >= index or tracks[other].strokes.is_empty() { 0 } else { 1 }
    }

    if track.strokes.is_empty() { continue }
    if first_fit(index, sheets, tracks, axes, table, style) is some((at, sheet)) {
      sheets[at] = sheet
    } else {
      number = table.translate("{sheets.size + 1}")
      sheets.push(compose([index], number, tracks, axes, style) else panic("one curve always fits"))
    }
  }

  sheets
}

// Finds the first sheet that can take one more curve, and returns it with that curve added.
fn first_fit(
  newcomer: Int,
  sheets: [Sheet],
  tracks: [Track],
  axes: Axes,
  table: Table,
  style: Style,
) -> (Int, Sheet)? {
  for at, sheet in sheets {
    if sheet.members.size == Texture.all.size { continue }
    if sheet.members.any(member => run_too_close(tracks[newcomer], tracks[member], style)) {
      continue
    }

    number = table.translate("{at + 1}")
    if compose(sheet.members + [newcomer], number, tracks, axes, style) is some(fuller) {
      return (at, fuller)
    }
  }

  none
}

// Each curve gives way to those before it. Returns none if that takes more than small breaks, if a
// curve's texture couldn't be felt, or if a label has no clear place.
fn compose(members: [Int], number: Phrase, tracks: [Track], axes: Axes, style: Style) -> Sheet? {
  claim if succeeds and result is some(sheet) {
    sheet.members == members and sheet.page.extends(axes.page)
  }

  var page = copy axes.page, parts = List<Broken>(), zones = List<read Zone>()
  page.write(style.at_top_right(number))
  for rank, member in members {
    track = tracks[member]
    broken = try track.give_way(zones, style)
    zones.push(track.zone)
    if not shows_texture(broken.pieces, Texture.all[rank], style) { return none }
    for piece in broken.pieces {
      draw_textured(edit page, track.strokes[piece.stroke], piece.stretch, Texture.all[rank], style)
    }

    parts.push(broken)
  }

  var drawings = List<Drawing>()
  for rank, member in members {
    rivals = members.filter(other => other != member).flat_map(other => tracks[other].strokes)
    marks = marks_of(parts[rank].pieces, Texture.all[rank], style)
    nearby = labeling.beside(tracks[member], marks, rivals, page, axes.plot, style)
    if nearby is none and members.size > 1 { return none }
    label = nearby else labeling.in_margin(tracks[member], axes.plot, style)
    page.write(label)
    drawings.push(Drawing { texture: Texture.all[rank], breaks: parts[rank].breaks, label })
  }

  Sheet { members, drawings, page }
}

// A curve whose pieces are all too short would feel solid, as the first on its sheet does. A single
// dot needs no texture, since its label is beside it.
fn shows_texture(pieces: [Piece], texture: Texture, style: Style) -> Bool {
  (pieces is [only] and only.stretch.length() == 0)
    or pieces.any(piece => texture.shows_on(piece.stretch, style.dash_spacing()))
}

// The dashes and dots that the pieces are cut into.
fn marks_of(pieces: [Piece], texture: Texture, style: Style) -> List<Piece> {
  pieces.flat_map(piece => {
    texture.marks(piece.stretch, style.dash_spacing()).map(stretch => Piece { ..piece, stretch })
  })
}

pub fn draw_textured(
  edit page: Page,
  stroke: Stroke,
  stretch: Stretch,
  texture: Texture,
  style: Style,
) {
  claim page.extends(old page)

  for mark in texture.marks(stretch, style.dash_spacing()) {
    page.draw(Line { points: stroke.points_in(mark), width: style.line_width })
  }
}
