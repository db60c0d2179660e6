// Shares out the curves among sheets, and draws them there.
import ./axes { Axes }
import ./braille { Label, Phrase }
import ./braille_table { Table }
import ./ink { Ink }
import ./labeling
import ./page { Line, Page }
import ./parting { run_too_close, shadows }
import ./style { Style }
import ./texture { Texture }
import ./track { Track }

// `members` are indexes of tracks. `inks` and `labels` have an item for each of them. `rulings` has
// the ink of each of the graph's reference lines, once they've been added.
pub data Sheet {
  members: List<Int>,
  inks: List<Ink>,
  labels: List<Label>,
  page: Page,
  rulings: List<List<Line>> = [],
}

// Whether the page's only lines are the axes and ink along the sheet's curves, and every two of
// those curves have the reader's gap between them.
pub spec fn Sheet.keeps_gaps(self, tracks: [read Track], axes: Axes, style: Style) -> Bool {
  opaque
  @page.lines == axes.page.lines + @inks.flat_map(each => each.lines)
    and ink.are_distinct(@inks, style)
    and @inks.size == @members.size
    and every rank, member in @members {
      0 <= member < tracks.size and @inks[rank].traces(tracks[member], style)
    }
}

// Whether each stroke of one point is on the page as a dot of this size, centered on that point.
pub spec fn Sheet.has_whole_dots(self, tracks: [read Track], size: Int) -> Bool {
  opaque
  every member in @members {
    0 <= member < tracks.size and every stroke in tracks[member].strokes {
      if stroke.points.size == 1 { ink.has_dot(@page.lines, stroke.points[0], size) }
    }
  }
}

// Whether each curve's label is on the page.
pub spec fn Sheet.labels_each(self, tracks: [read Track]) -> Bool {
  opaque
  @labels.size == @members.size and every rank, member in @members {
    0 <= member < tracks.size
      and @labels[rank].phrase == tracks[member].label
      and @page.labels.has(@labels[rank])
  }
}

pub spec fn can_be_told_apart(members: [Int], tracks: [read Track], style: Style) -> Bool {
  every a in members {
    0 <= a < tracks.size and every b in members {
      if 0 <= b < a {
        not run_too_close(tracks[a], tracks[b], style)
          and not shadows(tracks[a], tracks[b], style)
          and not shadows(tracks[b], tracks[a], style)
      }
    }
  }
}

pub spec fn times_drawn(sheets: [Sheet], track: Int) -> Int {
  sheets.sum(sheet => sheet.members.count(member => member == track))
}

// Puts each curve in turn on the first sheet that can take it. One that has no strokes, because it
// lies outside the axes, goes on none.
pub fn arrange(tracks: [read Track], axes: Axes, table: Table, style: Style) -> List<Sheet> {
  proved require every track in tracks { track.suits(style) }
  claim if succeeds {
    every sheet in result { can_be_told_apart(sheet.members, tracks, style) }
  }

  claim if succeeds {
    every sheet in result {
      sheet.keeps_gaps(tracks, axes, style) and sheet.labels_each(tracks)
    }
  }

  claim if succeeds {
    every sheet in result { sheet.has_whole_dots(tracks, style.dot_size()) }
  }

  claim if succeeds {
    every sheet in result {
      not ink.has_dots_and_dotted_line(sheet.members, sheet.inks, tracks)
    }
  }

  claim if succeeds {
    every sheet in result { sheet.page.extends(axes.page) }
  }

  claim if succeeds {
    every index, track in tracks {
      times_drawn(result, index) == if track.strokes.is_empty() { 0 } else { 1 }
    }
  }

  var sheets = List<Sheet>()
  for index, track in tracks {
    invariant every other in 0..tracks.size {
      times_drawn(sheets, other)
        == if other >= index or tracks[other].strokes.is_empty() { 0 } else { 1 }
    }

    if track.strokes.is_empty() { continue }
    if first_fit(index, sheets, tracks, axes, table, style) is some((at, sheet)) {
      sheets[at] = sheet
    } else {
      number = table.translate("{sheets.size + 1}")
      sheets.push(compose([index], number, tracks, axes, style) else panic("one curve always fits"))
    }
  }

  sheets
}

// Finds the first sheet that can take one more curve, and returns it with that curve added.
fn first_fit(
  newcomer: Int,
  sheets: [Sheet],
  tracks: [read Track],
  axes: Axes,
  table: Table,
  style: Style,
) -> (Int, Sheet)? {
  proved require every track in tracks { track.suits(style) }

  for at, sheet in sheets {
    if sheet.members.size == Texture.all.size { continue }
    if sheet.members.any(member => run_too_close(tracks[newcomer], tracks[member], style)) {
      continue
    }

    number = table.translate("{at + 1}")
    if compose(sheet.members + [newcomer], number, tracks, axes, style) is some(fuller) {
      return (at, fuller)
    }
  }

  none
}

// Returns none if the curves can't all be drawn on one sheet, or if a label has no clear place.
fn compose(
  members: [Int],
  number: Phrase,
  tracks: [read Track],
  axes: Axes,
  style: Style,
) -> Sheet? {
  proved require every track in tracks { track.suits(style) }
  claim if succeeds and result is some(sheet) {
    sheet.members == members
      and sheet.page.extends(axes.page)
      and sheet.keeps_gaps(tracks, axes, style)
      and sheet.labels_each(tracks)
      and sheet.has_whole_dots(tracks, style.dot_size())
      and not ink.has_dots_and_dotted_line(sheet.members, sheet.inks, tracks)
  }

  inks = try ink.for_sheet(members, tracks, style)
  var page = copy axes.page
  page.write(style.at_top_right(number))
  page.draw_all(inks.flat_map(each => each.lines))

  var labels = List<Label>()
  for rank, member in members {
    rivals = members.filter(other => other != member).flat_map(other => tracks[other].strokes)
    nearby = labeling.beside(tracks[member], inks[rank].marks, rivals, page, axes.plot, style)
    if nearby is none and members.size > 1 { return none }
    label = nearby else labeling.in_margin(tracks[member], axes, style)
    page.write(label)
    labels.push(label)
  }

  sheet = Sheet { members, inks, labels, page }
  proof dots_are_whole(sheet, tracks, axes, style)
  sheet
}

proof fn dots_are_whole(sheet: Sheet, tracks: [read Track], axes: Axes, style: Style) {
  require sheet.keeps_gaps(tracks, axes, style)
  claim sheet.has_whole_dots(tracks, style.dot_size())

  prove every rank, member in sheet.members {
    every index, stroke in tracks[member].strokes {
      if stroke.points.size == 1 {
        ink.has_dot(sheet.page.lines, stroke.points[0], style.dot_size())
      }
    }
  } by {
    ink.traces_dot(sheet.inks[rank], tracks[member], index, style)
  }
}
