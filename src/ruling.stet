// Draws the reference lines. They go on sheets that are already finished, so they can't move a
// curve or a label, and they give way to both.
import ./axes { Axes }
import ./geometry { Rect }
import ./graph { Graph }
import ./page { Line }
import ./reference { References, Wanted }
import ./sheets { Sheet }
import ./stroke { Stroke }
import ./style { Style }
import ./track { Track }
import ./zone { Zone, near_stretches }

pub fn add_lines(edit graph: Graph, wanted: Wanted, style: Style) {
  graph.references = reference.place(wanted, graph.axes, style)
  if graph.references.drawn.is_empty() { return }
  for edit sheet in graph.sheets {
    rule(edit sheet, graph.references, graph.tracks, graph.axes, style)
  }
}

fn rule(edit sheet: Sheet, references: References, tracks: [Track], axes: Axes, style: Style) {
  // The tracks' own zones are for a wider line, and don't reach back to the axes.
  width = references.width
  curves = Zone.around(
    sheet.members.flat_map(member => tracks[member].strokes),
    Rect { ..axes.plot, left: axes.corner.x, bottom: axes.corner.y },
    style.line_gap + (style.line_width + width).ceil_div(2),
  )

  braille =
    sheet.page.labels.map(label => label.bounds().grown(style.braille_gap + width.ceil_div(2)))
  sheet.rulings =
    references.drawn.map(line => give_way(line.course(axes), width, curves, braille, style))
  sheet.page.draw_all(sheet.rulings.flat_map(lines => lines))
}

// What's left of a line, however long its breaks are.
fn give_way(course: Stroke, width: Int, curves: Zone, braille: [Rect], style: Style) -> List<Line> {
  gaps = near_stretches(course, [curves], style.dash_spacing(), style.line_spacing(), braille)
  track.between(gaps, course.length()).map(piece => Line { points: course.points_in(piece), width })
}
