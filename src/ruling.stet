// Draws the reference lines. They go on sheets that are already finished, so they can't move a
// curve or a label, and they give way to both.
import ./axes { Axes }
import ./breaks
import ./clearance
import ./geometry { Rect }
import ./graph { Graph, tracks_of }
import ./ink
import ./page { Line }
import ./reference { References, Wanted }
import ./sheets { Sheet }
import ./stroke { Stroke }
import ./style { Style }
import ./track { Track }
import ./zone { Zone, near_stretches }

// Whether this is the plain sheet with only lines added, which keep the reader's gap from the whole
// course of each of its curves. The page itself keeps her gap around braille.
spec fn is_ruled(sheet: Sheet, plain: Sheet, tracks: [read Track], style: Style) -> Bool {
  identical(sheet, Sheet { ..plain, page: sheet.page, rulings: sheet.rulings })
    and sheet.page.extends(plain.page)
    and sheet.page.labels == plain.page.labels
    and every line in sheet.page.lines[plain.page.lines.size..] {
      every member in plain.members {
        0 <= member < tracks.size and every stroke in tracks[member].strokes {
          ink.keeps_from(
            line,
            stroke,
            style.line_gap + (style.width_of(stroke) + line.width).ceil_div(2),
          )
        }
      }
    }
}

pub fn add_lines(edit graph: Graph, wanted: Wanted, style: Style) {
  claim identical(graph, Graph { ..old graph, sheets: graph.sheets, references: graph.references })
  claim if succeeds {
    graph.sheets.size == (old graph).sheets.size and every index, sheet in graph.sheets {
      is_ruled(sheet, (old graph).sheets[index], tracks_of((old graph).curves), style)
    }
  }

  graph.references = reference.place(wanted, graph.axes, style)
  if graph.references.drawn.is_empty() { return }
  tracks = tracks_of(graph.curves)
  for edit sheet in graph.sheets {
    rule(edit sheet, graph.references, tracks, graph.axes, style)
  }
}

fn rule(edit sheet: Sheet, references: References, tracks: [read Track], axes: Axes, style: Style) {
  claim if succeeds { is_ruled(sheet, old sheet, tracks, style) }

  // The tracks' own zones are for a wider line, and don't reach back to the axes.
  width = references.width
  curves = clearance.zone_barring(
    width,
    sheet.members.flat_map(member => tracks[member].strokes),
    Rect { ..axes.plot, left: axes.corner.x, bottom: axes.corner.y },
    style,
  )

  prove every member in sheet.members {
    0 <= member < tracks.size and every stroke in tracks[member].strokes {
      curves.surrounds(stroke)
        and curves.reach_from(stroke)
          == style.line_gap + (style.width_of(stroke) + width).ceil_div(2)
    }
  }

  braille =
    sheet.page.labels.map(label => label.bounds().grown(style.braille_gap + width.ceil_div(2)))
  sheet.rulings =
    references.drawn.map(line => give_way(line.course(axes), width, curves, braille, style))
  sheet.page.draw_all(sheet.rulings.flat_map(lines => lines))
}

// What's left of a line, however long its breaks are.
fn give_way(course: Stroke, width: Int, curves: Zone, braille: [Rect], style: Style) -> List<Line> {
  claim every line in result {
    line.width == width and every stroke: Stroke {
      if curves.surrounds(stroke) { ink.keeps_from(line, stroke, curves.reach_from(stroke)) }
    }
  }

  gaps = near_stretches(course, [curves], style.dash_spacing(), style.line_spacing(), braille)
  var lines = List<Line>()
  for piece in breaks.around_gaps(gaps, course.length()) {
    line = Line { points: course.points_in(piece), width }
    prove every stroke: Stroke {
      if curves.surrounds(stroke) { ink.keeps_from(line, stroke, curves.reach_from(stroke)) }
    } by {
      ink.clear_keeps_from(line, course, piece, stroke, [curves])
    }

    lines.push(line)
  }

  lines
}
