// Sets the key in braille, on sheets of its own. An entry has the abbreviation, a sample of the
// curve's texture, and then the full name with the sheet that the curve is on.
import ./braille { Cell, Label, Phrase, cell_height }
import ./braille_table { Table }
import ./geometry { Point }
import ./graph { Graph }
import ./page { Line, Page }
import ./stroke { Stretch, Stroke }
import ./style { NoRoom, Style }
import ./texture { Texture }

// If the column for names would be narrower than this, each name starts below its abbreviation.
const min_name_cells = 12

// There are no sheets if nothing is abbreviated.
pub fn lay_out(graph: Graph, table: Table, style: Style) -> List<Page> {
  entries = graph.key.in_order()
  widest = entries.map(entry => entry.abbreviation.width()).max() else return []
  area = style.printable()
  sample_left = area.left + widest + style.column_gap() + style.line_width
  sample_right =
    min(sample_left + texture.sample_length(style.dash_spacing()), area.right - style.line_width)
  beside = sample_right + style.line_width + style.column_gap()
  is_beside = braille.cells_within(area.right - beside) >= min_name_cells
  name_left = if is_beside { beside } else { area.left + 2 * braille.cell_pitch }
  if sample_right <= sample_left { fail NoRoom { what: "the key" } }

  var writer = Writer { table, style }
  for entry in entries {
    place = graph.place_of(entry.abbreviation)
    meaning = match place {
      some((sheet, _)) => table.translate("{entry.meaning.print}, sheet {sheet + 1}")
      none => entry.meaning
    }

    rows = wrap(meaning.cells, braille.cells_within(area.right - name_left))

    writer.start_row(rows_to_keep_together: rows.size + if is_beside { 0 } else { 1 })
    writer.write(area.left, entry.abbreviation)
    if place is some((_, pattern)) { writer.draw_sample(sample_left, sample_right, pattern) }
    for index, cells in rows {
      if index > 0 or not is_beside { writer.start_row() }
      writer.write(name_left, Phrase { print: if index == 0 { meaning.print } else { "" }, cells })
    }
  }

  writer.pages
}

// Fills pages a row at a time. `top` is that of the current row.
type Writer { table: read Table, style: Style, pages: List<Page> = [], top: Int = 0 }

fn Writer.start_row(edit self, rows_to_keep_together: Int = 1) {
  // A thick sample needs more room than a row of braille does.
  pitch = max(@style.row_pitch(), @style.line_width + max(@style.line_gap, @style.braille_gap))
  area = @style.printable()
  if @pages.is_empty() or @top + rows_to_keep_together * pitch + cell_height > area.bottom {
    var page = @style.blank_page()
    page.write(@style.at_top_right(@table.translate("key {@pages.size + 1}")))
    @pages.push(page)
    @top = area.top
  }

  @top += pitch
}

fn Writer.write(edit self, left: Int, phrase: Phrase) {
  @pages[@pages.size - 1].write(Label { corner: Point { x: left, y: @top }, phrase })
}

// A sample is left out if it would be too short for its texture, and so feel solid.
fn Writer.draw_sample(edit self, left: Int, right: Int, pattern: Texture) {
  y = @top + cell_height / 2
  sample = Stroke([Point { x: left, y }, Point { x: right, y }])
  whole = Stretch { from: 0, to: sample.length() }
  if not pattern.shows_on(whole, @style.dash_spacing()) { return }
  marks = pattern.marks(whole, @style.dash_spacing())
  @pages[@pages.size - 1].draw_all(marks.map(mark => Line {
    points: sample.points_in(mark),
    width: @style.line_width,
  }))
}

// Breaks at blank cells, and within a word only if it's longer than a row.
fn wrap(cells: [Cell], width: Int) -> List<List<Cell>> {
  require width > 0

  var rows = List<List<Cell>>(), start = 0
  while cells.size - start > width {
    if cells[start..start + width + 1].find_last_where(cell => cell == braille.blank) is some(space)
        and space > 0 {
      rows.push(copy cells[start..start + space])
      start += space + 1
    } else {
      rows.push(copy cells[start..start + width])
      start += width
    }
  }

  rows.push(copy cells[start..])
  rows
}
