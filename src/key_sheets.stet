// Sets the key in braille, on sheets of its own. An entry has the abbreviation, a sample of the
// curve's texture, and then the full name with the sheet that the curve is on.
part proofs/key_sheets

import ./braille { Cell, Label, Phrase, cell_height }
import ./braille_table { Table }
import ./geometry { Point }
import ./graph { Graph }
import ./key { Entry }
import ./page { Line, Page }
import ./stroke { Stretch, Stroke }
import ./style { NoRoom, Style }
import ./texture { Texture }

// If the column for names would be narrower than this, or than a number in one of them, each name
// starts below its abbreviation.
const min_name_cells = 12

// An entry as it's felt: an abbreviation, and the cells with dots that come after it.
spec data Felt { abbreviation: Phrase, cells: List<Cell> }

// Reads the key as she would. Each label at the left margin begins an entry.
spec fn felt_entries(labels: [Label], margin: Int) -> [Felt] {
  label = labels.last() else return []
  before = felt_entries(labels[..labels.size - 1], margin)
  if label.corner.x == margin {
    return before + [Felt { abbreviation: label.phrase, cells: [] }]
  }

  latest = before.last() else return []
  before[..before.size - 1] + [Felt { ..latest, cells: latest.cells + raised(label.phrase.cells) }]
}

spec fn raised(cells: [Cell]) -> [Cell] { cells.filter(cell => cell != 0) }

// All the labels but each page's heading, in the order in which they were written.
spec fn body(pages: [Page]) -> [Label] {
  pages.flat_map(page => page.labels[min(1, page.labels.size)..])
}

// The whole name comes first, and the sheet that it's on may follow.
spec fn Felt.gives(self, entry: Entry) -> Bool {
  @abbreviation == entry.abbreviation and raised(entry.meaning.cells).is_prefix_of(@cells)
}

// Whether the key that's felt has each of these entries exactly once, and no others.
spec fn has_each_once(felt: [Felt], entries: [Entry]) -> Bool {
  felt.size == entries.size and every entry in entries {
    felt.count(each => each.abbreviation.cells == entry.abbreviation.cells) == 1
      and any each in felt { each.gives(entry) }
  }
}

// There are no sheets if nothing is abbreviated.
pub fn lay_out(graph: Graph, table: Table, style: Style) -> List<Page> {
  require style.line_width > 0
  claim if succeeds {
    has_each_once(felt_entries(body(result), style.printable().left), graph.key.entries)
  }

  entries = graph.key.in_order()
  widest = entries.map(entry => entry.abbreviation.width()).max() else return []
  area = style.printable()
  sample_left = area.left + widest + style.column_gap() + style.line_width
  sample_right =
    min(sample_left + texture.sample_length(style.dash_spacing()), area.right - style.line_width)
  beside = sample_right + style.line_width + style.column_gap()
  cells_beside = braille.cells_within(area.right - beside)
  is_beside = cells_beside >= min_name_cells
    and entries.all(
      entry => wrap(meaning_of(entry, graph, table).cells, cells_beside, table) is not none
    )
  name_left = if is_beside { beside } else { area.left + 2 * braille.cell_pitch }
  if sample_right <= sample_left { fail NoRoom { what: "the key" } }

  var writer = Writer { table, style }
  for done, entry in entries {
    invariant follows(felt_entries(body(writer.pages), area.left), entries[..done])

    meaning = meaning_of(entry, graph, table)
    rows = wrap(meaning.cells, braille.cells_within(area.right - name_left), table)
      else fail NoRoom { what: "a number of \"{entry.meaning.print}\" on one row of the key" }

    spec before = felt_entries(body(writer.pages), area.left)
    writer.start_row(rows_to_keep_together: rows.size + if is_beside { 0 } else { 1 })
    writer.write(area.left, entry.abbreviation)
    if graph.place_of(entry.abbreviation) is some((_, some(pattern))) {
      writer.draw_sample(sample_left, sample_right, pattern)
    }

    for index, cells in rows {
      invariant felt_entries(body(writer.pages), area.left)
        == before + [
          Felt {
            abbreviation: entry.abbreviation,
            cells: rows[..index].flat_map(row => raised(row)),
          },
        ]

      if index > 0 or not is_beside { writer.start_row() }
      writer.write(name_left, Phrase { print: if index == 0 { meaning.print } else { "" }, cells })
    }
  }

  proof each_is_there_once(felt_entries(body(writer.pages), area.left), entries, graph.key)
  writer.pages
}

// The name, and for a curve the sheet that it's on.
fn meaning_of(entry: Entry, graph: Graph, table: Table) -> Phrase {
  claim if succeeds {
    raised(entry.meaning.cells).is_prefix_of(raised(result.cells))
  }

  (sheet, _) = graph.place_of(entry.abbreviation) else return entry.meaning
  entry.meaning.followed_by(table.translate(", sheet {sheet + 1}"))
}

// Fills pages a row at a time. `top` is that of the current row.
type Writer { table: read Table, style: Style, pages: List<Page> = [], top: Int = 0 }
  claim every page in @pages { not page.labels.is_empty() }

fn Writer.start_row(edit self, rows_to_keep_together: Int = 1) {
  claim body(@pages) == body(old @pages)

  // A thick sample needs more room than a row of braille does.
  pitch = max(@style.row_pitch(), @style.line_width + max(@style.line_gap, @style.braille_gap))
  area = @style.printable()
  if @pages.is_empty() or @top + rows_to_keep_together * pitch + cell_height > area.bottom {
    var page = @style.blank_page()
    page.write(@style.at_top_right(@table.translate("key {@pages.size + 1}")))
    @pages.push(page)
    @top = area.top
  }

  @top += pitch
}

fn Writer.write(edit self, left: Int, phrase: Phrase) {
  claim if succeeds {
    body(@pages) == body(old @pages) + [Label { corner: Point { x: left, y: @top }, phrase }]
  }

  @pages[@pages.size - 1].write(Label { corner: Point { x: left, y: @top }, phrase })
}

// A sample is left out if it would be too short for its texture, and so feel solid.
fn Writer.draw_sample(edit self, left: Int, right: Int, pattern: Texture) {
  claim body(@pages) == body(old @pages)

  y = @top + cell_height / 2
  sample = Stroke([Point { x: left, y }, Point { x: right, y }])
  whole = Stretch { from: 0, to: sample.length() }
  if not pattern.shows_on(whole, @style.dash_spacing()) { return }
  marks = pattern.marks(whole, @style.dash_spacing())
  @pages[@pages.size - 1].draw_all(marks.map(mark => Line {
    points: sample.points_in(mark),
    width: @style.line_width,
  }))
}

// Breaks at blank cells, and within a word only if it's longer than a row. Returns none if a number
// is.
fn wrap(cells: [Cell], width: Int, table: Table) -> List<List<Cell>>? {
  require width > 0
  claim if result is some(rows) { rows.flat_map(row => raised(row)) == raised(cells) }

  var rows = List<List<Cell>>(), start = 0
  while cells.size - start > width {
    invariant rows.flat_map(row => raised(row)) == raised(cells[..start])

    if cells[start..start + width + 1].find_last_where(cell => cell == braille.blank) is some(space)
        and space > 0 {
      rows.push(copy cells[start..start + space])
      start += space + 1
    } else {
      var end = start + width
      while end > start and not table.can_divide(cells, end) { end -= 1 }
      if end == start { return none }
      rows.push(copy cells[start..end])
      start = end
    }
  }

  rows.push(copy cells[start..])
  rows
}
