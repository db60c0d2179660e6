// Lays out what every sheet has in common: the title, and the axes with their names and numbers.
import ./braille { Label, Phrase, cell_height }
import ./braille_table { Table }
import ./geometry { Point, Rect, mm }
import ./page { Line, Page }
import ./samples { Sample }
import ./scale { Range, Scale }
import ./segment { Window }
import ./style { NoRoom, Style }

const tick_length = 4 * mm

// The tick at zero is longer, as a landmark.
const zero_tick_length = 7 * mm

const min_tick_spacing = 15 * mm
const max_steps = 10

pub data Captions { title: Phrase, x_name: Phrase, y_name: Phrase }

// `page` has the axes on it, and `plot` is the part of it where curves go. The two axes meet at
// `corner`. There's room for ink to reach `overhang` further out of the plot than a line does.
pub data Axes { page: Page, plot: Rect, overhang: Int, corner: Point, x: Scale, y: Scale }

pub data Unnumberable { axis: Text }

pub Unnumberable is Shown {
  fn text(self) -> Text {
    "the {@axis} values are too large or too small to number an axis"
  }
}

// One axis, with the places of its first and last ticks.
data Ruler { scale: Scale, numbers: List<Phrase>, start: Int, end: Int }

fn Ruler.position(self, tick: Int) -> Int { @start + (@end - @start) * tick / @scale.steps() }
fn Ruler.widest_number(self) -> Int { @numbers.map(number => number.width()).max() else 0 }

// Leaves a column to the right of the plot for labels that are at most `label_width` wide.
pub fn lay_out(
  style: Style,
  table: Table,
  captions: Captions,
  x_range: Range,
  y_range: Range,
  label_width: Int,
  overhang: Int = 0,
) -> Axes {
  claim if succeeds { result.page.braille_gap == style.braille_gap }

  area = style.printable()
  x_name_top = area.bottom - cell_height
  x_numbers_top = x_name_top - style.row_pitch()

  // The axes stand off from the plot, so that a curve along its edge is still a full gap away.
  stand_off = style.line_spacing() + overhang
  plot_to_numbers = stand_off + zero_tick_length + style.label_spacing()

  top = area.top
    + 2 * style.row_pitch()
    + max(cell_height, style.line_width + 2 * overhang).ceil_div(2)
  y = vertical_ruler(style, table, y_range, top, x_numbers_top - plot_to_numbers)
  left = area.left + y.widest_number() + plot_to_numbers
  x = horizontal_ruler(
    style,
    table,
    x_range,
    left,
    area.right - label_width - style.label_spacing() - overhang,
  )

  var page = style.blank_page()
  write_at(edit page, captions.title, area.left, area.top)
  write_at(edit page, captions.y_name, area.left, area.top + style.row_pitch())
  write_at(
    edit page,
    captions.x_name,
    min(x.start, area.right - captions.x_name.width()),
    x_name_top,
  )

  corner = Point { x: x.start - stand_off, y: y.start + stand_off }
  width = style.line_width
  page.draw(Line {
    points: [Point { ..corner, y: y.end }, corner, Point { ..corner, x: x.end }],
    width,
  })

  for tick, number in x.numbers {
    root = Point { ..corner, x: x.position(tick) }
    page.draw(Line { points: [root, Point { ..root, y: root.y + length_of_tick(number) }], width })
    write_at(edit page, number, root.x - number.width() / 2, x_numbers_top)
  }

  for tick, number in y.numbers {
    root = Point { ..corner, y: y.position(tick) }
    page.draw(Line { points: [root, Point { ..root, x: root.x - length_of_tick(number) }], width })
    write_at(
      edit page,
      number,
      x.start - plot_to_numbers - number.width(),
      root.y - cell_height / 2,
    )
  }

  Axes {
    page,
    plot: Rect { left: x.start, top: y.end, right: x.end, bottom: y.start },
    overhang,
    corner,
    x: x.scale,
    y: y.scale,
  }
}

fn length_of_tick(number: Phrase) -> Int {
  if number.print == "0" { zero_tick_length } else { tick_length }
}

fn write_at(edit page: Page, phrase: Phrase, x: Int, y: Int) {
  if not phrase.cells.is_empty() { page.write(Label { corner: Point { x, y }, phrase }) }
}

fn vertical_ruler(style: Style, table: Table, range: Range, top: Int, bottom: Int) -> Ruler {
  spacing = max(max(min_tick_spacing, style.line_spacing()), style.row_pitch())
  for choice in choices(range, "y") {
    if choice.steps() * spacing > bottom - top { continue }
    return Ruler { scale: choice, numbers: numbers_of(choice, table), start: bottom, end: top }
  }

  fail NoRoom { what: "the y axis and its numbers" }
}

// Braille can't shrink, so the width of the numbers decides how many ticks there are.
fn horizontal_ruler(style: Style, table: Table, range: Range, left: Int, right: Int) -> Ruler {
  area = style.printable()
  for choice in choices(range, "x") {
    numbers = numbers_of(choice, table)
    start = max(left, area.left + numbers[0].width() / 2)
    end = min(right, area.right - numbers[choice.steps()].width() / 2)
    var spacing = max(min_tick_spacing, style.line_spacing())
    for tick in 1..numbers.size {
      spacing =
        max(spacing, (numbers[tick - 1].width() + numbers[tick].width()) / 2 + style.column_gap())
    }

    if choice.steps() * spacing <= end - start {
      return Ruler { scale: choice, numbers, start, end }
    }
  }

  fail NoRoom { what: "the x axis and its numbers" }
}

fn choices(range: Range, axis: Str) -> List<Scale> {
  scales = scale.covering(range, max_steps)
  if scales.is_empty() { fail Unnumberable { axis } }
  scales
}

fn numbers_of(choice: Scale, table: Table) -> List<Phrase> {
  choice.numbers().map(number => table.translate_number(number))
}

pub fn Axes.window(self) -> Window { Window { x: @x.window(), y: @y.window() } }

// Where a value goes on the paper. One that a rounding error or the scale's slack left just outside
// the plot goes on its edge.
pub fn Axes.across(self, x: F64) -> Int { @plot.left + offset(x, @x.ends, @plot.width()) }
pub fn Axes.down(self, y: F64) -> Int { @plot.bottom - offset(y, @y.ends, @plot.height()) }

pub fn Axes.point_of(self, sample: Sample) -> Point {
  Point { x: @across(sample.x), y: @down(sample.y) }
}

// What each axis reads at a place on the paper.
pub fn Axes.x_number_at(self, across: Int) -> Text {
  @x.number_at(across - @plot.left, @plot.width())
}

pub fn Axes.y_number_at(self, down: Int) -> Text {
  @y.number_at(@plot.bottom - down, @plot.height())
}

fn offset(value: F64, ends: Range, length: Int) -> Int {
  ((value - ends.low) / (ends.high - ends.low) * F64(length)).round().to_int_clamped(0, length)
}
