// The paper and the sizes that suit one reader's fingers. Lengths are in micrometers.
import ./braille { Label, Phrase }
import ./geometry { Point, Rect, mm }
import ./page { Page }
import ./stroke { Stroke }

pub table Paper | title: Str | short_side: Int | long_side: Int {
  a4            | "A4"       | 210_000         | 297_000
  a3            | "A3"       | 297_000         | 420_000
  letter        | "Letter"   | 215_900         | 279_400
  tabloid       | "Tabloid"  | 279_400         | 431_800
}

// Home printers can't print to the edge.
const margin = 10 * mm

// A gap is white space, measured from one edge of the ink to the next. `given_dot_size` is the
// diameter that she asked for lone dots, which is at least the line width. Only the guide cares
// whether she gave one, so all that's drawn goes by `dot_size()`.
pub data Style {
  paper: Paper,
  is_portrait: Bool,
  line_width: Int,
  line_gap: Int,
  dash_gap: Int,
  braille_gap: Int,
  long_stretch: Int,
  given_dot_size: Int? = none,
}

pub fn Style.dot_size(self) -> Int { @given_dot_size else @line_width }

// How much further from its center a lone dot reaches than a line does.
pub fn Style.dot_overhang(self) -> Int { (@dot_size() - @line_width).ceil_div(2) }

// How wide a stroke's ink is.
pub fn Style.width_of(self, stroke: Stroke) -> Int {
  claim if stroke.points.size > 1 { result == @line_width }

  if stroke.is_dot() { @dot_size() } else { @line_width }
}

pub fn Style.blank_page(self) -> Page {
  (short, long) = (@paper.short_side, @paper.long_side)
  (right, bottom) = if @is_portrait { (short, long) } else { (long, short) }
  Page(Rect { left: 0, top: 0, right, bottom }, @braille_gap)
}

pub fn Style.printable(self) -> Rect { @blank_page().paper.grown(-margin) }

// Where a sheet's number goes.
pub fn Style.at_top_right(self, phrase: Phrase) -> Label {
  Label { corner: Point { x: @printable().right - phrase.width(), y: @printable().top }, phrase }
}

// The least distance between the centers of two lines.
pub fn Style.line_spacing(self) -> Int { @line_gap + @line_width }

// The least distance between the centers of two curves' ink, if it has these widths.
pub fn Style.spacing(self, one: Int, other: Int) -> Int { @line_gap + (one + other).ceil_div(2) }

// The least distance along a line from the end of one dash to the start of the next.
pub fn Style.dash_spacing(self) -> Int { @dash_gap + @line_width }

// The least distance between the centers of two lone dots of one curve.
pub fn Style.dot_spacing(self) -> Int { @dash_gap + @dot_size() }

// The least distance from the center of a line to braille.
pub fn Style.label_spacing(self) -> Int { @braille_gap + @line_width.ceil_div(2) }

// The distance from one row of braille to the next.
pub fn Style.row_pitch(self) -> Int { max(braille.line_pitch, braille.cell_height + @braille_gap) }

// The white space between two labels in a row.
pub fn Style.column_gap(self) -> Int { max(braille.word_space, @braille_gap) }

pub data NoRoom { what: Text }

pub NoRoom is Shown {
  fn text(self) -> Text {
    "there's no room for {@what}; try larger paper or smaller gaps"
  }
}
