// Six-dot braille, and where its dots go on the paper.
import ./geometry { Point, Rect }

// The standard sizes, in micrometers. A pitch is measured from center to center.
pub const dot_radius = 750
const dot_pitch = 2500
pub const cell_pitch = 6000
pub const line_pitch = 10_000
const cell_width = dot_pitch + 2 * dot_radius
pub const cell_height = 2 * dot_pitch + 2 * dot_radius

// The white space that one blank cell leaves between two words.
pub const word_space = 2 * cell_pitch - cell_width

// The white space between two lines.
pub const line_space = line_pitch - cell_height

// Bit 0 is dot 1, and bit 5 is dot 6, as in Unicode.
pub type Cell = u8 where it < 64

pub const blank: Cell = 0
const unicode_blank = 0x2800

pub fn from_unicode(character: Char) -> Cell? { Cell.of(Int(character) - unicode_blank) }

// Some text, both in print and in braille.
pub data Phrase { print: Text, cells: List<Cell> }

pub fn Phrase.width(self) -> Int {
  if @cells.is_empty() { 0 } else { (@cells.size - 1) * cell_pitch + cell_width }
}

pub fn Phrase.followed_by(self, next: Phrase) -> Phrase {
  Phrase { print: @print + next.print, cells: @cells + next.cells }
}

pub fn Phrase.unicode(self) -> Text {
  var text = ""
  for cell in @cells {
    text.push_char(Char.of(unicode_blank + Int(cell)) else panic("every cell is in Unicode"))
  }

  text
}

// How many cells fit side by side in this width.
pub fn cells_within(width: Int) -> Int { (width + cell_pitch - cell_width).floor_div(cell_pitch) }

// One line of braille, placed by its top left corner. It has no size or angle that could be set.
pub data Label { corner: Point, phrase: Phrase }

// The space that the cells take, including their unraised dots.
pub fn Label.bounds(self) -> Rect {
  Point { x, y } = @corner
  Rect { left: x, top: y, right: x + @phrase.width(), bottom: y + cell_height }
}

// Whether a dot is centered on one of the six places of one of the label's cells, if those are
// upright and full size. The sizes are written out so that a change to a constant is caught.
pub spec fn is_full_size(label: Label, dot: Point) -> Bool {
  across = dot.x - label.corner.x
  down = dot.y - label.corner.y
  0 <= across < 6000 * label.phrase.cells.size
    and (across % 6000 == 750 or across % 6000 == 3250)
    and (down == 750 or down == 3250 or down == 5750)
}

// Whether one of the dots is at this place of this cell. Places 0 to 2 run down the left.
spec fn is_raised(dots: [Point], corner: Point, cell: Int, place: Int) -> Bool {
  any dot in dots {
    dot.x == corner.x + 6000 * cell + (if place < 3 { 750 } else { 3250 })
      and dot.y == corner.y + 750 + 2500 * (place % 3)
  }
}

// Whether the dots are just those that the cells have, up to this place of this cell.
spec fn Label.has_dots_before(self, dots: [Point], end_cell: Int, end_place: Int) -> Bool {
  every index, cell in @phrase.cells {
    every place in 0..6 {
      is_raised(dots, @corner, index, place)
        == (((cell >> place) & 1) == 1
          and (index < end_cell or (index == end_cell and place < end_place)))
    }
  }
}

// The centers of the raised dots.
pub fn Label.dots(self) -> List<Point> {
  claim every dot in result { is_full_size(self, dot) }
  claim @has_dots_before(result, @phrase.cells.size, 0)

  var dots = List<Point>()
  for index, cell in @phrase.cells {
    invariant @has_dots_before(dots, index, 0)

    for bit in 0..6 {
      if ((cell >> bit) & 1) == 0 { continue }
      dots.push(Point {
        x: @corner.x + index * cell_pitch + bit / 3 * dot_pitch + dot_radius,
        y: @corner.y + bit % 3 * dot_pitch + dot_radius,
      })
    }
  }

  dots
}

expect from_unicode('⠿') == 63 and from_unicode('⡀') is none and from_unicode('a') is none
expect cells_within(10_000) == 2 and cells_within(9999) == 1

test "dots 1 to 3 run down the left of a cell, and 4 to 6 down the right" {
  label = Label { corner: Point { x: 100, y: 0 }, phrase: Phrase { print: "ez", cells: [17, 53] } }
  expect label.phrase.unicode() == "⠑⠵"
  expect label.bounds() == Rect { left: 100, top: 0, right: 10_100, bottom: 6500 }
  expect label.dots().map(dot => (dot.x, dot.y))
    == [(850, 750), (3350, 3250), (6850, 750), (6850, 5750), (9350, 3250), (9350, 5750)]
}
