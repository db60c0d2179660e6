// A sheet of paper with ink on it. All ink goes through `draw` and `write`, which refuse anything
// that would crowd braille, so no mistake in a layout can put a line through a label.
import ./braille { Label }
import ./geometry { Point, Rect, stays_away }

// A raised line with round ends and corners. Two equal points make a dot.
pub data Line { points: List<Point>, width: Int } where points.size >= 2

pub type Page {
  pub readonly paper: Rect,
  pub readonly braille_gap: Int,
  pub readonly lines: List<Line> = [],
  pub readonly labels: List<Label> = [],
}
  claim every label in @labels {
    every line in @lines { keeps_off(line, label, @braille_gap) }
  }
  claim every i in 0..@labels.size {
    every j in 0..i {
      are_apart(@labels[i].bounds(), @labels[j].bounds(), @braille_gap)
    }
  }
  claim every label in @labels { @paper.contains(label.bounds()) }

// The gap is measured from the edge of the ink, which is half the width from the line's center.
pub spec fn keeps_off(line: Line, label: Label, gap: Int) -> Bool {
  every i in 1..line.points.size {
    stays_away(label.bounds(), gap + line.width.ceil_div(2), line.points[i - 1], line.points[i])
  }
}

pub spec fn are_apart(a: Rect, b: Rect, gap: Int) -> Bool {
  a.right + gap <= b.left
    or b.right + gap <= a.left
    or a.bottom + gap <= b.top
    or b.bottom + gap <= a.top
}

pub data Crowded {}

pub Crowded is Shown {
  fn text(self) -> Text {
    "a fault in this program's layout would have crowded some braille"
  }
}

pub fn Page.new(paper: Rect, braille_gap: Int) -> Page { Page { paper, braille_gap } }

// Whether this page is `base`, with nothing changed but more ink added.
pub spec fn Page.extends(self, base: Page) -> Bool {
  @paper == base.paper
    and @braille_gap == base.braille_gap
    and base.lines.size <= @lines.size
    and base.labels.size <= @labels.size
    and @lines[..base.lines.size] == base.lines
    and @labels[..base.labels.size] == base.labels
}

pub fn Page.draw(edit self, take line: Line) {
  claim @extends(old self)

  if not @labels.all(label => line.is_clear_of(label, @braille_gap)) { fail Crowded {} }
  @lines.push(line)
}

pub fn Page.draw_all(edit self, lines: [Line]) {
  claim @extends(old self) and @labels == old @labels
  claim if succeeds { @lines == old @lines + lines }

  for line in lines { @draw(line) }
}

pub fn Page.write(edit self, take label: Label) {
  claim @extends(old self)

  if not @has_room_for(label) { fail Crowded {} }
  @labels.push(label)
}

pub fn Page.has_room_for(self, label: Label) -> Bool {
  @paper.contains(label.bounds())
    and @labels.all(other => read_separately(label.bounds(), other.bounds(), @braille_gap))
    and @lines.all(line => line.is_clear_of(label, @braille_gap))
}

pub fn Line.is_clear_of(self, label: Label, gap: Int) -> Bool {
  claim if result { keeps_off(self, label, gap) }

  bounds = label.bounds()
  for i in 1..@points.size {
    if not bounds.is_clear_of(@points[i - 1], @points[i], gap + @width.ceil_div(2)) { return false }
  }

  true
}

// However small the gap, labels need the space that parts two words or two lines of braille.
fn read_separately(a: Rect, b: Rect, gap: Int) -> Bool {
  across = max(a.left - b.right, b.left - a.right)
  down = max(a.top - b.bottom, b.top - a.bottom)
  across >= max(gap, braille.word_space) or down >= max(gap, braille.line_space)
}

// The harm that the rule is there to prevent, stated of the dots themselves and not of their boxes.
pub proof fn no_line_is_near_a_dot(page: Page, line: Line, label: Label, dot: Point, i: Int) {
  require page.lines.has(line), page.labels.has(label), 1 <= i < line.points.size
  require braille.is_full_size(label, dot), label.bounds().width() > 0

  spec center = Rect { left: dot.x, top: dot.y, right: dot.x, bottom: dot.y }
  spec margin = page.braille_gap + line.width.ceil_div(2)
  claim stays_away(center, braille.dot_radius + margin, line.points[i - 1], line.points[i])

  geometry.stays_away_from_part(
    label.bounds(),
    center,
    braille.dot_radius,
    margin,
    line.points[i - 1],
    line.points[i],
  )
}
