// Values that the tests of several modules share.
import ./axes { Axes, Captions }
import ./braille_table { Table }
import ./geometry { Point, mm }
import ./graph { Graph }
import ./reference { LineList, Wanted }
import ./request { Request }
import ./samples { Curve }
import ./scale { Range }
import ./stroke { Stroke }
import ./style { Style }
import ./track { Track }

pub const ueb_text: Str = embed "../tables/ueb.txt"

pub fn ueb() -> Table { braille_table.parse(ueb_text) }

pub const usual_style = Style {
  paper: :a4,
  is_portrait: false,
  line_width: mm,
  line_gap: 3 * mm,
  dash_gap: 2 * mm,
  braille_gap: 3 * mm,
  long_stretch: 20 * mm,
}

pub fn with_dots_of(millimeters: Int) -> Style {
  Style { ..usual_style, given_dot_size: millimeters * mm }
}

// Axes that both run from 0 to 10.
pub fn ten_by_ten(sizes: Style = usual_style) -> Axes {
  table = ueb()
  captions = Captions {
    title: table.translate("Graph"),
    x_name: table.translate("x"),
    y_name: table.translate("y"),
  }

  range = Range { low: 0.0, high: 10.0 }
  axes.lay_out(sizes, table, captions, range, range, 10 * mm)
}

// A track on `ten_by_ten`, whose corners are given in millimeters from the paper's top left.
pub fn track_through(corners: [(Int, Int)], name: Str = "ab") -> Track {
  track_of([corners], usual_style, name)
}

// The same, with the pen lifted between one list of corners and the next.
pub fn track_of(parts: [List<(Int, Int)>], sizes: Style, name: Str = "ab") -> Track {
  strokes = parts.map(corners => Stroke(corners.map(((x, y)) => Point { x: x * mm, y: y * mm })))
  Track(ueb().translate(name), strokes, ten_by_ten().plot, sizes)
}

pub fn level_track(y: Int) -> Track { track_through([(60, y), (160, y)]) }

pub fn request_for(csv: Str) -> Request {
  file = samples.parse(csv)
  Request { title: "", x_name: file.x_name, y_name: "y", curves: file.curves, max_label_cells: 6 }
}

// A space ends a row, as a new line does, so that "0,0 1,1" is two samples.
fn csv_of(header: Str, rows: Str) -> Text { "{header}\n{rows.replace(" ", "\n")}" }

pub fn curve_of(rows: Str) -> Curve { samples.parse(csv_of("x,f", rows)).curves[0] }

// Draws the rows on axes that both run from 0 to `end`.
pub fn graph_of(
  rows: Str,
  sizes: Style = usual_style,
  end: F64 = 10.0,
  header: Str = "x,f",
) -> Graph {
  range = Range { low: 0.0, high: end }
  request = Request { ..request_for(csv_of(header, rows)), x_range: range, y_range: range }
  graph.draw(request, ueb(), sizes)
}

// Takes the lists as they're typed, or "" for no lines.
pub fn wanted_lines(level: Str, upright: Str = "") -> Wanted {
  Wanted { level: line_list(level), upright: line_list(upright), width: mm / 2 }
}

fn line_list(text: Str) -> LineList {
  if text.is_empty() {
    LineList {}
  } else {
    LineList.read(text) else panic("a test's list is valid")
  }
}
