// Writes a page as SVG, in black alone. One unit is one millimeter, and nothing is transformed.
import markup
import ./braille { Label }
import ./geometry { Point, half_in_mm, in_mm }
import ./page { Line, Page }

pub fn render(page: Page, title: Str, line_width: Int) -> Text {
  (width, height) = (in_mm(page.paper.width()), in_mm(page.paper.height()))
  heading: Html = "<title>{title}</title>"
  ink: Html = """
    <g fill="none" stroke="black" stroke-linecap="round" stroke-linejoin="round">
    {page.lines.map(line => render_line(line, line_width))}</g>
    <g fill="black">
    {page.labels.map(render_label)}</g>
    """

  // Without the page rule, a browser picks its own paper and shrinks the sheet to fit its margins.
  // Html allows no style in an SVG, so this frame is plain text, and her words go in as Html.
  """
    <svg xmlns="http://www.w3.org/2000/svg" width="{width}mm" height="{height}mm" viewBox="0 0 {width} {height}">
    {heading.xml()}
    <style>@page \{ size: {width}mm {height}mm; margin: 0 }</style>
    {ink.xml()}
    </svg>

    """
}

// The title of a document that begins as those of `render` do.
pub fn title_of(document: Str) -> Str? {
  (root, rest) = document.cut('\n')
  if not root.starts_with(`<svg xmlns="http://www.w3.org/2000/svg" width=`) { return none }
  (try rest).cut('\n').0.strip_prefix("<title>")?.strip_suffix("</title>")
}

fn render_line(line: Line, line_width: Int) -> Html {
  // Some printers drop a line of no length, so a dot is written as a circle.
  if line.points.all(point => point == line.points[0]) {
    radius = radius_of(line.width, line_width)
    return "<g fill=\"black\" stroke=\"none\">{circle(line.points[0], radius)}</g>\n"
  }

  points = line.points.map(point => "{in_mm(point.x)},{in_mm(point.y)}").join(" ")
  "<polyline stroke-width=\"{in_mm(line.width)}\" points=\"{points}\"/>\n"
}

// A large dot has to be the size that she gave, and the guide states, even if its radius then ends
// in half a micrometer. Any other dot only has to match the lines, so it's written in whole
// micrometers like the rest of the page, and rounding down can't narrow a gap.
fn radius_of(dot_size: Int, line_width: Int) -> Text {
  if dot_size > line_width { half_in_mm(dot_size) } else { in_mm(dot_size / 2) }
}

// The print goes in a title, which a screen reader can speak and a printer doesn't print.
fn render_label(label: Label) -> Html {
  dots = label.dots().map(dot => circle(dot, in_mm(braille.dot_radius)))
  "<g><title>{label.phrase.print}</title>{dots}</g>\n"
}

fn circle(center: Point, radius: Str) -> Html {
  "<circle cx=\"{in_mm(center.x)}\" cy=\"{in_mm(center.y)}\" r=\"{radius}\"/>"
}
