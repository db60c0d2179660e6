// Writes a page as SVG, in black alone. One unit is one millimeter, and nothing is transformed.
import markup
import ./braille { Label }
import ./geometry { Point, half_in_mm, in_mm }
import ./page { Line, Page }

// A dot's radius is rounded down to a micrometer, unless its diameter is `exact_size`.
pub fn render(page: Page, title: Str, exact_size: Int? = none) -> Text {
  (width, height) = (in_mm(page.paper.width()), in_mm(page.paper.height()))
  heading: Html = "<title>{title}</title>"
  ink: Html = """
    <g fill="none" stroke="black" stroke-linecap="round" stroke-linejoin="round">
    {page.lines.map(line => render_line(line, exact_size))}</g>
    <g fill="black">
    {page.labels.map(render_label)}</g>
    """

  // Without the page rule, a browser picks its own paper and shrinks the sheet to fit its margins.
  // Html allows no style in an SVG, so this frame is plain text, and her words go in as Html.
  """
    <svg xmlns="http://www.w3.org/2000/svg" width="{width}mm" height="{height}mm" viewBox="0 0 {width} {height}">
    {heading.xml()}
    <style>@page \{ size: {width}mm {height}mm; margin: 0 }</style>
    {ink.xml()}
    </svg>

    """
}

// The title of a document that begins as those of `render` do.
pub fn title_of(document: Str) -> Str? {
  (root, rest) = document.cut('\n')
  if not root.starts_with(`<svg xmlns="http://www.w3.org/2000/svg" width=`) { return none }
  (try rest).cut('\n').0.strip_prefix("<title>")?.strip_suffix("</title>")
}

fn render_line(line: Line, exact_size: Int?) -> Html {
  // Some printers drop a line of no length, so a dot is written as a circle.
  if line.points.all(point => point == line.points[0]) {
    radius = if line.width == exact_size { half_in_mm(line.width) } else { in_mm(line.width / 2) }
    return "<g fill=\"black\" stroke=\"none\">{circle(line.points[0], radius)}</g>\n"
  }

  points = line.points.map(point => "{in_mm(point.x)},{in_mm(point.y)}").join(" ")
  "<polyline stroke-width=\"{in_mm(line.width)}\" points=\"{points}\"/>\n"
}

// The print goes in a title, which a screen reader can speak and a printer doesn't print.
fn render_label(label: Label) -> Html {
  dots = label.dots().map(dot => circle(dot, in_mm(braille.dot_radius)))
  "<g><title>{label.phrase.print}</title>{dots}</g>\n"
}

fn circle(center: Point, radius: Str) -> Html {
  "<circle cx=\"{in_mm(center.x)}\" cy=\"{in_mm(center.y)}\" r=\"{radius}\"/>"
}
