// Writes the plain text guide. It's meant for a screen reader or a braille display, so it has one
// fact on each line, and no columns or drawn characters.
import ./axes { Axes, Captions }
import ./braille { Label }
import ./geometry { Point, in_mm }
import ./graph { Graph }
import ./key { Entry }
import ./meetings { Meeting }
import ./output
import ./parting { run_too_close }
import ./plotting { Extent, Extremes }
import ./reference { Direction, Reference, References }
import ./samples { Curve }
import ./scale { Scale }
import ./sheets { Sheet }
import ./stroke { Stroke }
import ./style { Style }

pub fn write(graph: Graph, key_sheet_count: Int, style: Style) -> Text {
  sections_of(graph, key_sheet_count, style)
    .filter(lines => not lines.is_empty())
    .map(lines => lines.join("\n") + "\n")
    .join("\n")
}

// Whether these lines are a heading and then one line for each entry, in order.
spec fn lists_key(lines: [Text], entries: [Entry]) -> Bool {
  lines.size == entries.size + 1 and every i, entry in entries {
    lines[i + 1].starts_with("{entry.abbreviation.print} (")
      and lines[i + 1].ends_with(") means {entry.meaning.print}.")
  }
}

fn sections_of(graph: Graph, key_sheet_count: Int, style: Style) -> List<List<Text>> {
  claim graph.key.entries.is_empty()
    or (result.last() is some(lines) and lists_key(lines, graph.key.in_order()))

  too_close = close_names(graph, style)
  var sections: List<List<Text>> = [
    introduction(graph.captions.title.print, style),
    about_axes(graph.captions, graph.axes) + about_references(graph.references),
  ]
  for index, sheet in graph.sheets {
    sections.push(about_sheet(graph, index))
    for rank, member in sheet.members {
      sections.push(about_curve(graph, sheet, rank, too_close[member]))
    }
  }

  sections.push(warnings(graph).map(warning => "Warning: {warning}."))
  sections.push(about_key(graph, key_sheet_count))
  sections
}

// What the reader should know before she uses any paper.
pub fn warnings(graph: Graph) -> List<Text> {
  var found = List<Text>()
  if graph.x_headings.size > 1 {
    headings = graph.x_headings.map(heading => "\"{heading}\"").join(", ")
    found.push("the x headings differ ({headings}), but all the files share one axis")
  }

  for curve in graph.curves {
    name = curve.name.print
    track = curve.track
    if track.strokes.is_empty() {
      found.push("\"{name}\" is outside the axes, and isn't drawn")
    }

    if track.warnings.too_close_to_itself is some(point) {
      start = place(point, graph.axes)
      found.push("\"{name}\" runs too close to itself, from {start}; a narrower range may help")
    }

    if track.warnings.merged_dot is some(point) {
      example = place(point, graph.axes)
      found.push("\"{name}\" has dots that are too close to feel apart, as at {example}")
    }
  }

  for line in graph.references.outside {
    found.push("the line {line.name()} is outside the axes, and isn't drawn")
  }

  found
}

fn introduction(title: Str, style: Style) -> List<Text> {
  orientation = if style.is_portrait { "portrait" } else { "landscape" }
  var lines: List<Text> = [
    if title.is_empty() { output.guide_heading } else { "{output.guide_heading}: {title}" },
    "Print on {style.paper.title} paper, {orientation}, at 100 percent, with no margins. Fit to page would shrink the braille.",
    "Each sheet has its number in the top right corner.",
    "Lines are {in_mm(style.line_width)} mm wide, and at least {in_mm(style.line_gap)} mm from other curves and {in_mm(style.braille_gap)} mm from braille.",
    "Where two curves meet, the one that's listed later has a break of at most {in_mm(style.long_stretch)} mm.",
  ]
  if style.given_dot_size is some(size) { lines.push("Lone dots are {in_mm(size)} mm across.") }
  lines
}

fn about_axes(captions: Captions, axes: Axes) -> List<Text> {
  [
    "The axes are the same on every sheet. A tick at zero is longer than the others.",
    about_axis("Along the bottom", captions.x_name.print, axes.x),
    about_axis("Up the left side", captions.y_name.print, axes.y),
    "Places are given as (across, up), to a hundredth of the step between ticks.",
  ]
}

fn about_axis(side: Str, name: Str, scale: Scale) -> Text {
  "{side} is {if name.is_empty() { "an unnamed axis" } else { name }}, with ticks at {scale.numbers().join(", ")}."
}

fn about_references(references: References) -> List<Text> {
  if references.drawn.is_empty() { return [] }
  [
    "Reference lines: {references.in_order().map(line => line.name()).join(", ")}.",
    "Reference lines are solid and {in_mm(references.width)} mm wide. They stop short of curves and braille.",
  ]
}

fn about_sheet(graph: Graph, index: Int) -> List<Text> {
  sheet = graph.sheets[index]
  count = sheet.members.size.with_noun("curve", "curves")
  var lines: List<Text> = ["Sheet {index + 1}, in {output.sheet_name(index)}, has {count}."]
  for at, line in graph.references.drawn {
    if sheet.rulings[at].is_empty() { lines.push("There's no room here for {line.name()}.") }
  }

  lines
}

// For each curve, the names of those that run too close to it. Measuring a pair is slow, so it's
// done once for both of them.
fn close_names(graph: Graph, style: Style) -> List<List<Text>> {
  var names = List.filled(graph.curves.size, List<Text>())
  for later, curve in graph.curves {
    for earlier in 0..later {
      other = graph.curves[earlier]
      if not run_too_close(curve.track, other.track, style) { continue }
      names[later].push(other.name.print)
      names[earlier].push(curve.name.print)
    }
  }

  names
}

// `rank` is the curve's position on its sheet.
fn about_curve(graph: Graph, sheet: Sheet, rank: Int, too_close: [Text]) -> List<Text> {
  curve = graph.curves[sheet.members[rank]]
  track = curve.track
  ink = sheet.inks[rank]
  axes = graph.axes
  feel: Text = if track.is_only_dots() {
    "no line, just {track.strokes.size.with_noun("dot", "dots")}"
  } else {
    "{ink.texture.title} line"
  }

  var lines: List<Text> = [
    "{curve.name.print}: {feel}.",
    "Its label, {track.label.print}, is {label_place(sheet.labels[rank], axes)}.",
  ]
  lines.append(about_course(track.strokes, curve.extent, axes))
  if not ink.breaks.is_empty() {
    count = ink.breaks.size.with_noun("break", "breaks")
    lines.push("It has {count}, at {places(ink.breaks, axes)}.")
  }

  if not too_close.is_empty() {
    lines.push("It runs too close to share a sheet with: {too_close.join("; ")}.")
  }

  lines + about_meetings(curve.given, graph)
}

fn label_place(label: Label, axes: Axes) -> Text {
  bounds = label.bounds()
  start = Point { x: bounds.left, y: (bounds.top + bounds.bottom) / 2 }
  if start.x <= axes.plot.right { return "at {place(start, axes)}" }
  "in the right margin, level with {axes.y_number_at(start.y)}"
}

// Whether the last of these lines gives the place of every lone dot, if the curve has a line too.
spec fn lists_lone_dots(lines: [Text], strokes: [Stroke], axes: Axes) -> Bool {
  if any stroke in strokes { stroke.length() > 0 } {
    every stroke in strokes {
      if stroke.length() == 0 {
        lines.last() is some(line) and line.contains(place(stroke.points[0], axes))
      }
    }
  }
}

fn about_course(strokes: [Stroke], extent: Extent, axes: Axes) -> List<Text> {
  claim lists_lone_dots(result, strokes, axes)

  points = strokes.flat_map(stroke => stroke.points)
  hidden = about_clipping(extent, axes)
  if points.size == 1 {
    return ["It's a single dot, at {place(points[0], axes)}."] + hidden
  }

  parts: Text = if strokes.size > 1 { ", in {strokes.size} separate parts" } else { "" }
  ends = "It runs from {place(points[0], axes)} to {place(points[points.size - 1], axes)}{parts}."
  opening = if extent.has_sample_outside { "Within the axes, it's" } else { "It's" }
  [ends]
    + hidden
    + ["{opening} {about_heights(extent, points, axes)}."]
    + about_lone_dots(strokes, axes)
}

// Only a curve's lines have its texture, so nothing on the sheet says which lone dots are its own.
fn about_lone_dots(strokes: [Stroke], axes: Axes) -> List<Text> {
  claim lists_lone_dots(result, strokes, axes)

  dots = strokes.filter(stroke => stroke.is_dot()).map(stroke => stroke.start())
  if dots.is_empty() or dots.size == strokes.size { return [] }
  ["It has {dots.size.with_noun("lone dot", "lone dots")}, at {places(dots, axes)}."]
}

// `points` are the curve's on the paper.
fn about_heights(extent: Extent, points: [Point], axes: Axes) -> Text {
  Extremes { highest, lowest } =
    extent.extremes else panic("a curve on a sheet has a place within the axes")
  if highest.y == lowest.y { return "level" }
  if points.all(point => point.y == points[0].y) { return "level at this scale" }
  "highest at {place(axes.point_of(highest), axes)} and lowest at {place(axes.point_of(lowest), axes)}"
}

fn about_clipping(extent: Extent, axes: Axes) -> List<Text> {
  var lines = List<Text>()
  if extent.has_sample_outside { lines.push("Some of it is outside the axes.") }
  if not extent.cuts.is_empty() { lines.push("It's cut off at {places(extent.cuts, axes)}.") }
  lines
}

fn about_meetings(curve: Curve, graph: Graph) -> List<Text> {
  graph.references.drawn
    .filter(line => line.is_numbered)
    .map(line => about_line(curve, line, graph.axes))
}

fn about_line(curve: Curve, line: Reference, axes: Axes) -> Text {
  told =
    meetings.find(curve, line, axes).map(meeting => about_meeting(meeting, line.direction, axes))
  if told.is_empty() { return "It doesn't meet {line.name()} within the axes." }
  "It meets {line.name()} at {told.join(", ")}."
}

fn about_meeting(meeting: Meeting, direction: Direction, axes: Axes) -> Text {
  at = place_along(meeting.at, direction, axes)
  match meeting.way {
    :rising => "{at} going {direction.forward}"
    :falling => "{at} going {direction.backward}"
    :touching => "{at} touching"
    :at_end => "{at} at an end"
    :along(to) => "{at} to {place_along(to, direction, axes)} along it"
  }
}

// The value goes by way of the paper, so that it's rounded just as the guide's other places are.
fn place_along(value: F64, direction: Direction, axes: Axes) -> Text {
  match direction {
    :level => axes.x_number_at(axes.across(value))
    :upright => axes.y_number_at(axes.down(value))
  }
}

fn places(points: [Point], axes: Axes) -> Text {
  claim every point in points { result.contains(place(point, axes)) }

  points.map(point => place(point, axes)).join(", ")
}

fn place(point: Point, axes: Axes) -> Text {
  "({axes.x_number_at(point.x)}, {axes.y_number_at(point.y)})"
}

fn about_key(graph: Graph, key_sheet_count: Int) -> List<Text> {
  claim graph.key.entries.is_empty() or lists_key(result, graph.key.in_order())

  if graph.key.entries.is_empty() { return [] }
  files = List.filled_by(key_sheet_count, index => output.key_name(index))
  var lines: List<Text> = ["The key is also in braille, in {files.join(", ")}."]
  entries = graph.key.in_order()
  for entry in entries {
    lines.push(
      "{entry.abbreviation.print} ({entry.abbreviation.unicode()}) means {entry.meaning.print}."
    )
  }

  lines
}
