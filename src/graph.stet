// Makes a whole tactile graph from sampled curves: first the labels, then the axes, then the
// sheets.
import ./axes { Axes, Captions }
import ./braille { Cell, Phrase }
import ./braille_table { Table }
import ./clipping
import ./ink
import ./key { Key }
import ./plotting { Extent, Plotted }
import ./reference { References }
import ./samples { Curve }
import ./scale { Range }
import ./sheets { Sheet, can_be_told_apart, times_drawn }
import ./style { NoRoom, Style }
import ./texture { Texture }
import ./track { Track }

pub data Request {
  title: Text,
  x_name: Text,
  // The different headings that the files give x, in order. There are none if she named it herself.
  x_headings: List<Text> = [],
  y_name: Text,
  curves: List<Curve>,
  max_label_cells: Int,
  x_range: Range? = none,
  y_range: Range? = none,
}

// `names`, `tracks` and `extents` have an item for each of the request's curves.
pub data Graph {
  names: List<Phrase>,
  tracks: List<Track>,
  extents: List<Extent>,
  key: Key,
  axes: Axes,
  sheets: List<Sheet>,
  references: References = References {},
}

pub type Undrawable = same_name(first: Text, second: Text) | all_outside

pub Undrawable is Shown {
  fn text(self) -> Text {
    match self {
      :same_name(first, second) =>
        "the curves \"{first}\" and \"{second}\" have the same name in braille"
      :all_outside => "no curve is within the ranges of the axes"
    }
  }
}

pub fn draw(request: Request, table: Table, style: Style) -> Graph {
  claim if succeeds {
    every index, track in result.tracks {
      track.label == result.names[index] or result.key.explains(track.label, result.names[index])
    }
  }

  // She can't take one curve's label for another's, or look up a name and find another meaning.
  claim if succeeds {
    every j, track in result.tracks {
      (every i in 0..j { result.tracks[i].label.cells != track.label.cells })
        and every entry in result.key.entries {
          if entry.abbreviation.cells == track.label.cells { entry.meaning == result.names[j] }
        }
    }
  }

  claim if succeeds {
    result.tracks.size == request.curves.size and every index, track in result.tracks {
      times_drawn(result.sheets, index) == if track.strokes.is_empty() { 0 } else { 1 }
    }
  }

  claim if succeeds {
    every sheet in result.sheets {
      can_be_told_apart(sheet.members, result.tracks, style)
        and sheet.keeps_gaps(result.tracks, result.axes, style)
        and not ink.has_dots_and_dotted_line(sheet.members, sheet.inks, result.tracks)
        and sheet.labels_each(result.tracks)
        and sheet.page.extends(result.axes.page)
    }
  }

  // No lone dot is left out, resized or moved.
  claim if succeeds {
    every sheet in result.sheets {
      sheet.has_whole_dots(result.tracks, style.given_dot_size else style.line_width)
    }
  }

  // The pages keep the gap around braille that she asked for.
  claim if succeeds { result.axes.page.braille_gap == style.braille_gap }

  names = request.curves.map(curve => table.translate(curve.name))
  check_distinct(names)
  (title, x_name, y_name) = (
    table.translate(request.title),
    table.translate(request.x_name),
    table.translate(request.y_name),
  )

  // A caption may fill its row, apart from the room for the highest possible sheet number.
  number_width = table.translate("{names.size}").width() + style.column_gap()
  max_caption_cells = braille.cells_within(style.printable().width() - number_width)
  if max_caption_cells < 2 { fail NoRoom { what: "the names of the axes" } }
  limits = names.map(name => (name, request.max_label_cells))
    + [title, x_name, y_name].map(caption => (caption, max_caption_cells))
  abbreviations = Key(limits, table.letters())
  labels = names.map(name => abbreviations.label_for(name, request.max_label_cells))
  captions = Captions {
    title: abbreviations.label_for(title, max_caption_cells),
    x_name: abbreviations.label_for(x_name, max_caption_cells),
    y_name: abbreviations.label_for(y_name, max_caption_cells),
  }

  label_width = labels.map(label => label.width()).max() else 0
  frame = axes_for(request, captions, label_width, table, style)
  var tracks = List<Track>(), extents = List<Extent>()
  for index, curve in request.curves {
    Plotted { strokes, extent } = plotting.plot(curve, frame)
    tracks.push(Track(labels[index], strokes, frame.plot, style))
    extents.push(extent)
  }

  drawn = sheets.arrange(tracks, frame, table, style)
  if drawn.is_empty() { fail Undrawable.all_outside }
  Graph { names, tracks, extents, key: abbreviations, axes: frame, sheets: drawn }
}

// The plot only gives up room to large dots if one of them is near its edge.
fn axes_for(
  request: Request,
  captions: Captions,
  label_width: Int,
  table: Table,
  style: Style,
) -> Axes {
  claim if succeeds { result.page.braille_gap == style.braille_gap }

  (x_range, y_range) = ranges_of(request) else fail Undrawable.all_outside
  usual = axes.lay_out(style, table, captions, x_range, y_range, label_width)
  overhang = style.dot_overhang()
  inner = usual.plot.grown(-overhang)
  has_room = overhang == 0
    or request.curves.all(curve => plotting.lone_dots(curve, usual).all(dot => inner.has(dot)))
  if has_room { return usual }
  axes.lay_out(style, table, captions, x_range, y_range, label_width, overhang)
}

// The index of the sheet that has the curve with this label, and the texture of its line, if it has
// one.
pub fn Graph.place_of(self, label: Phrase) -> (Int, Texture?)? {
  for index, sheet in @sheets {
    rank = sheet.members.find_where(member => @tracks[member].label == label) else continue
    if @tracks[sheet.members[rank]].is_only_dots() { return (index, none) }
    return (index, sheet.inks[rank].texture)
  }

  none
}

fn check_distinct(names: [Phrase]) {
  claim if succeeds {
    every j, name in names {
      every i in 0..j { names[i].cells != name.cells }
    }
  }

  var seen = Map<List<Cell>, Text>()
  for name in names {
    if seen.get(name.cells) is some(first) { fail Undrawable.same_name(first, name.print) }
    seen[name.cells] = name.print
  }
}

// Unless it's given, the range of y fits the parts of the curves that are within the range of x.
fn ranges_of(request: Request) -> (Range, Range)? {
  x_range = try (request.x_range else Range.around(request.curves.flat_map(x_values)))
  y_range = try (request.y_range
    else Range.around(request.curves.flat_map(curve => clipping.heights_within(curve, x_range))))
  (x_range, y_range)
}

fn x_values(curve: Curve) -> List<F64> {
  curve.branches.flat_map(branch => branch.map(sample => sample.x))
}
