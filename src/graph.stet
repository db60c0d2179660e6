// Makes a whole tactile graph from sampled curves: first the names, then the axes, then each
// curve's place on them, and then the sheets.
import ./axes { Axes, Captions }
import ./braille { Phrase }
import ./braille_table { Table }
import ./ink
import ./key { Key }
import ./naming { Name, Names }
import ./plotting { Extent, Plotted }
import ./reference { References }
import ./request { Request }
import ./samples { Curve }
import ./sheets { Sheet, can_be_told_apart, times_drawn }
import ./style { Style }
import ./texture { Texture }
import ./track { Track }

// All that's known of one curve: its full name, its samples, and how it lies on the axes.
pub data GraphCurve { name: Phrase, given: Curve, track: Track, extent: Extent }

// `curves` are in the order of the request, and a sheet's members are indexes into them. `captions`
// are in full, even if the sheets abbreviate them, and `x_headings` are the request's.
pub data Graph {
  captions: Captions,
  x_headings: List<Text>,
  curves: List<GraphCurve>,
  key: Key,
  axes: Axes,
  sheets: List<Sheet>,
  references: References = References {},
}

pub data AllOutside {}

pub AllOutside is Shown {
  fn text(self) -> Text { "no curve is within the ranges of the axes" }
}

pub fn draw(take request: Request, table: Table, style: Style) -> Graph {
  claim if succeeds {
    every curve in result.curves {
      curve.track.label == curve.name or result.key.explains(curve.track.label, curve.name)
    }
  }

  // She can't take one curve's label for another's, or look up a name and find another meaning.
  claim if succeeds {
    every j, curve in result.curves {
      (every i in 0..j {
        result.curves[i].track.label.cells != curve.track.label.cells
      })
        and every entry in result.key.entries {
          if entry.abbreviation.cells == curve.track.label.cells { entry.meaning == curve.name }
        }
    }
  }

  claim if succeeds {
    result.curves.size == (old request).curves.size and every index, curve in result.curves {
      times_drawn(result.sheets, index) == if curve.track.strokes.is_empty() { 0 } else { 1 }
    }
  }

  claim if succeeds {
    every sheet in result.sheets {
      can_be_told_apart(sheet.members, tracks_of(result.curves), style)
        and sheet.keeps_gaps(tracks_of(result.curves), result.axes, style)
        and not ink.has_dots_and_dotted_line(sheet.members, sheet.inks, tracks_of(result.curves))
        and sheet.labels_each(tracks_of(result.curves))
        and sheet.page.extends(result.axes.page)
    }
  }

  // No lone dot is left out, resized or moved.
  claim if succeeds {
    every sheet in result.sheets {
      sheet.has_whole_dots(tracks_of(result.curves), style.given_dot_size else style.line_width)
    }
  }

  // The pages keep the gap around braille that she asked for.
  claim if succeeds { result.axes.page.braille_gap == style.braille_gap }

  names = naming.choose(request, table, style)
  frame = axes_for(request, names, table, style)
  var curves = List<GraphCurve>()
  for index, given in take request.curves {
    curves.push(plot_curve(given, names.curves[index], frame, style))
  }

  drawn = sheets.arrange(tracks_of(curves), frame, table, style)
  if drawn.is_empty() { fail AllOutside {} }
  Graph {
    captions: names.captions,
    x_headings: request.x_headings,
    curves,
    key: names.key,
    axes: frame,
    sheets: drawn,
  }
}

fn plot_curve(take given: Curve, name: Name, frame: Axes, style: Style) -> GraphCurve {
  claim result.name == name.full and result.track.label == name.label and result.track.suits(style)

  Plotted { strokes, extent } = plotting.plot(given, frame)
  GraphCurve {
    name: name.full,
    given,
    track: Track(name.label, strokes, frame.plot, style),
    extent,
  }
}

// Sheets are made from the tracks alone.
pub fn tracks_of(curves: [GraphCurve]) -> List<read Track> {
  claim result.size == curves.size
    and every i, curve in curves { identical(result[i], curve.track) }

  curves.map(curve => curve.track)
}

// The plot only gives up room to large dots if one of them is near its edge.
fn axes_for(request: Request, names: Names, table: Table, style: Style) -> Axes {
  claim if succeeds { result.page.braille_gap == style.braille_gap }

  (x_range, y_range) = request.ranges() else fail AllOutside {}
  captions = names.caption_labels
  label_width = names.curves.map(name => name.label.width()).max() else 0
  usual = axes.lay_out(style, table, captions, x_range, y_range, label_width)
  overhang = style.dot_overhang()
  inner = usual.plot.grown(-overhang)
  has_room = overhang == 0
    or request.curves.all(curve => plotting.lone_dots(curve, usual).all(dot => inner.has(dot)))
  if has_room { return usual }
  axes.lay_out(style, table, captions, x_range, y_range, label_width, overhang)
}

// The index of the sheet that has the curve with this label, and the texture of its line, if it has
// one.
pub fn Graph.place_of(self, label: Phrase) -> (Int, Texture?)? {
  for index, sheet in @sheets {
    rank = sheet.members.find_where(member => @curves[member].track.label == label) else continue
    if @curves[sheet.members[rank]].track.is_only_dots() { return (index, none) }
    return (index, sheet.inks[rank].texture)
  }

  none
}
