// Makes a whole tactile graph from sampled curves: first the labels, then the axes, then the
// sheets.
import ./axes { Axes }
import ./braille { Phrase }
import ./braille_table { Table }
import ./ink
import ./key { Key }
import ./naming { Names }
import ./plotting { Extent, Plotted }
import ./reference { References }
import ./request { Request }
import ./sheets { Sheet, can_be_told_apart, times_drawn }
import ./style { Style }
import ./texture { Texture }
import ./track { Track }

// `names`, `tracks` and `extents` have an item for each of the request's curves.
pub data Graph {
  names: List<Phrase>,
  tracks: List<Track>,
  extents: List<Extent>,
  key: Key,
  axes: Axes,
  sheets: List<Sheet>,
  references: References = References {},
}

pub data AllOutside {}

pub AllOutside is Shown {
  fn text(self) -> Text { "no curve is within the ranges of the axes" }
}

pub fn draw(request: Request, table: Table, style: Style) -> Graph {
  claim if succeeds {
    every index, track in result.tracks {
      track.label == result.names[index] or result.key.explains(track.label, result.names[index])
    }
  }

  // She can't take one curve's label for another's, or look up a name and find another meaning.
  claim if succeeds {
    every j, track in result.tracks {
      (every i in 0..j { result.tracks[i].label.cells != track.label.cells })
        and every entry in result.key.entries {
          if entry.abbreviation.cells == track.label.cells { entry.meaning == result.names[j] }
        }
    }
  }

  claim if succeeds {
    result.tracks.size == request.curves.size and every index, track in result.tracks {
      times_drawn(result.sheets, index) == if track.strokes.is_empty() { 0 } else { 1 }
    }
  }

  claim if succeeds {
    every sheet in result.sheets {
      can_be_told_apart(sheet.members, result.tracks, style)
        and sheet.keeps_gaps(result.tracks, result.axes, style)
        and not ink.has_dots_and_dotted_line(sheet.members, sheet.inks, result.tracks)
        and sheet.labels_each(result.tracks)
        and sheet.page.extends(result.axes.page)
    }
  }

  // No lone dot is left out, resized or moved.
  claim if succeeds {
    every sheet in result.sheets {
      sheet.has_whole_dots(result.tracks, style.given_dot_size else style.line_width)
    }
  }

  // The pages keep the gap around braille that she asked for.
  claim if succeeds { result.axes.page.braille_gap == style.braille_gap }

  names = naming.choose(request, table, style)
  frame = axes_for(request, names, table, style)
  var tracks = List<Track>(), extents = List<Extent>()
  for index, curve in request.curves {
    Plotted { strokes, extent } = plotting.plot(curve, frame)
    tracks.push(Track(names.curves[index].label, strokes, frame.plot, style))
    extents.push(extent)
  }

  drawn = sheets.arrange(tracks, frame, table, style)
  if drawn.is_empty() { fail AllOutside {} }
  Graph {
    names: names.curves.map(name => name.full),
    tracks,
    extents,
    key: names.key,
    axes: frame,
    sheets: drawn,
  }
}

// The plot only gives up room to large dots if one of them is near its edge.
fn axes_for(request: Request, names: Names, table: Table, style: Style) -> Axes {
  claim if succeeds { result.page.braille_gap == style.braille_gap }

  (x_range, y_range) = request.ranges() else fail AllOutside {}
  captions = names.caption_labels
  label_width = names.curves.map(name => name.label.width()).max() else 0
  usual = axes.lay_out(style, table, captions, x_range, y_range, label_width)
  overhang = style.dot_overhang()
  inner = usual.plot.grown(-overhang)
  has_room = overhang == 0
    or request.curves.all(curve => plotting.lone_dots(curve, usual).all(dot => inner.has(dot)))
  if has_room { return usual }
  axes.lay_out(style, table, captions, x_range, y_range, label_width, overhang)
}

// The index of the sheet that has the curve with this label, and the texture of its line, if it has
// one.
pub fn Graph.place_of(self, label: Phrase) -> (Int, Texture?)? {
  for index, sheet in @sheets {
    rank = sheet.members.find_where(member => @tracks[member].label == label) else continue
    if @tracks[sheet.members[rank]].is_only_dots() { return (index, none) }
    return (index, sheet.inks[rank].texture)
  }

  none
}
