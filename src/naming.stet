// Puts a graph's names into braille, and moves those that are too long into the key.
import ./axes { Captions }
import ./braille { Cell, Phrase }
import ./braille_table { Table }
import ./key { Key }
import ./request { Request }
import ./style { NoRoom, Style }

// A curve's `label` is what's printed beside it: its full name, or else an abbreviation.
pub data Name { full: Phrase, label: Phrase }

pub data Names { curves: List<Name>, captions: Captions, caption_labels: Captions, key: Key }

pub data SameName { first: Text, second: Text }

pub SameName is Shown {
  fn text(self) -> Text {
    "the curves \"{@first}\" and \"{@second}\" have the same name in braille"
  }
}

pub fn choose(request: Request, table: Table, style: Style) -> Names {
  claim if succeeds {
    result.curves.size == request.curves.size and every name in result.curves {
      name.label == name.full or result.key.explains(name.label, name.full)
    }
  }

  claim if succeeds {
    every j, name in result.curves {
      (every i in 0..j { result.curves[i].label.cells != name.label.cells })
        and every entry in result.key.entries {
          if entry.abbreviation.cells == name.label.cells { entry.meaning == name.full }
        }
    }
  }

  names = request.curves.map(curve => table.translate(curve.name))
  check_distinct(names)
  captions = Captions {
    title: table.translate(request.title),
    x_name: table.translate(request.x_name),
    y_name: table.translate(request.y_name),
  }

  (label_cells, caption_cells) =
    (request.max_label_cells, max_caption_cells(names.size, table, style))
  limits = names.map(name => (name, label_cells))
    + [captions.title, captions.x_name, captions.y_name].map(caption => (caption, caption_cells))
  abbreviations = Key(limits, table.letters())
  curves = names.map(name => Name { full: name, label: abbreviations.label_for(name, label_cells) })
  caption_labels = Captions {
    title: abbreviations.label_for(captions.title, caption_cells),
    x_name: abbreviations.label_for(captions.x_name, caption_cells),
    y_name: abbreviations.label_for(captions.y_name, caption_cells),
  }

  Names { curves, captions, caption_labels, key: abbreviations }
}

// A caption may fill its row, apart from the room for the highest possible sheet number.
fn max_caption_cells(curve_count: Int, table: Table, style: Style) -> Int {
  number_width = table.translate("{curve_count}").width() + style.column_gap()
  cells = braille.cells_within(style.printable().width() - number_width)
  if cells < 2 { fail NoRoom { what: "the names of the axes" } }
  cells
}

fn check_distinct(names: [Phrase]) {
  claim if succeeds {
    every j, name in names {
      every i in 0..j { names[i].cells != name.cells }
    }
  }

  var seen = Map<List<Cell>, Text>()
  for name in names {
    if seen.get(name.cells) is some(first) { fail SameName { first, second: name.print } }
    seen[name.cells] = name.print
  }
}
