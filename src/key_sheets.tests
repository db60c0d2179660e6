import ./fixtures { request_for, ueb, usual_style }
import ./geometry { mm }

fn key_for(csv: Str, sizes: Style = usual_style) -> List<Page> {
  lay_out(graph.draw(request_for(csv), ueb(), sizes), ueb(), sizes)
}

fn prints(sheet: Page) -> List<Text> { sheet.labels.map(label => label.phrase.print) }

test "entries are in alphabetical order, each with its texture and sheet" {
  pages = key_for("x,rising line,f,falling line\n0,0,0,1\n1,1,1,0")
  expect pages.map(prints)
    == [["key 1", "fl", "falling line, sheet 1", "rl", "rising line, sheet 1"]]

  // Three dashes, and then a solid line.
  expect pages[0].lines.map(line => line.points[0].y) == [23_250, 23_250, 23_250, 33_250]
}

test "a sample that would be too short for its texture is left out" {
  csv = "x,f,up and down\n0,0,10\n5,0,3\n10,0,10"
  pages = key_for(csv, Style { ..usual_style, is_portrait: true, dash_gap: 40 * mm })
  expect prints(pages[0])[1] == "ua" and pages[0].lines.is_empty()
}

test "a dot has no sample of a line" {
  expect key_for("x,f,the center\n0,0,\n5,0,5\n10,0,")[0].lines.is_empty()
}

test "there's no key sheet if nothing is abbreviated" { expect key_for("x,f\n0,0").is_empty() }

test "a long name wraps at its spaces" {
  expect wrap([1, 2, 0, 3, 0, 4, 5, 6, 7, 8], 4, braille_table.parse(""))
    == [[1, 2, 0, 3], [4, 5, 6, 7], [8]]
}

test "a row doesn't end within a number" {
  labels = key_for("x,y=0.1234*x^3+0.5678*x^2+0.9123*x\n0,0")[0].labels
  expect labels.last()?.phrase.cells == ueb().translate("0.9123*x, sheet 1").cells
}

test "a long number gets a wider row, and one that no row can hold is refused" {
  sizes = Style { ..usual_style, is_portrait: true }
  labels = key_for("x,{"1".repeat(28)}\n0,0", sizes)[0].labels
  expect labels.map(label => label.phrase.cells.size) == [6, 2, 30, 8]
  expect key_for("x,{"1".repeat(29)}\n0,0", sizes) fails NoRoom { .. }
}

test "a number stays whole in a code that has no number sign" {
  expect wrap([1, 1, 2, 6, 1], 3, braille_table.parse("a 1\n1 2\n2 23")) == [[1, 1], [2, 6, 1]]
}

test "a key runs on to more sheets, and loses no cell" {
  sizes = Style { ..usual_style, dash_gap: each(2, 30) * mm, line_width: each(mm, 9001) }
  pages = key_for("x,{"zzzzzzz ".repeat(100)},other curve\n0,0,1", sizes)
  labels = pages.flat_map(sheet => sheet.labels)
  z = ueb().translate("z").cells[0]
  expect pages.size > 1
  expect labels.sum(label => label.phrase.cells.count(cell => cell == z)) == 2 + 700
  expect labels.filter(label => label.corner.x == 10 * mm).map(label => label.phrase.print)
    == ["oc", "zz"]
  expect labels.all(label => sizes.printable().contains(label.bounds()))
}
