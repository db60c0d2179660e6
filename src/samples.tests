fn pairs(curve: Curve) -> List<List<(F64, F64)>> {
  curve.branches.map(branch => branch.map(sample => (sample.x, sample.y)))
}

test "each column after the first is a curve, in the order of the rows" {
  file = parse("\u{feff}t, up ,\"f(a,\n b)\"\r\n2,1,-1e3\r\n0, 2 ,.5\r\n")
  expect file.x_name == "t"
  expect file.curves.map(curve => curve.name) == ["up", "f(a, b)"]
  expect pairs(file.curves[0]) == [[(2.0, 1.0), (0.0, 2.0)]]
  expect pairs(file.curves[1]) == [[(2.0, -1000.0), (0.0, 0.5)]]
}

test "a name has no blank at either end, and isn't all blanks" {
  blank = each(" ", "\u{a0}", "\u{2003}", "\u{2800}", "\u{2800} \u{2800}")
  expect tidy("{blank}⠁\u{2800}b c{blank}") == "⠁\u{2800}b c"
  expect parse("x,{blank}\n1,2") fails :no_header
}

test "a missing value ends a branch" {
  row = each("1,", ",", "1,NaN", "1,-inf", "1,NA")
  expect pairs(parse("x,f\n{row}\n0,5\n{row}\n{row}\n2,6\n{row}").curves[0])
    == [[(0.0, 5.0)], [(2.0, 6.0)]]
}

type Row = both | only_f | only_g | empty | spaces | other_spaces

fn Row.text_at(self, x: Int) -> Text {
  match self {
    :both => "{x},1,2"
    :only_f => "{x},1,"
    :only_g => "{x},,2"
    :empty => ""
    :spaces => "  "
    :other_spaces => "\t\u{a0}"
  }
}

test "two samples are joined just if no line comes between them" (rows: List<Row>) {
  (start, ending) = (each("", "\u{feff}"), each("\n", "\r\n"))
  heading: List<Text> = each([], ["", " "]) + ["x,f,\"g", "", "h\""]
  body = rows + [Row.both] + rows
  lines = heading + List.filled_by(body.size, x => body[x].text_at(x))
  text = start + lines.join(ending)

  curves = parse(text).curves
  for column, own in [Row.only_f, Row.only_g] {
    var runs = List<List<F64>>()
    for x, row in body {
      if row != :both and row != own { continue }
      if runs.last()?.last() != F64(x - 1) { runs.push([]) }
      runs[runs.size - 1].push(F64(x))
    }

    expect curves[column].branches.map(branch => branch.map(sample => sample.x)) == runs
  }

  // Errors count every line, and a line with anything on it isn't blank.
  wrong = each("7", "\"\"", "\" \"")
  expect parse(text + ending + wrong) fails :wrong_cell_count(line) and line == lines.size + 1
}

test "damaged samples are refused" {
  expect parse(
    each("", "\u{feff}", "\u{feff}\n", " \n\n", "x\n1", "x,\n1,2", "0,1\n1,2")
  ) fails :no_header
  expect parse("x,f\n1,2\n3") fails :wrong_cell_count(3)
  expect parse("x,f\n1,two") fails :not_a_number(2, "two")
  expect parse("x,f\n1,1e999") fails :not_a_number(2, "1e999")
  expect parse("x,f\nnan,2") fails :not_a_number(2, "nan")
  expect parse("x,f,g\n1,2,") fails :no_values("g")
  expect parse("x,\"f") fails :not_csv(_)
}
