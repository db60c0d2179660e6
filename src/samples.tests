fn pairs(curve: Curve) -> List<List<(F64, F64)>> {
  curve.branches.map(branch => branch.map(sample => (sample.x, sample.y)))
}

test "each column after the first is a curve, in the order of the rows" {
  file = parse("\u{feff}t, up ,\"f(a,\n b)\"\r\n2,1,-1e3\r\n0, 2 ,.5\r\n")
  expect file.x_name == "t"
  expect file.curves.map(curve => curve.name) == ["up", "f(a, b)"]
  expect pairs(file.curves[0]) == [[(2.0, 1.0), (0.0, 2.0)]]
  expect pairs(file.curves[1]) == [[(2.0, -1000.0), (0.0, 0.5)]]
}

test "a name has no blank at either end, and isn't all blanks" {
  blank = each(" ", "\u{a0}", "\u{2003}", "\u{2800}", "\u{2800} \u{2800}")
  expect tidy("{blank}⠁\u{2800}b c{blank}") == "⠁\u{2800}b c"
  expect parse("x,{blank}\n1,2") fails :no_header
}

test "a missing value ends a branch" {
  row = each("1,", ",", "1,NaN", "1,-inf", "1,NA")
  expect pairs(parse("x,f\n{row}\n0,5\n{row}\n{row}\n2,6\n{row}").curves[0])
    == [[(0.0, 5.0)], [(2.0, 6.0)]]
}

test "damaged samples are refused" {
  expect parse(each("", "x\n1", "x,\n1,2", "0,1\n1,2")) fails :no_header
  expect parse("x,f\n1,2\n3") fails :wrong_cell_count(3)
  expect parse("x,f\n1,two") fails :not_a_number(2, "two")
  expect parse("x,f\n1,1e999") fails :not_a_number(2, "1e999")
  expect parse("x,f\nnan,2") fails :not_a_number(2, "nan")
  expect parse("x,f,g\n1,2,") fails :no_values("g")
  expect parse("x,\"f") fails :not_csv(_)
}
