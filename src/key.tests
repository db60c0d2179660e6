import ./braille_table { Table }
import ./fixtures { ueb }

fn labels(table: Table, prints: [Text], max_cells: Int) -> List<Text> {
  names = prints.map(print => table.translate(print))
  key = Key(names.map(name => (name, max_cells)), table.letters())
  names.map(name => key.label_for(name, max_cells).print)
}

test "a long name gets two letters that recall it" {
  expect labels(ueb(), ["sin x", "Damped sine", "damped square", "envelope", "Damped sine"], 5)
    == ["sin x", "ds", "da", "en", "ds"]
  expect labels(ueb(), ["123456", "(1 + 2)"], 5) == ["aa", "ab"]
}

test "an abbreviation never feels like a name that's spelled out" {
  expect labels(ueb(), ["damped sine", "ds"], 5) == ["da", "ds"]
  expect labels(ueb(), ["damped sine", "⠙⠎"], 5) == ["da", "⠙⠎"]
}

test "abbreviations grow when pairs run out, as far as a label may" {
  table = braille_table.parse("a 1\nb 1")
  expect labels(table, ["aaaa", "bbbb"], 3) == ["aa", "aaa"]
  expect labels(table, ["aaaa", "bbbb"], 2) fails OutOfAbbreviations { name: "bbbb" }
}

type Letter = a | b | c

test "names share a label only if they're the same" (words: List<List<Letter>>) {
  prints = words.map(word => word.map(letter => letter.name).join(""))
  short = labels(ueb(), prints, 2)
  for i in 0..prints.size {
    expect short[i].size <= 2
    for j in 0..i { expect (short[i] == short[j]) == (prints[i] == prints[j]) }
  }
}
