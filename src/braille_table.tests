import ./fixtures { ueb }

fn in_ueb(print: Str) -> Text { ueb().translate(print).unicode() }

test "letters, capitals and signs of several cells" {
  expect in_ueb("sin x") == "⠎⠊⠝\u{2800}⠭"
  expect in_ueb("F(π)") == "⠠⠋⠐⠣⠨⠏⠐⠜"
  expect in_ueb("Δ") == "⠠⠨⠙"
}

test "a number has one indicator, and a letter after it isn't read as a digit" {
  expect in_ueb("12.5") == "⠼⠁⠃⠲⠑"
  expect in_ueb(".5") == "⠼⠲⠑"
  expect in_ueb("1 2") == "⠼⠁\u{2800}⠼⠃"
  expect in_ueb("2a") == "⠼⠃⠰⠁"
  expect in_ueb("2.a") == "⠼⠃⠲⠰⠁"
  expect in_ueb("2x") == "⠼⠃⠭"
  expect in_ueb("2A") == "⠼⠃⠠⠁"
}

test "a letter isn't read as a digit after a sign that ends in a number" {
  expect parse(fixtures.ueb_text + "² 35-3456-12").translate("r²h").unicode() == "⠗⠔⠼⠃⠰⠓"
  expect in_ueb("r⠔⠼⠃h") == "⠗⠔⠼⠃⠰⠓"
}

test "a negative number takes the minus sign, or else the hyphen" {
  expect ueb().translate_number("-1").unicode() == "⠐⠤⠼⠁"
  expect parse("1 2\n- 36").translate_number("-1").unicode() == "⠤⠂"
}

test "Unicode braille is kept, and an accent may be spelled either way" {
  expect in_ueb("x⠘⠆") == "⠭⠘⠆"
  expect parse("\u{feff}é 123456\r\n").translate("e\u{301}").unicode() == "⠿"
}

test "a character is never dropped, and nor is its case" {
  expect in_ueb("a€") fails Untranslatable { character: '€', .. }
  expect parse("f 124").translate("F") fails Untranslatable { character: 'F', .. }
}

test "a mistake in the table is reported with its line" {
  expect parse("// note\n\na") fails BadTable { line: 3, mistake: :not_an_entry }
  expect parse("ab 1") fails BadTable { line: 1, mistake: :unknown_name }
  expect parse("a 1\na 2") fails BadTable { line: 2, mistake: :repeated }
  expect parse("number 1\nnumber 2") fails BadTable { line: 2, mistake: :repeated }
  expect parse(each("a 17", "a 11", "a 1-", "a 0")) fails BadTable { line: 1, mistake: :bad_dots }
}

test "an indicator may be missing only if digits and letters differ" {
  expect parse("a 1\n1 2").translate("1a").unicode() == "⠂⠁"
  expect parse("a 1\n1 1").translate("1") fails MissingIndicator { name: "number", .. }
  expect parse("a 1\n1 1\nnumber 3456").translate("1a") fails MissingIndicator {
    name: "letter",
    ..,
  }
}

// Reads the digits as she would. The number sign begins a number, which goes on through a point or
// a comma, and ends at any other cell.
fn digits_felt(phrase: Phrase) -> Text {
  var digits = "", is_in_number = false
  for cell in phrase.unicode().chars {
    if is_in_number and "⠚⠁⠃⠉⠙⠑⠋⠛⠓⠊".char_list().find(cell) is some(digit) {
      digits.add_int(digit)
    } else {
      is_in_number = cell == '⠼' or (is_in_number and cell is '⠲' | '⠂')
    }
  }

  digits
}

table Token    | print: Str | digits: Str {
  one          | "1"        | "1"
  zero         | "0"        | "0"
  point        | "."        | ""
  comma        | ","        | ""
  space        | " "        | ""
  early_letter | "h"        | ""
  late_letter  | "x"        | ""
  capital      | "A"        | ""
  greek        | "α"        | ""
  squared      | "²"        | "2"
  half         | "½"        | "12"
  in_braille   | "⠔⠼⠉"      | "3"
}

const more_signs = "² 35-3456-12\n½ 3456-1-34-3456-12"

test "she feels just the digits that a name has" (tokens: List<Token>) {
  phrase =
    parse(fixtures.ueb_text + more_signs).translate(tokens.map(token => token.print).join(""))
  expect digits_felt(phrase) == tokens.map(token => token.digits).join("")
}

test "without a number sign, a name is refused if any digit feels like a letter" (
  tokens: List<Token>,
) {
  table = parse(fixtures.ueb_text.replace("number 3456", "") + more_signs)
  name = tokens.map(token => token.print).join("")
  expect table.translate("{name}1") fails MissingIndicator { name: "number", .. }
}
