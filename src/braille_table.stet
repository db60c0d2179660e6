// Reads the user's braille table, and translates print with it.
import unicode
import ./braille { Cell, Phrase }

pub type Table {
  characters: Map<Char, List<Cell>> = Map(),
  indicators: Map<Indicator, List<Cell>> = Map(),
}

// Signs that have no character in print. `letter` ends a number.
type Indicator = capital | number | letter

pub table Mistake | message: Str {
  not_an_entry    | "expected a character and its dots, as in: b 12"
  unknown_name    | "expected one character, or the word capital, number or letter"
  bad_dots        | "expected dots from 1 to 6, each at most once, with a hyphen between cells"
  repeated        | "an earlier line already defines this"
}

pub data BadTable { line: Int, mistake: Mistake }

pub BadTable is Shown {
  fn text(self) -> Text { "line {@line}: {@mistake.message}" }
}

pub data Untranslatable { character: Char, print: Text }

pub Untranslatable is Shown {
  fn text(self) -> Text {
    code = Int(@character).hex(4).upper_ascii()
    "the braille table has no entry for \"{@character}\" (U+{code}), which \"{@print}\" needs"
  }
}

pub data MissingIndicator { name: Text, print: Text }

pub MissingIndicator is Shown {
  fn text(self) -> Text {
    "the braille table has no \"{@name}\" line, so \"{@print}\" would be misread"
  }
}

pub fn parse(text: Str) -> Table {
  var parsed = Table {}
  for index, line in text.trim_prefix("\u{feff}").lines() {
    if line.is_blank() or line.trim().starts_with("//") { continue }
    parsed.define(line) catch mistake { fail BadTable { line: index + 1, mistake } }
  }

  parsed
}

fn Table.define(edit self, line: Str) {
  words = line.words().list()
  [name, dots] = words else fail Mistake.not_an_entry
  cells = dots.split('-').list().map(cell => parse_cell(cell))
  if Indicator.from_name(name) is some(indicator) {
    if @indicators.has(indicator) { fail Mistake.repeated }
    @indicators[indicator] = cells
  } else {
    [character] = unicode.nfc(name).char_list() else fail Mistake.unknown_name
    if @characters.has(character) { fail Mistake.repeated }
    @characters[character] = cells
  }
}

fn parse_cell(dots: Str) -> Cell {
  if dots.is_empty() { fail Mistake.bad_dots }
  var cell: Cell = 0
  for dot in dots.bytes {
    if dot is not '1'..='6' { fail Mistake.bad_dots }
    bit = u8(1) << (dot - '1')
    if (cell & bit) != 0 { fail Mistake.bad_dots }
    cell |= bit
  }

  cell
}

// Translates one character at a time. Unicode braille is passed through as it is.
pub fn Table.translate(self, print: Str) -> Phrase {
  characters = unicode.nfc(print).char_list()
  var cells = List<Cell>(), is_in_number = false
  for index, character in characters {
    sign = @sign(character) else fail Untranslatable { character, print }
    is_numeric = character.is_digit()
      or (character is '.' | ',' and is_in_number)
      or (character == '.' and characters.get(index + 1) is some(next) and next.is_digit())

    if is_numeric {
      number_sign = @indicator(:number, print, is_needed: @is_a_letter(sign))
      if not is_in_number { cells.extend(number_sign) }
    } else if @reads_as_digit(character, sign) and (is_in_number or @ends_in_number(cells)) {
      cells.extend(@indicator(:letter, print, is_needed: unicode.is_letter(character)))
    }

    cells.extend(sign)
    is_in_number = is_numeric
  }

  Phrase { print, cells }
}

// Uses the table's minus sign if it has one, since a hyphen is a different sign in many codes.
pub fn Table.translate_number(self, number: Str) -> Phrase {
  spelled = number.replace("-", if @characters.has('−') { "−" } else { "-" })
  Phrase { print: number, cells: @translate(spelled).cells }
}

// The small letters that take one cell each, in the table's order.
pub fn Table.letters(self) -> List<Phrase> {
  @characters
    .filter((character, cells) => unicode.is_lower(character) and cells.size == 1)
    .map((character, cells) => Phrase { print: "{character}", cells })
}

// Whether these cells would read the same with a new row after the first `at` of them. A row can't
// end in an indicator, or partway through a sign or a number.
pub fn Table.can_divide(self, cells: [Cell], at: Int) -> Bool {
  (before, after) = (cells[..at], cells[at..])
  numeric = @numeric_signs()
  is_after_digit = if @indicators.has(:number) {
    @ends_in_number(before)
  } else {
    numeric.any(sign => before.ends_with(sign))
  }

  if is_after_digit and numeric.any(sign => after.starts_with(sign)) { return false }
  not @indicators.any((_, sign) => before.ends_with(sign) or straddles(sign, before, after))
    and not @characters.any((_, sign) => straddles(sign, before, after))
}

fn straddles(sign: [Cell], before: [Cell], after: [Cell]) -> Bool {
  for cut in 1..sign.size {
    if before.ends_with(sign[..cut]) and after.starts_with(sign[cut..]) { return true }
  }

  false
}

fn Table.sign(self, character: Char) -> List<Cell>? {
  if @characters.get(character) is some(cells) { return cells }
  if character.is_space() { return [braille.blank] }
  if braille.from_unicode(character) is some(cell) { return [cell] }
  small = try @characters.get(unicode.lower_char(character))
  capital = try @indicators.get(:capital)
  capital + small
}

// Codes whose digits differ from their letters, such as Nemeth, may do without an indicator.
fn Table.indicator(self, indicator: Indicator, print: Str, is_needed: Bool) -> List<Cell> {
  if @indicators.get(indicator) is some(cells) { return cells }
  if is_needed { fail MissingIndicator { name: indicator.name, print } }
  []
}

fn Table.is_a_letter(self, sign: [Cell]) -> Bool {
  @characters.any((other, cells) => unicode.is_letter(other) and cells == sign)
}

fn Table.reads_as_digit(self, character: Char, sign: [Cell]) -> Bool {
  braille.from_unicode(character) is none
    and @characters.any((other, cells) => other.is_digit() and cells[0] == sign[0])
}

// Goes by the cells, since a number may also come from Unicode braille or a sign such as that of ².
fn Table.ends_in_number(self, cells: [Cell]) -> Bool {
  number_sign = @indicators.get(:number) else return false
  numeric = @numeric_signs()
  var end = cells.size
  while not cells[..end].ends_with(number_sign) {
    last = numeric.first_where(sign => cells[..end].ends_with(sign)) else return false
    end -= last.size
  }

  true
}

// The signs that carry a number on.
fn Table.numeric_signs(self) -> List<List<Cell>> {
  "0123456789.,".char_list().filter_map(character => @sign(character))
}
