// Reads sampled curves from CSV. The first column is x, and each other column is one curve.
import csv
import unicode
import ./braille

pub data Sample { x: F64, y: F64 }

pub fn Sample.transposed(self) -> Sample { Sample { x: @y, y: @x } }

// The samples of a branch are joined in order. A missing value or a blank line ends the branch.
pub data Curve { name: Text, branches: List<List<Sample>> }

pub data SampleFile { x_name: Text, curves: List<Curve> }

pub type BadSamples =
  | not_csv(csv.ParseError)
  | no_header
  | wrong_cell_count(line: Int)
  | not_a_number(line: Int, cell: Text)
  | no_values(name: Text)

pub BadSamples is Shown {
  fn text(self) -> Text {
    match self {
      :not_csv(reason) => "{reason}"
      :no_header => "the first row must name x and then each curve, as in: x,sin x,cos x"
      :wrong_cell_count(line) => "line {line}: expected as many cells as the first row has"
      :not_a_number(line, cell) => "line {line}: \"{cell}\" isn't a finite number"
      :no_values(name) => "the curve \"{name}\" has no values"
    }
  }
}

pub fn parse(text: Str) -> SampleFile {
  lines = text.lines()
  var reader = csv.reader_with_blank_lines(text.trim_prefix("\u{feff}"), ',')
  loop {
    if not next_row(edit reader) { fail BadSamples.no_header }
    if not is_at_blank_line(reader, lines) { break }
  }

  names: List<Text> = reader.row.map(name => tidy(name))

  // A number in place of x's name means that the header was left out.
  if names.size < 2 or names.any(name => name.is_empty()) or names[0].to_float() is not none {
    fail BadSamples.no_header
  }

  var curves = names[1..].map(name => Curve { name, branches: [[]] })
  while next_row(edit reader) {
    if is_at_blank_line(reader, lines) {
      for edit curve in curves { curve.add(none) }
      continue
    }

    if reader.row.size != names.size { fail BadSamples.wrong_cell_count(reader.line) }
    for column, edit curve in curves {
      curve.add(parse_sample(reader.row[0], reader.row[column + 1], reader.line))
    }
  }

  for edit curve in curves {
    curve.branches.retain(branch => not branch.is_empty())
    if curve.branches.is_empty() { fail BadSamples.no_values(curve.name) }
  }

  SampleFile { x_name: names[0], curves }
}

// Puts a name on one line, with single spaces. A blank at either end can't be felt, and so mustn't
// be all that tells two names apart.
pub fn tidy(name: Str) -> Text {
  characters = unicode.words(name).join(" ").char_list()
  first = characters.find_where(has_dots) else return ""
  last = characters.find_last_where(has_dots) else panic("one was found")
  characters[first..last + 1].map(character => "{character}").join("")
}

fn has_dots(character: Char) -> Bool {
  not character.is_space() and braille.from_unicode(character) != braille.blank
}

fn next_row(edit reader: csv.Reader) -> Bool {
  reader.next() catch reason { fail BadSamples.not_csv(reason) }
}

// This asks the line itself, since the reader gives the same row for a blank cell in quotes.
fn is_at_blank_line(reader: csv.Reader, lines: [Str]) -> Bool {
  unicode.trim(lines[reader.line - 1]).is_empty()
}

fn Curve.add(edit self, sample: Sample?) {
  edit branch = @branches[@branches.size - 1]
  if sample is some(value) {
    branch.push(value)
  } else if not branch.is_empty() {
    @branches.push([])
  }
}

// What numerical programs write where a function has no value.
const missing_values = ["", "na", "nan", "-nan", "inf", "+inf", "-inf", "infinity", "-infinity"]

fn parse_sample(x: Str, y: Str, line: Int) -> Sample? {
  if missing_values.any(word => y.trim().equals_no_case_ascii(word)) { return none }
  Sample { x: parse_number(x, line), y: parse_number(y, line) }
}

fn parse_number(cell: Str, line: Int) -> F64 {
  if cell.trim().to_float() is some(number) and number.is_finite() { return number }
  fail BadSamples.not_a_number(line, cell)
}
