// The command: reads the options and the files, draws the graph and saves it.
import cli
import io
import system
import ./braille_table { Table }
import ./geometry { Millimeters }
import ./graph
import ./guide
import ./key_sheets
import ./output { File }
import ./reference { LineList, Wanted }
import ./request { Request }
import ./ruling
import ./samples { SampleFile }
import ./scale { Range }
import ./style { Paper, Style }
import ./svg

// Redraws sampled curves as tactile graphs, for paper that raises black ink.
data Options {
  files: Files,             // CSV files, each with a column for x and then one for each curve
  table: cli.File,          // the braille table
  out: cli.File,            // the folder to save, which replaces an earlier graph there
  line_gap: Length = 3,     // the smallest gap that you can feel between two lines
  braille_gap: Length = 3,  // the smallest gap that you need around braille
  dash_gap: Length = 2,     // the smallest gap that you can feel between dashes
  line_width: Length = 1,   // how thick lines are
  dot_size: Millimeters?,   // how wide lone dots are, from the line width (the default) to 10
  // how far curves on a sheet may run close (default: 5 times line gap plus width)
  long_stretch: Length?,
  label_cells: LabelCells = 6,  // the most cells in a curve's label before it moves into the key
  paper: Paper = :a4,           // the size of the paper
  portrait: Bool,               // use the paper upright
  title: Text?,                 // a title for the top of each sheet
  x_name: Text?,                // the name of the x axis (default: the heading of the first column)
  y_name: Text = "y",           // the name of the y axis
  x_range: Range?,              // the values to show across (default: all)
  y_range: Range?,              // the values to show upward (default: all)
  x_lines: LineList?,           // upright reference lines, at numbers or ticks, as in ticks,-1,0.5
  y_lines: LineList?,           // level reference lines, in the same form
  reference_width: Length?,     // how thick those are (default: half the line width)
}
  where (reference_width?.units else 0) < line_width.units,
    "--reference-width must be less than the line width",
    dot_size is not some(size) or line_width <= size <= 10,
    "--dot-size must be from the line width to 10 mm"

Options is cli.Cli {
  files as "CURVES",
  table as "-t --table FILE",
  out as "-o --out FOLDER",
  line_gap as "--line-gap MM",
  braille_gap as "--braille-gap MM",
  dash_gap as "--dash-gap MM",
  line_width as "--line-width MM",
  dot_size as "--dot-size MM",
  long_stretch as "--long-stretch MM",
  paper as "--paper",
  x_range as "--x-range LOW:HIGH",
  y_range as "--y-range LOW:HIGH",
  x_lines as "--x-lines LIST",
  y_lines as "--y-lines LIST",
  reference_width as "--reference-width MM"
}

type Files = List<cli.File> where it.size > 0

// Nearness is measured to 0.1 mm, and no paper is a meter long.
type Length = Millimeters where 0.1 <= it <= 1000, "must be from 0.1 to 1000 mm"
type LabelCells = Int where it >= 2, "must be at least 2, to hold an abbreviation"

// The ways that a run can fail. Each one holds the message for the user.
type Failure = undrawable(Text) | bad_input(Text) | not_saved(Text)

fn Options.style(self) -> Style {
  Style {
    paper: @paper,
    is_portrait: @portrait,
    line_width: @line_width.units,
    line_gap: @line_gap.units,
    dash_gap: @dash_gap.units,
    braille_gap: @braille_gap.units,
    long_stretch: @long_stretch?.units else (5 * (@line_gap.units + @line_width.units)),
    given_dot_size: @dot_size?.units,
  }
}

fn Options.wanted_lines(self) -> Wanted {
  Wanted {
    level: @y_lines else LineList {},
    upright: @x_lines else LineList {},
    width: @reference_width?.units else (@line_width.units / 2),
  }
}

fn read_text(file: cli.File) -> Text {
  io.read_text(file.path()) catch e { fail Failure.bad_input("{e.unquoted()}") }
}

fn read_table(file: cli.File) -> Table {
  text = read_text(file)
  braille_table.parse(text) catch e { fail Failure.bad_input("{file}: {e}") }
}

fn read_samples(file: cli.File) -> SampleFile {
  text = read_text(file)
  samples.parse(text) catch e { fail Failure.bad_input("{file}: {e}") }
}

fn read_request(options: Options) -> Request {
  files = options.files.map(file => read_samples(file))
  Request {
    title: samples.tidy(options.title else ""),
    x_name: samples.tidy(options.x_name else files[0].x_name),
    x_headings: if options.x_name is none {
      Set.of(files.map(file => file.x_name)).keys()
    } else {
      []
    },
    y_name: samples.tidy(options.y_name),
    curves: files.flat_map(file => file.curves),
    max_label_cells: options.label_cells,
    x_range: options.x_range,
    y_range: options.y_range,
  }
}

data Product { files: List<File>, warnings: List<Text> }

fn make_files(take request: Request, lines: Wanted, table: Table, sizes: Style) -> Product {
  var drawn = graph.draw(request, table, sizes)
  ruling.add_lines(edit drawn, lines, sizes)
  var files = List<File>()
  for index, sheet in drawn.sheets {
    title = output.sheet_title(index, drawn.sheets.size)
    contents = svg.render(sheet.page, title, sizes.line_width)
    files.push(File { name: output.sheet_name(index), contents })
  }

  key_pages = key_sheets.lay_out(drawn, table, sizes)
  for index, page in key_pages {
    contents = svg.render(page, output.key_title(index), sizes.line_width)
    files.push(File { name: output.key_name(index), contents })
  }

  contents = guide.write(drawn, key_pages.size, sizes)
  files.push(File { name: output.guide_name, contents })
  Product { files, warnings: guide.warnings(drawn) }
}

fn run(options: Options) {
  table = read_table(options.table)
  request = read_request(options)
  lines = options.wanted_lines()
  Product { files, warnings } = make_files(request, lines, table, options.style()) catch e {
    fail Failure.undrawable("{e}")
  }

  output.save(options.out.path(), files) catch e {
    fail Failure.not_saved("couldn't save {options.out}: {e}")
  }

  for warning in warnings { io.print_error("fingertips: warning: {warning}") }
  for file in files { Console.print(file.name) }
}

// Prints the message on standard error, with any control characters escaped, and returns the code.
fn report_error(exit_code: u8, message: Str) -> u8 {
  io.report(exit_code, "fingertips: {system.unquoted_line(message)}")
}

fn main() -> u8 {
  options = cli.read<Options>("fingertips") catch e { return cli.report(e) }
  run(options) catch failure {
    return match failure {
      :undrawable(message) => report_error(1, message)
      :bad_input(message) => report_error(2, message)
      :not_saved(message) => report_error(3, message)
    }
  }

  0
}
