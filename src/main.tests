// These tests run the real main on a simulated machine. The helpers come first, and then a section
// for each subject.
import math
import server/scenarios {
  CommandResult, check_all_or_nothing, check_concurrent, read_file, run_command, write_file,
}
import ./fixtures { ueb, ueb_text, usual_style }
import ./page as pages

const crossing = "x,f,falling line\n0,0,1\n1,1,0\n"
const twins = "x,f,g\n0,0,0.01\n1,1,1\n"
const four_dots = "x,a\n2,2\n\n4,8\n\n6,4\n\n8,6\n"

fn with_tool(scene: fn()) {
  files: List<(Str, [u8])> = [("ueb", ueb_text), ("crossing", crossing), ("twins", twins)]
  scenarios.run(main, autostart: false, files: files, scene)
}

fn run_on_ten_by_ten(csv: Str, options: Str) -> CommandResult {
  write_file("c", csv)
  run_command("c -t ueb -o out --x-range 0:10 --y-range 0:10 {options}")
}

const one_sheet = CommandResult { stdout: "sheet-1.svg\nguide.txt\n" }
const two_sheets = CommandResult { stdout: "sheet-1.svg\nsheet-2.svg\nguide.txt\n" }
const sheet_and_key = CommandResult { stdout: "sheet-1.svg\nkey-1.svg\nguide.txt\n" }

fn with_warning(saved: CommandResult, warning: Str) -> CommandResult {
  CommandResult { ..saved, stderr: "fingertips: warning: {warning}\n" }
}

fn refusal(exit_code: Int, message: Str) -> CommandResult {
  CommandResult { exit_code, stderr: "fingertips: {message}\n" }
}

fn saved_guide() -> Text { read_file("out/guide.txt") else panic("a graph was saved") }

// What the saved guide says of where curves meet lines.
fn saved_meetings() -> List<Text> {
  saved_guide()
    .lines()
    .filter(line => line.starts_with("It meets ") or line.starts_with("It doesn't meet "))
    .map(line => "{line}")
}

fn saved_sheet(number: Int) -> Text {
  read_file("out/sheet-{number}.svg") else panic("that sheet was saved")
}

// The rows of a saved sheet that draw a line of this width.
fn lines_of_width(width: Str, sheet: Int = 1) -> List<Text> {
  saved_sheet(sheet)
    .lines()
    .filter(row => row.contains("stroke-width=\"{width}\""))
    .map(row => "{row}")
}

// The radius of each dot on the first sheet that isn't braille.
fn saved_radii() -> List<Text> {
  saved_sheet(1)
    .lines()
    .filter(row => row.contains(`stroke="none"`))
    .map(row => "{(row.cut_text(` r="`).1 else panic("a dot is a circle")).cut('"').0}")
}

// ---- Reading the samples ----

test "a blank line lifts the pen, but not before the first sample or after the last"
    with scenarios {
  with_tool(() => {
    write_file("g", "x,g\n3,1\n7,1\n")
    write_file("f", "x,f\n0,0\n1,1\n\n9,1\n10,0\n")
    expect run_command("f g -t ueb -o out --y-range 0:2") == one_sheet
    expect saved_guide().contains("It runs from (0, 0) to (10, 0), in 2 separate parts.\n")

    write_file("f", "\nx,f\n\n0,0\n1,1\n9,1\n10,0\n  \n\n")
    expect run_command("f g -t ueb -o out --y-range 0:2") == two_sheets
    expect saved_guide().contains("It runs from (0, 0) to (10, 0).\n")
  })
}

test "nan and inf lift the pen in a curve's column, and are refused as x" with scenarios {
  with_tool(() => {
    write_file("c", "x,f\n0,0\ninf,1\n2,2\n")
    expect run_command("c -t ueb -o out") == refusal(2, `c: line 3: "inf" isn't a finite number`)
    expect read_file("out/sheet-1.svg") is none

    write_file("c", "x,f\n0,0\n2,2\n3,NaN\n4,4\n6,1\n7,-inf\n8,3\n10,5\n")
    expect run_command("c -t ueb -o out") == one_sheet
    expect saved_guide().contains("\nIt runs from (0, 0) to (10, 5), in 3 separate parts.\n")
  })
}

test "seconds and milliseconds get a warning, unless she names the axis" with scenarios {
  with_tool(() => {
    write_file("a", "seconds,f\n0,0\n9,1\n")
    write_file("b", "milliseconds,g\n0,2\n9,3\n")
    warning = `the x headings differ ("seconds", "milliseconds"), but all the files share one axis`
    expect run_command("a b -t ueb -o out") == with_warning(one_sheet, warning)
    expect saved_guide().contains("\nAlong the bottom is seconds, ")
    expect saved_guide().ends_with("\nWarning: {warning}.\n")

    expect run_command("a b -t ueb -o out --x-name time") == one_sheet
    expect not saved_guide().contains("Warning")
  })
}

// The braille table has no euro sign, which doesn't matter in a heading that isn't drawn.
table Heading | written: Str | tidied: Str {
  plain       | "t in s"     | "t in s"
  spaced      | " t  in s "  | "t in s"
  capital     | "T in s"     | "T in s"
  longer      | "t in ms"    | "t in ms"
  unprintable | "€"          | "€"
}

test "no file's x heading is dropped without a word" (headings: [Heading; 4]) with scenarios {
  if headings[0] is :unprintable { return }
  with_tool(() => {
    var different = List<Text>()
    for index, heading in headings {
      write_file("{index}", "{heading.written},f{index}\n0,{index}\n1,{index}\n")
      different.push_unique(heading.tidied)
    }

    run = run_command("0 1 2 3 -t ueb -o out")
    expect run.exit_code == 0
    in_guide = saved_guide().lines().filter(line => line.starts_with("Warning: "))
    for warnings in [run.stderr.lines(), in_guide] {
      expect warnings.size == if different.size == 1 { 0 } else { 1 }
      for warning in warnings {
        parts = warning.split('"').list()
        expect List.filled_by(parts.size / 2, index => "{parts[2 * index + 1]}") == different
      }
    }

    expect run_command("0 1 2 3 -t ueb -o out --x-name t").stderr == ""
  })
}

// ---- Where a curve is cut off, highest and lowest ----

test "a curve that isn't drawn gets a warning" with scenarios {
  with_tool(() => {
    expect run_command("crossing -t ueb -o out --x-range 0:0.2 --y-range 0:0.2")
      == with_warning(sheet_and_key, `"falling line" is outside the axes, and isn't drawn`)
  })
}

test "a curve that isn't drawn keeps its entry in the key" with scenarios {
  with_tool(() => {
    write_file("c", "x,f,far above\n0,0,50\n10,10,60\n")
    warning = `"far above" is outside the axes, and isn't drawn`
    expect run_command("c -t ueb -o out --y-range 0:10") == with_warning(sheet_and_key, warning)
    expect saved_guide().contains("\nWarning: {warning}.\n")
    expect saved_guide().ends_with("\nfa (⠋⠁) means far above.\n")
  })
}

test "an edge isn't called a peak" with scenarios {
  with_tool(() => {
    write_file("f", "x,f\n0,0\n2,8\n4,0\n")
    expect run_command("f -t ueb -o out --y-range 0:4") == one_sheet
    expect saved_guide().ends_with("""
      It runs from (0, 0) to (4, 0), in 2 separate parts.
      Some of it is outside the axes.
      It's cut off at (1, 4), (3, 4).
      Within the axes, it's highest at (1, 4) and lowest at (0, 0).

      """)
  })
}

test "of two cuts at one height, the first is highest, and both are listed" with scenarios {
  with_tool(() => {
    write_file("c", "x,f\n5,3.3\n2,0.1\n-1,3.3\n")
    expect run_command("c -t ueb -o out --x-range 0:4 --y-range 0:4") == one_sheet
    expect saved_guide().ends_with("""
      It's cut off at (4, 2.235), (0, 2.235).
      Within the axes, it's highest at (4, 2.235) and lowest at (2, 0.1).

      """)
  })
}

test "a flat dip is where the samples are lowest" with scenarios {
  with_tool(() => {
    places = List.filled_by(201, step => F64(step - 100) / 10.0)
    write_file("f", "x,f\n" + places.map(x => "{x},{x.powi(4).to_fixed(4)}\n").join(""))
    expect run_command("f -t ueb -o out") == one_sheet
    expect saved_guide().ends_with("\nIt's highest at (-10, 10000) and lowest at (0, 0).\n")
  })
}

test "a curve that only falls is lowest at its end" with scenarios {
  with_tool(() => {
    places = List.filled_by(201, step => F64(step) / 10.0)
    write_file("f", "x,f\n" + places.map(x => "{x},{(-x).exp().to_fixed(12)}\n").join(""))
    expect run_command("f -t ueb -o out --y-range 0:0.5") == one_sheet
    expect saved_guide()
      .ends_with("\nWithin the axes, it's highest at (0.7, 0.5) and lowest at (20, 0).\n")
  })
}

test "a curve that's too small to show is only level at this scale" with scenarios {
  with_tool(() => {
    write_file("f", "x,f,g\n0,2,8\n5,2.000001,8\n10,2,8\n")
    expect run_command("f -t ueb -o out --y-range 0:10") == one_sheet
    expect saved_guide().contains(" to (10, 2).\nIt's level at this scale.\n")
    expect saved_guide().ends_with(" to (10, 8).\nIt's level.\n")
  })
}

// ---- Sharing out the sheets ----

test "four curves get the four textures, and a fifth starts another sheet" with scenarios {
  with_tool(() => {
    write_file("c", "x,f,g,h,k,m\n0,1,3,5,7,9\n10,1,3,5,7,9\n")
    expect run_command("c -t ueb -o out --y-range 0:10") == two_sheets
    expect saved_guide()
        .lines()
        .filter(line => line.ends_with(" line.") or line.starts_with("Sheet "))
      == [
        "Sheet 1, in sheet-1.svg, has 4 curves.",
        "f: solid line.",
        "g: dashed line.",
        "h: dotted line.",
        "k: dash-dot line.",
        "Sheet 2, in sheet-2.svg, has 1 curve.",
        "m: solid line.",
      ]
  })
}

test "a row of dots doesn't share a sheet with a dotted line, but one dot does" with scenarios {
  with_tool(() => {
    write_file("lines", "x,f,g\n0,0,1\n6,1,2\n")
    row = List.filled_by(
      61,
      step => "{F64(step) / 10.0},{(3.0 + F64(step) / 60.0).to_fixed(4)}\n,\n",
    )
    write_file("p", "x,p\n" + row.join(""))
    expect run_command("p lines -t ueb -o out") == two_sheets
    expect saved_guide().contains("sheet-1.svg, has 2 curves.\n\np: no line, just 61 dots.\n")
    expect saved_guide().contains("sheet-2.svg, has 1 curve.\n\ng: solid line.\n")

    write_file("p", "x,p\n3,4\n")
    expect run_command("p lines -t ueb -o out") == one_sheet
  })
}

// ---- Curves that are too close to themselves ----

test "short lines that merge into a bar get one warning, and are still drawn" with scenarios {
  with_tool(() => {
    write_file("f", "x,f\n" + List.filled_by(200, n => "{n},0\n{n + 1},1\n\n").join(""))
    (range, start) = each(("0:10", "(0, 0)"), ("0:5", "(1, 0)"))
    warning = "\"f\" runs too close to itself, from {start}; a narrower range may help"
    expect run_command("f -t ueb -o out --y-range {range}") == with_warning(one_sheet, warning)
    expect saved_guide().ends_with("\nWarning: {warning}.\n") and saved_guide().count("itself") == 1
    expect lines_of_width("1").size == 200 + 12  // The axes are one line, and have 11 ticks.
  })
}

test "lines that are near each other only at their ends get no warning" with scenarios {
  with_tool(() => {
    write_file("f", "x,f\n0,1\n2,1\n\n2.1,1\n4,1\n\n4.1,1\n6,1\n\n6.1,1\n8,1\n\n8.1,1\n10,1\n")
    expect run_command("f -t ueb -o out --y-range 0:10") == one_sheet
  })
}

test "dots that merge get a warning, and are still drawn" with scenarios {
  with_tool(() => {
    write_file("p", "x,p\n0,0\n,\n5,5\n,\n5.05,5\n,\n10,10\n")
    warning = `"p" has dots that are too close to feel apart, as at (5.05, 5)`
    expect run_command("p -t ueb -o out") == with_warning(one_sheet, warning)
    expect saved_guide().contains("\np: no line, just 4 dots.\n")
    expect saved_guide().ends_with("\nWarning: {warning}.\n")
  })
}

test "the warning of dots that merge goes by their size" with scenarios {
  with_tool(() => {
    dots = "x,a\n2,2\n\n4,5\n\n4.22,5\n\n8,7\n"
    expect run_on_ten_by_ten(dots, "") == one_sheet
    warning = `"a" has dots that are too close to feel apart, as at (4.22, 5)`
    expect run_on_ten_by_ten(dots, "--dot-size 4") == with_warning(one_sheet, warning)
    expect saved_radii() == ["2", "2", "2", "2"]
    expect saved_guide().ends_with("\nWarning: {warning}.\n")
  })
}

// ---- Lone dots ----

test "lone dots have the size that she gave, and the guide says so" with scenarios {
  with_tool(() => {
    (size, radius) = each(("3", "1.5"), ("1", "0.5"), ("10", "5"), ("3.175", "1.5875"))
    expect run_on_ten_by_ten(four_dots, "--dot-size {size}") == one_sheet
    expect saved_radii() == [radius, radius, radius, radius]
    expect saved_guide().contains(" mm.\nLone dots are {size} mm across.\n\nThe axes ")
  })
}

test "the value at a jump is a large dot between two usual lines" with scenarios {
  with_tool(() => {
    jump = "x,f\n1,2\n5,2\n\n5,5\n\n5,8\n9,8\n"
    expect run_on_ten_by_ten(jump, "") == one_sheet
    lines = lines_of_width("1")
    expect run_on_ten_by_ten(jump, "--dot-size 2.5") == one_sheet
    expect saved_radii() == ["1.25"] and lines_of_width("1") == lines
  })
}

test "the guide says which curve each value at a jump belongs to" with scenarios {
  with_tool(() => {
    (u, v) = each((4, 5), (5, 4))
    write_file("c", "x,u,v\n0,1,2\n5,1,2\n\n5,{u},{v}\n\n5,7,8\n10,7,8\n")
    expect run_command("c -t ueb -o out --dot-size 3") == one_sheet
    expect saved_guide().contains(" and lowest at (0, 1).\nIt has 1 lone dot, at (5, {u}).\n\nv: ")
    expect saved_guide().ends_with(" and lowest at (0, 2).\nIt has 1 lone dot, at (5, {v}).\n")
  })
}

test "the guide lists the lone dots of a curve that has a line, in order" with scenarios {
  with_tool(() => {
    write_file("c", "x,f\n0,0\n5,5\n\n7,1\n\n10,9\n")
    expect run_command("c -t ueb -o out") == one_sheet
    expect saved_guide().ends_with("\nIt has 2 lone dots, at (7, 1), (10, 9).\n")

    expect run_on_ten_by_ten("x,f\n9,1\n\n2,1\n6,1\n\n0,1\n", "") == one_sheet
    expect saved_guide().ends_with("\nIt's level.\nIt has 2 lone dots, at (9, 1), (0, 1).\n")
  })
}

test "a large dot at the closed end of a step is listed, and gets no warning" with scenarios {
  with_tool(() => {
    steps = "x,f\n0,2\n5,2\n\n5,6\n\n5,6\n10,6\n"
    expect run_on_ten_by_ten(steps, "--dot-size {each(3, 10)}") == one_sheet
    expect saved_guide().ends_with("\nIt has 1 lone dot, at (5, 6).\n")
  })
}

test "the dots of a dotted line keep their size" with scenarios {
  with_tool(() => {
    (sizes, lone, dotted) =
      each(("--dot-size 4", "2", "0.5"), ("--line-width 0.333 --dot-size 3.175", "1.5875", "0.166"))
    expect run_on_ten_by_ten("x,f,g,h,p\n0,1,3,5,\n5,1,3,5,8\n10,1,3,5,\n", sizes) == one_sheet
    radii = saved_radii()
    expect radii.size > 50 and radii.last() == lone
    expect radii[..radii.size - 1].all(radius => radius == dotted)
  })
}

test "a dot size that changes no dot only adds its line to the guide" with scenarios {
  with_tool(() => {
    (csv, size) =
      each((four_dots, "1.5"), ("x,a\n0,0\n\n10,10\n", "1.5"), ("x,f\n0,0\n10,10\n", "10"))
    expect run_on_ten_by_ten(csv, "--line-width 1.5") == one_sheet
    (sheet, plain_guide) = (saved_sheet(1), saved_guide())
    expect run_on_ten_by_ten(csv, "--line-width 1.5 --dot-size {size}") == one_sheet
    expect saved_sheet(1) == sheet and saved_guide() != plain_guide
    expect saved_guide().replace("Lone dots are {size} mm across.\n", "") == plain_guide
  })
}

test "a dot size that isn't from the line width to 10 mm is refused" with scenarios {
  with_tool(() => {
    for size in [
      "1.5 --line-width 2", "10.5", "10.001", "0.999", "-3", "big", "11 --line-width 11",
    ] {
      run = run_on_ten_by_ten(four_dots, "--dot-size {size}")
      expect run.exit_code == 2 and run.stdout == "" and run.stderr.contains("--dot-size")
    }

    expect read_file("out/sheet-1.svg") is none
    expect run_on_ten_by_ten(four_dots, "--line-width 11") == one_sheet
  })
}

// ---- Reference lines ----

test "reference lines are half as wide as curves, and change no other ink" with scenarios {
  with_tool(() => {
    (option, width) =
      each(("", "0.5"), ("--line-width 1.5", "0.75"), ("--reference-width 0.999", "0.999"))
    plain = run_command("crossing -t ueb -o out {option}")
    (sheet, key) = (saved_sheet(1), read_file("out/key-1.svg"))
    expect run_command("crossing -t ueb -o out --x-lines ticks --y-lines 0.5 {option}") == plain
    added = lines_of_width(width)
    expect added.size > 12
    expect saved_sheet(1).lines().filter(row => not added.has(row)) == sheet.lines()
    expect read_file("out/key-1.svg") == key
  })
}

test "the guide lists the lines that are drawn, and warns once of one that isn't" with scenarios {
  with_tool(() => {
    write_file("f", "x,f\n0,2\n2,-2\n4,2\n")
    warning = "the line y = 50 is outside the axes, and isn't drawn"
    expect run_command("f -t ueb -o out --y-range 0:2 --y-lines 0,50,5e1 --x-lines 2,0.5")
      == with_warning(one_sheet, warning)
    expect saved_guide().contains("""
       between ticks.
      Reference lines: y = 0, x = 0.5, x = 2.
      Reference lines are solid and 0.5 mm wide. They stop short of curves and braille.

      Sheet 1, in sheet-1.svg, has 1 curve.

      """)
    expect saved_guide().ends_with("\nWarning: {warning}.\n") and saved_guide().count("y = 50") == 1

    expect run_command("f -t ueb -o out --y-lines 50").exit_code == 0
    expect not saved_guide().contains("Reference")
  })
}

test "a sheet that has none of a line says so" with scenarios {
  with_tool(() => {
    write_file("f", "x,f,g\n0,0,0\n4,0,0\n10,0,6\n")
    expect run_command("f -t ueb -o out --y-lines {each("0", "ticks")} --reference-width 0.3")
      == two_sheets
    expect saved_guide()
      .contains("sheet-1.svg, has 1 curve.\nThere's no room here for y = 0.\n\nf: ")
    expect saved_guide().contains("sheet-2.svg, has 1 curve.\n\ng: ")
    expect lines_of_width("0.3", sheet: 2).size > 0
  })
}

test "reference lines that can't be drawn as asked are refused, and save nothing" with scenarios {
  with_tool(() => {
    write_file("f", "x,f\n0,0\n10,10\n")
    expect run_command("f -t ueb -o out --y-lines 1,1.01")
      == refusal(1, "the lines y = 1 and y = 1.01 would have less than the line gap between them")
    for option in ["--x-lines 1,,2", "--y-lines 5 --reference-width 1", "--reference-width 2"] {
      run = run_command("f -t ueb -o out {option}")
      expect run.exit_code == 2 and run.stdout == ""
    }

    expect read_file("out/sheet-1.svg") is none
  })
}

// ---- Where curves meet reference lines ----

test "the guide names each way of meeting a line" with scenarios {
  with_tool(() => {
    write_file("f", "x,f\n0,-1\n2,1\n4,-1\n5,0\n6,-1\n7,0\n8,0\n9,1\n10,0\n")
    expect run_command("f -t ueb -o out --y-lines 0") == one_sheet
    expect saved_meetings()
      == ["It meets y = 0 at 1 going up, 3 going down, 5 touching, 7 to 8 along it, 10 at an end."]
    expect lines_of_width("0.5").size > 0
  })
}

test "a curve that turns back along a line gets a stretch each way" with scenarios {
  with_tool(() => {
    write_file("f", "x,f\n0,4\n2,0\n8,0\n5,0\n5,-4\n")
    expect run_command("f -t ueb -o out --y-lines 0").stdout == one_sheet.stdout
    expect saved_meetings() == ["It meets y = 0 at 2 to 8 along it, 8 to 5 along it."]
    expect not saved_guide().contains("Lone dots")
  })
}

test "level lines come first, in her order, and none is met across a pen lift" with scenarios {
  with_tool(() => {
    write_file("f", "x,f\n-2,-1\n-1,-2\n\n1,2\n2,1\n")
    expect run_command("f -t ueb -o out --x-lines 0 --y-lines 0,1.5") == one_sheet
    expect saved_meetings() == [
      "It doesn't meet y = 0 within the axes.",
      "It meets y = 1.5 at 1.5 going down.",
      "It doesn't meet x = 0 within the axes.",
    ]

    expect run_command("f -t ueb -o out --x-lines 0").exit_code == 0
    expect lines_of_width("0.5").size == 1

    expect run_command("f -t ueb -o out --y-lines 1.50,-1.5").exit_code == 0
    expect saved_meetings()
      == ["It meets y = 1.50 at 1.5 going down.", "It meets y = -1.5 at -1.5 going down."]
  })
}

test "ticks add no sentences" with scenarios {
  with_tool(() => {
    write_file("f", "x,f,g\n0,-4,-3.9\n10,6,6\n")
    expect run_command("f -t ueb -o out --x-lines ticks --y-lines ticks,0,0.0") == two_sheets
    expect saved_meetings() == ["It meets y = 0 at 4 going up.", "It meets y = 0 at 3.94 going up."]
    expect saved_guide().contains(": y = -4, y = -2, y = 0, y = 2, y = 4, y = 6, x = 0, x = 1, ")
    expect not saved_guide().contains("no room")
  })
}

test "a line that's outside gets no sentence, and nor does a meeting" with scenarios {
  with_tool(() => {
    write_file("f", "t,f\n0,2\n2,-2\n4,2\n")
    expect run_command("f -t ueb -o out --y-range 0:2 --y-lines 0,50 --x-lines 0.5,2").exit_code
      == 0
    expect saved_meetings() == [
      "It meets y = 0 at 1 going down, 3 going up.",
      "It meets x = 0.5 at 1 going right.",
      "It doesn't meet x = 2 within the axes.",
    ]
  })
}

test "a curve gets its sentence even where the line has no room" with scenarios {
  with_tool(() => {
    write_file("f", "x,f,g\n0,0,0\n4,0,0\n10,0,6\n")
    expect run_command("f -t ueb -o out --y-lines 0 --reference-width 0.3").exit_code == 0
    expect saved_meetings()
      == ["It meets y = 0 at 0 to 10 along it.", "It meets y = 0 at 0 to 4 along it."]
  })
}

test "a circle meets zero where rounding leaves its samples beside it" with scenarios {
  with_tool(() => {
    angles = List.filled_by(41, step => F64(step) * math.tau / 40.0)
    write_file("f", "x,f\n" + angles.map(angle => "{angle.cos()},{angle.sin()}\n").join(""))
    expect run_command("f -t ueb -o out --x-lines 0 --y-lines 0,1").exit_code == 0
    expect saved_meetings() == [
      "It meets y = 0 at 1 at an end, -1 going down, 1 at an end.",
      "It meets y = 1 at 0 touching.",
      "It meets x = 0 at 1 going left, -1 going right.",
    ]
  })
}

// ---- Saving the folder ----

test "a new graph leaves no sheet of the old one" with scenarios {
  with_tool(() => {
    expect run_command("twins -t ueb -o out") == two_sheets
    expect run_command("crossing -t ueb -o out") == sheet_and_key
    expect read_file("out/sheet-2.svg") is none
    expect run_command("twins -t ueb -o out --title Twins").exit_code == 0
    expect read_file("out/key-1.svg") is none
    expect run_command("crossing -t ueb -o out").exit_code == 0
  })
}

test "a graph whose sheets don't state their paper can still be replaced" with scenarios {
  with_tool(() => {
    root = `<svg xmlns="http://www.w3.org/2000/svg" width="297mm" height="210mm">`
    write_file("out/sheet-1.svg", "{root}\n<title>Sheet 1 of 1</title>\n<g></g>\n</svg>\n")
    write_file("out/key-1.svg", "{root}\n<title>Key 1</title>\n<g></g>\n</svg>\n")
    write_file("out/guide.txt", "Tactile graph\nPrint on A4 paper, landscape, at 100 percent.\n")
    expect run_command("twins -t ueb -o out") == two_sheets
  })
}

test "a folder that holds anything else is left alone" with scenarios {
  with_tool(() => {
    expect run_command("twins -t ueb -o out").exit_code == 0
    write_file("out/thesis.tex", "mine")
    expect run_command("crossing -t ueb -o out") == refusal(
      3,
      "couldn't save out: it holds files that aren't part of a graph; name a new folder",
    )
    expect read_file("out/thesis.tex") == "mine"
  })
}

test "a folder of her own notes gets nothing added" with scenarios {
  with_tool(() => {
    write_file("c", "x,f\n0,0\n10,10\n")
    write_file("out/notes.txt", "my notes\n")
    run = run_command("c -t ueb -o out")
    expect run.exit_code == 3 and run.stdout == "" and run.stderr.contains("folder")
    expect read_file("out/notes.txt") == "my notes\n"
    expect read_file("out/sheet-1.svg") is none and read_file("out/guide.txt") is none
  })
}

test "a folder without a first sheet isn't taken for a graph" with scenarios {
  with_tool(() => {
    write_file("notes/guide.txt", "Tactile graphs that I need")
    expect run_command("crossing -t ueb -o notes").exit_code == 3
  })
}

test "another program's sheets are left alone" with scenarios {
  with_tool(() => {
    write_file("music/sheet-1.svg", "<svg>a sonata</svg>")
    expect run_command("crossing -t ueb -o music").exit_code == 3
    expect read_file("music/sheet-1.svg") == "<svg>a sonata</svg>"
  })
}

test "nothing that she put in a graph's folder is lost, whatever it's called" with scenarios {
  with_tool(() => {
    expect run_command("crossing -t ueb -o out").exit_code == 0
    name =
      each("guide.txt", "sheet-1.svg", "key-1.svg", "sheet-9.svg", "sheet-old.svg", "key-2024.svg")
    path = each("out/{name}", "out/key-2.svg/{name}")
    sheet = read_file("out/sheet-1.svg") else panic("it was saved")

    // She may have written it, saved it from an editor or copied it from another graph.
    hers: Text =
      each("", twins, "<?xml version=\"1.0\"?>\n{sheet}", sheet.replace(" 1 of 1", " 2 of 2"))
    write_file(path, hers)
    expect run_command("twins -t ueb -o out").exit_code == 3
    expect read_file(path) == hers
  })
}

test "whatever fails, the folder holds the old graph or the new one" with scenarios {
  with_tool(() => {
    expect run_command("twins -t ueb -o out").exit_code == 0
    check_all_or_nothing("crossing -t ueb -o out")
  })
}

test "two runs at once don't mix their sheets, though one may be refused" with scenarios {
  with_tool(() => check_concurrent("twins -t ueb -o out", "crossing -t ueb -o out", busy: [
    "it's busy",
  ]))
}

// ---- Mistakes in what she gave ----

test "each mistake is explained, and saves nothing" with scenarios {
  with_tool(() => {
    expect run_command("nothing -t ueb -o out") == refusal(2, "nothing: no such file or folder")
    expect run_command("twins -t twins -o out")
      == refusal(2, "twins: line 1: expected a character and its dots, as in: b 12")
    expect run_command("twins crossing -t ueb -o out")
      == refusal(1, `the curves "f" and "f" have the same name in braille`)
    write_file("c", "x,f,⠋\n0,0,5\n10,1,6\n")
    expect run_command("c -t ueb -o out")
      == refusal(1, `the curves "f" and "⠋" have the same name in braille`)
    expect run_command("twins -t ueb -o out --title 5€")
      == refusal(1, `the braille table has no entry for "€" (U+20AC), which "5€" needs`)
    expect run_command("twins -t ueb -o out --braille-gap 1000")
      == refusal(1, "there's no room for the names of the axes; try larger paper or smaller gaps")
    expect run_command("twins -t ueb -o out --y-range 1").stderr.contains("as in -2:2")
    for option in ["--line-gap 0", "--label-cells 1", "--x-range 2:1", "--paper a9"] {
      expect run_command("twins -t ueb -o out {option}").exit_code == 2
    }

    expect read_file("out/sheet-1.svg") is none
  })
}

test "damaged samples are drawn or refused, without a panic" (position: u8, byte: u8) {
  var damaged = copy crossing.bytes
  damaged[Int(position) % damaged.size] = byte
  lines = each(fixtures.wanted_lines(""), fixtures.wanted_lines("ticks,0", "ticks,1"))
  _ = make_files(fixtures.request_for(damaged.utf8_lossy()), lines, ueb(), usual_style) catch e {
    expect e is not pages.Crowded(_)
  }
}
