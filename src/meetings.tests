import ./fixtures { curve_of, ten_by_ten, usual_style, wanted_lines }

// Where a curve meets y = 5, on axes from 0 to 10. Its mirror image has to meet x = 5 there too.
fn meetings_of(rows: Str) -> Text {
  axes = ten_by_ten()
  lines = reference.place(wanted_lines("5", "5"), axes, usual_style).drawn
  curve = curve_of(rows)
  branches = curve.branches.map(branch => branch.map(sample => sample.transposed()))
  found = find(curve, lines[0], axes)
  expect find(Curve { ..curve, branches }, lines[1], axes) == found
  found.map(meeting => meeting.told()).join(", ")
}

fn Meeting.told(self) -> Text {
  match @way {
    :rising => "{@at} up"
    :falling => "{@at} down"
    :touching => "{@at} touch"
    :at_end => "{@at} end"
    :along(to) => "{@at} to {to}"
  }
}

test "a passage is listed once, between two samples or through one, in the order drawn" {
  expect meetings_of("0,4 4,8 9,5 10,0 2,10") == "1 up, 9 down, 6 up"
}

test "a sample on the line touches it, unless it begins or ends a part" {
  expect meetings_of("0,5 1,6 2,5 3,6 4,5 , 6,5 , 7,4 8,5 9,4")
    == "0 end, 2 touch, 4 end, 6 end, 8 touch"
}

test "samples along the line replace the other words, and a repeated one counts once" {
  expect meetings_of("0,5 1,5 2,6 3,5 4,5 5,5 6,4 9,5 8,5") == "0 to 1, 3 to 5, 9 to 8"
  expect meetings_of("0,5 0,5 1,6 2,5 2,5 3,4 4,5 4,5 5,4") == "0 end, 2 down, 4 touch"
}

test "each turn along the line starts a new stretch" {
  expect meetings_of("2,5 8,5 5,5") == "2 to 8, 8 to 5"
  expect meetings_of("9,5 4,5 1,5 3,5 6,5 1,5") == "9 to 1, 1 to 6, 6 to 1"
}

test "standing still on the line neither makes a turn nor hides one" {
  beside = 5.0 + 1e-12
  expect meetings_of("8,5 8,{beside} 4,5 4,{beside} 2,5") == "8 to 2"
  expect meetings_of("2,5 8,5 8,{beside} 5,5") == "2 to 8, 8 to 5"
}

test "nothing meets a line across a pen lift" {
  expect meetings_of("0,0 1,4 , 2,6 3,9") == ""
  expect meetings_of("1,5 , 2,5") == "1 end, 2 end"
}

test "a sample is on the line within 1e-12 of the axis's range" {
  expect meetings_of("0,0 1,{5.0 + each(-9e-12, 9e-12)} 2,0") == "1 touch"
  expect meetings_of("0,0 1,{5.0 - 11e-12} 2,0") == ""
  expect meetings_of("1,0 1,{5.0 + 11e-12} 1,0") == "1 up, 1 down"
}

test "only what's within the axes is listed, but samples outside decide the word" {
  expect meetings_of("-3,4 -1,6 0,5 -1,6 10,5 11,4 12,5 13,6") == "0 touch, 10 down"
  expect meetings_of("-10,-95 20,105") == "5 up"
  expect meetings_of("10.00001,5 , 10.001,5") == "10.00001 end"
}

test "a stretch along the line is cut off at the axes" {
  expect meetings_of("-5,5 15,5") == "0 to 10"
  expect meetings_of("5,5 15,5 20,5 7,5 6,5") == "5 to 10, 10 to 6"
  expect meetings_of("9,0 10,5 15,5") == "10 to 10"
  expect meetings_of("11,5 15,5") == ""
  expect meetings_of("5,5 10.00001,5 7,5") == "5 to 10, 10 to 7"
  expect meetings_of("5,5 15,5 12,5 20,5 -5,5") == "5 to 10, 10 to 0"
  expect meetings_of("10,5 10.00001,5 7,5") == "10 to 10, 10 to 7"
  expect meetings_of("15,5 10,5 15,5") == "10 to 10, 10 to 10"
}

test "huge values meet the line in the right place" {
  expect meetings_of("1,1.7e308 3,-1.7e308") == "2 down"
  expect meetings_of("-1.7e308,4 1.7e308,6") == "0 up"
  expect meetings_of("1,0 2,1e300") == "1 up"
}
