fn ticks(low: F64, high: F64, max_steps: Int) -> Text {
  covering(Range { low, high }, max_steps)[0].numbers().join(" ")
}

test "ticks are round numbers, written exactly" {
  expect ticks(0.0, 6.28, 8) == "0 1 2 3 4 5 6 7"
  expect ticks(-1.0, 1.0000000000000002, 5) == "-1 -0.5 0 0.5 1"
  expect ticks(0.1, 0.3, 2) == "0.1 0.2 0.3"
  expect ticks(1990.0, 2020.0, 3) == "1990 2000 2010 2020"
  expect ticks(0.0, 1.5e9, 3) == "0 5e8 1e9 1.5e9"
  expect ticks(-2e-30, 0.0, 2) == "-2e-30 -1e-30 0"
}

test "a constant is drawn in the middle of its axis" {
  expect Range.around([0.0]) == Range { low: -1.0, high: 1.0 }
  expect Range.around([-3.0, -3.0]) == Range { low: -6.0, high: 0.0 }
  expect Range.around([1.0, 1.0000000000000002]) == Range { low: 0.0, high: 2.0 }
  expect Range.around([]) is none
}

test "a range at the limits of floating point has no scale" {
  expect covering(Range { low: -1.7e308, high: 1.7e308 }, 10).is_empty()
  expect covering(Range { low: 0.0, high: 1e-320 }, 10).is_empty()
}

test "a range is read as LOW:HIGH" {
  expect Range.read("-1.5:2") == Range { low: -1.5, high: 2.0 }
  expect Range.read(each("1", "2:1", "1:1", "0:inf", "nan:1", "a:b")) is none
}

test "every scale covers its range, and each number says where its tick is" (
  start: i16,
  size: u16,
  power: i8,
) {
  unit = F64.from_decimal(1, power)
  range = Range { low: F64(start) * unit, high: F64(Int(start) + size + 1) * unit }
  scales = covering(range, 12)
  expect not scales.is_empty()
  for scale in scales {
    Range { low, high } = scale.ends
    tolerance = (high - low) * 1e-6
    expect low <= range.low + tolerance and range.high - tolerance <= high
    for index, number in scale.numbers() {
      expected = low + (high - low) * F64(index) / F64(scale.steps())
      expect number.to_float() is some(value) and value.is_near(expected, tolerance)
    }
  }
}
