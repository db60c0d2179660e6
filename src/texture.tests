fn pattern(texture: Texture, length: Int) -> Text {
  texture.marks(Stretch { from: 0, to: length }, 3).map(mark => "{mark.from}-{mark.to}").join(" ")
}

test "each texture has its own pattern" {
  expect pattern(:solid, 30) == "0-30"
  expect pattern(:dashed, 26) == "0-7 10-17 20-26"
  expect pattern(:dotted, 9) == "0-0 3-3 6-6 9-9"
  expect pattern(:dash_dot, 30) == "0-12 15-15 18-30"
}

test "a line starts and ends with ink, and its spaces can be felt but aren't breaks" (
  texture: Texture,
  from: u16,
  length: u16,
  extra: u8,
) {
  space = 200 + Int(extra)
  stretch = Stretch { from, to: Int(from) + length }
  marks = texture.marks(stretch, space)
  expect marks[0].from == stretch.from and marks[marks.size - 1].to == stretch.to
  expect marks.all(mark => mark.length() >= 0)
  for i in 1..marks.size { expect space <= marks[i].from - marks[i - 1].to < 2 * space }
}
