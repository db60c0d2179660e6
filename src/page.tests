import ./braille { Phrase }
import ./geometry { mm }

fn blank_page() -> Page {
  Page(Rect { left: 0, top: 0, right: 100 * mm, bottom: 100 * mm }, 3 * mm)
}

// One cell, which is 4 mm wide and 6.5 mm high.
fn label_at(x: Int, y: Int) -> Label {
  Label { corner: Point { x, y }, phrase: Phrase { print: "a", cells: [1] } }
}

fn rule_at(y: Int) -> Line {
  Line { points: [Point { x: 0, y }, Point { x: 100 * mm, y }], width: mm }
}

test "a line's edge may come as near to braille as the gap, and no nearer" {
  var page = blank_page()
  page.write(label_at(50 * mm, 50 * mm))
  page.draw(rule_at(46_500))
  expect page.draw(rule_at(46_501)) fails Crowded {}
  expect page.write(label_at(10 * mm, 49_999)) fails Crowded {}
  expect page.lines.size == 1 and page.labels.size == 1
}

test "labels keep a blank cell beside them, a line space below them, and to the paper" {
  var page = blank_page()
  page.write(label_at(0, 0))
  expect page.has_room_for(label_at(12_000, 0)) and not page.has_room_for(label_at(11_999, 0))
  expect page.has_room_for(label_at(0, 10_000)) and not page.has_room_for(label_at(0, 9999))
  expect page.has_room_for(label_at(96_000, 0)) and not page.has_room_for(label_at(96_001, 0))
}
