// The level and upright reference lines that the reader asks for, and where they lie on the axes.
import ./axes { Axes }
import ./geometry { Point }
import ./scale { Scale }
import ./stroke { Stroke }
import ./style { Style }

// `letter` names the coordinate that's the same all along a line. A curve goes `forward` through
// the line if that coordinate grows.
pub table Direction | letter: Str | forward: Str | backward: Str {
  level             | "y"         | "up"         | "down"
  upright           | "x"         | "right"      | "left"
}

pub data Number { value: F64, written: Text }

// The lines that she wants in one direction. No two of the numbers have the same value.
pub data LineList { numbers: List<Number> = [], has_ticks: Bool = false }

pub LineList is FromText {
  misfit = "must be numbers or the word ticks, with commas between them, as in ticks,-1,0.5"

  fn read(text: Str) -> LineList? {
    var list = LineList {}
    for item in text.split(',') {
      if item == "ticks" {
        list.has_ticks = true
        continue
      }

      value = try item.to_float()
      if not list.has(value) { list.numbers.push(Number { value, written: item }) }
    }

    list
  }
}

pub LineList is Shown {
  fn text(self) -> Text {
    var items = @numbers.map(number => number.written)
    if @has_ticks { items.push("ticks") }
    items.join(",")
  }
}

fn LineList.has(self, value: F64) -> Bool { @numbers.any(number => number.value == value) }

pub data Wanted { level: LineList = LineList {}, upright: LineList = LineList {}, width: Int }

// A line `is_numbered` if she gave its value, and didn't only ask for every tick.
pub data Reference { direction: Direction, number: Number, is_numbered: Bool }

pub fn Reference.name(self) -> Text { "{@direction.letter} = {@number.written}" }

pub fn Direction.other(self) -> Direction {
  if self is :level { :upright } else { :level }
}

// The scale that the line's value is on.
pub fn Direction.scale(self, axes: Axes) -> Scale {
  if self is :level { axes.y } else { axes.x }
}

// The whole line, from its axis to the far side of the plot.
pub fn Reference.course(self, axes: Axes) -> Stroke {
  match @direction {
    :level => {
      y = axes.down(@number.value)
      Stroke([Point { x: axes.corner.x, y }, Point { x: axes.plot.right, y }])
    }
    :upright => {
      x = axes.across(@number.value)
      Stroke([Point { x, y: axes.corner.y }, Point { x, y: axes.plot.top }])
    }
  }
}

// Level lines come first, and the numbered ones are in her order.
pub data References { drawn: List<Reference> = [], outside: List<Reference> = [], width: Int = 0 }

// The drawn lines from the bottom up, and then from left to right.
pub fn References.in_order(self) -> List<Reference> {
  @drawn.sorted_by(line => (Int(line.direction), line.number.value))
}

pub data TooClose { first: Text, second: Text }

pub TooClose is Shown {
  fn text(self) -> Text {
    "the lines {@first} and {@second} would have less than the line gap between them"
  }
}

pub fn place(wanted: Wanted, axes: Axes, style: Style) -> References {
  var placed = References { width: wanted.width }
  for line in lines_in(wanted.level, :level, axes) + lines_in(wanted.upright, :upright, axes) {
    if line.direction.scale(axes).window().takes_in(line.number.value) {
      placed.drawn.push(line)
    } else {
      placed.outside.push(line)
    }
  }

  lines = placed.in_order()
  for i in 1..lines.size {
    (first, second) = (lines[i - 1], lines[i])
    white = first.course(axes).start().distance_to(second.course(axes).start()) - wanted.width
    if first.direction == second.direction and white < style.line_gap {
      fail TooClose { first: first.name(), second: second.name() }
    }
  }

  placed
}

fn lines_in(list: LineList, direction: Direction, axes: Axes) -> List<Reference> {
  var lines = list.numbers.map(number => Reference { direction, number, is_numbered: true })
  if not list.has_ticks { return lines }
  for written in direction.scale(axes).numbers() {
    value = written.to_float() else panic("a tick has a finite number")
    if list.has(value) { continue }
    lines.push(Reference { direction, number: Number { value, written }, is_numbered: false })
  }

  lines
}
