// The textures that tell lines apart. Dashes and dots are cut here and not by the printer, so that
// their gaps are known and every line starts and ends with ink.
import ./stroke { Stretch }

// A sheet gives these out in order, so it holds at most this many curves.
pub table Texture | title: Str {
  solid           | "solid"
  dashed          | "dashed"
  dotted          | "dotted"
  dash_dot        | "dash-dot"
}

// The shortest line that shows any texture in full.
pub fn sample_length(space: Int) -> Int { 10 * space }

// Whether a stretch is long enough to be felt as this texture, and not as a solid line.
pub fn Texture.shows_on(self, stretch: Stretch, space: Int) -> Bool {
  self is :solid or @marks(stretch, space).size > 1
}

// The parts of a stretch that get ink, with at least `space` between them. A dot has no length.
pub fn Texture.marks(self, stretch: Stretch, space: Int) -> List<Stretch> {
  require space > 0
  claim if stretch.from <= stretch.to {
    every mark in result { stretch.from <= mark.from <= mark.to <= stretch.to }
  }

  // She can feel each space, and can't take it for a break. There's ink at both ends.
  claim every i in 1..result.size { space <= result[i].from - result[i - 1].to <= 2 * space }
  claim result.size > 0
    and result[0].from == stretch.from
    and result[result.size - 1].to == stretch.to

  (dash, period) = match self {
    :solid => return [stretch]
    :dashed => (2 * space, 3 * space)
    :dotted => (0, space)
    :dash_dot => (4 * space, 6 * space)
  }

  // What's left over lengthens the dashes, since a wider space could be taken for a break.
  length = stretch.length() - dash
  repeats = length / period
  if repeats <= 0 { return [stretch] }
  var marks = List<Stretch>()
  for repeat in 0..repeats {
    spec here = stretch.from + length * repeat / repeats

    invariant every i in 1..marks.size { space <= marks[i].from - marks[i - 1].to <= 2 * space }
    invariant if repeat > 0 {
      marks[0].from == stretch.from and space <= here - marks[marks.size - 1].to <= 2 * space
    }

    proof repeat_length(length, period, repeat)
    from = stretch.from + length * repeat / repeats
    next = stretch.from + length * (repeat + 1) / repeats
    marks.push(Stretch { from, to: if dash == 0 { from } else { next - (period - dash) } })
    if self is :dash_dot { marks.push(Stretch { from: next - space, to: next - space }) }
  }

  marks.push(Stretch { from: stretch.to - dash, to: stretch.to })
  marks
}

proof fn repeat_length(length: Int, period: Int, repeat: Int) {
  require period > 0, 0 <= repeat < length / period

  spec repeats = length / period
  spec from = length * repeat / repeats
  spec next = length * (repeat + 1) / repeats
  claim period <= next - from <= 2 * period, 0 <= from, next <= length
}
