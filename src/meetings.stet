// Finds where a curve meets a reference line. It goes by the samples and not by the ink, which is
// rounded and cut off at the axes.
import ./axes { Axes }
import ./reference { Reference }
import ./samples { Curve, Sample }
import ./scale { Range }
import ./segment { Segment }

// A sample is on a line if it's within this share of the axis's range, so sin x meets zero at 2π.
const tolerance = 1e-12

// A curve that's `rising` goes up through a level line, or right through an upright one.
pub type Way = rising | falling | touching | at_end | along(to: F64)

// `at` is the coordinate that varies along the line.
pub data Meeting { at: F64, way: Way }

// The meetings that are within the axes, in the order drawn.
pub fn find(curve: Curve, line: Reference, axes: Axes) -> List<Meeting> {
  value = line.number.value
  ends = line.direction.scale(axes).ends
  window = line.direction.other().scale(axes).window()
  var found = List<Meeting>()
  for branch in curve.branches {
    // With the two coordinates swapped, a level line is an upright one.
    var samples =
      branch.map(sample => if line.direction is :level { sample.transposed() } else { sample })
    samples.dedup()
    sides = samples.map(sample => side_of(sample.x, value, tolerance * (ends.high - ends.low)))
    for contact in contacts(sides) {
      on_line = samples[contact.before + 1..contact.after]
      if on_line.size > 1 {
        found.append(stretches_along(on_line.map(sample => sample.y), window))
        continue
      }

      at = on_line.first()?.y else Segment.ending_at(contact.after, samples).rough_height_at(value)
      if window.takes_in(at) { found.push(Meeting { at, way: way_through(contact, sides) }) }
    }
  }

  found
}

type Side = below | on | above

fn side_of(coordinate: F64, line: F64, reach: F64) -> Side {
  if (coordinate - line).abs() <= reach { :on } else if coordinate < line { :below } else { :above }
}

// The indexes of the samples on either side of a meeting. They're off the line, or just beyond an
// end of the branch, and any samples between them are on it.
data Contact { before: Int, after: Int }

// Whether the samples between these two are a whole run on the line, or else there are none, and
// the line parts the two.
spec fn is_contact(sides: [Side], before: Int, after: Int) -> Bool {
  -1 <= before < after <= sides.size
    and (before == -1 or sides[before] is not :on)
    and (after == sides.size or sides[after] is not :on)
    and (every i in before + 1..after { sides[i] is :on })
    and (before + 1 < after or changes_side(sides, after))
}

spec fn changes_side(sides: [Side], to: Int) -> Bool {
  0 < to < sides.size and sides[to - 1] != sides[to]
}

fn contacts(sides: [Side]) -> List<Contact> {
  claim every contact in result { is_contact(sides, contact.before, contact.after) }

  // They're in order, and none is repeated.
  claim every i in 1..result.size { result[i - 1].after <= result[i].before }

  // No sample on the line is missed, and no step that reaches, leaves or crosses it.
  claim every i, side in sides {
    if side is :on {
      any contact in result { contact.before < i < contact.after }
    }
  }

  claim every i in 1..sides.size {
    if sides[i - 1] != sides[i] {
      any contact in result { contact.before < i <= contact.after }
    }
  }

  var found = List<Contact>(), before = -1
  for after in 0..sides.size + 1 {
    invariant -1 <= before < after
      and (before == -1 or before == sides.size or sides[before] is not :on)
    invariant every i in before + 1..after { i < sides.size and sides[i] is :on }
    invariant every i in 0..min(before + 1, sides.size) {
      if sides[i] is :on {
        any contact in found { contact.before < i < contact.after }
      }
    }

    invariant every i in 1..min(before + 1, sides.size) {
      if sides[i - 1] != sides[i] {
        any contact in found { contact.before < i <= contact.after }
      }
    }

    if after < sides.size and sides[after] is :on { continue }
    if after > before + 1
        or (before >= 0 and after < sides.size and sides[before] != sides[after]) {
      found.push(Contact { before, after })
    }

    before = after
  }

  found
}

fn way_through(contact: Contact, sides: [Side]) -> Way {
  before = sides.get(contact.before) else return :at_end
  after = sides.get(contact.after) else return :at_end
  if before == after { :touching } else if after is :above { :rising } else { :falling }
}

// A run of places on the line has a stretch from each turn to the next, cut off at the window.
fn stretches_along(places: [F64], window: Range) -> List<Meeting> {
  ends = ends_and_turns(places).map(place => window.snapped(place))
  var found = List<Meeting>()
  for i in 1..ends.size {
    (from, to) = (ends[i - 1], ends[i])
    if max(from, to) < window.low or min(from, to) > window.high { continue }
    way = Way.along(to.clamp(window.low, window.high))
    found.push(Meeting { at: from.clamp(window.low, window.high), way })
  }

  found
}

// The first place, each one where the run turns back, and the last. Standing still isn't a turn.
fn ends_and_turns(places: [F64]) -> List<F64> {
  var ends = copy places[..2]
  for next in places[2..] {
    (from, to) = (ends[ends.size - 2], ends[ends.size - 1])
    is_turn = (from < to and next < to) or (from > to and next > to)
    if is_turn { ends.push(next) } else { ends[ends.size - 1] = next }
  }

  ends
}
