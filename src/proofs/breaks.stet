// Why small breaks leave enough of a stroke to follow.
part of breaks

// Whether a stretch has the micrometer that begins at this distance.
spec fn has_span(stretches: [Stretch], at: Int) -> Bool {
  any stretch in stretches { stretch.from <= at < stretch.to }
}

// A part that's longer than any gap goes on past the gap that it starts in.
proof fn outlasts_a_gap(gaps: [Stretch], kept: [Stretch], length: Int, from: Int, to: Int) {
  require are_in_order(gaps, length), 0 <= from < to <= length
  require every at in 0..length { has_span(kept, at) or has_span(gaps, at) }
  require every gap in gaps { gap.to - gap.from < to - from }
  claim any piece in kept { piece.from < to and from < piece.to }

  if gaps.first_where(gap => gap.from <= from < gap.to) is some(first) {
    prove not has_span(gaps, first.to)
  }
}

proof fn something_is_left(gaps: [Stretch], kept: [Stretch], length: Int) {
  require are_in_order(gaps, length), length > 0
  require every at in 0..length { has_span(kept, at) or has_span(gaps, at) }
  require every gap in gaps { gap.to - gap.from < length }
  claim not kept.is_empty()

  outlasts_a_gap(gaps, kept, length, 0, length)
}
