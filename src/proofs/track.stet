// Why measuring by steps and zones misses nothing.
part of track

proof fn step_is_in_zone(track: Track, other: Stroke, at: Int, style: Style) {
  require 0 <= at <= other.length(), track.suits(style), track.passes_near(other.place(at), style)

  spec nearby = track.clearance.barring(:line)
  claim nearby.holds(other.place(nearest_step(other, at)))

  prove every own in track.strokes {
    every own_at in 0..=own.length() {
      if are_within(other.place(at), own.place(own_at), nearby.reach_from(own)) {
        nearby.holds(other.place(nearest_step(other, at)))
      }
    }
  } by {
    nearby.catches(own, own_at, other, at, nearby.reach_from(own))
  }
}

// Whether a stretch has the micrometer that begins at this distance.
spec fn has_span(stretches: [Stretch], at: Int) -> Bool {
  any stretch in stretches { stretch.from <= at < stretch.to }
}

// A part that's longer than any gap goes on past the gap that it starts in.
proof fn outlasts_a_gap(gaps: [Stretch], kept: [Stretch], length: Int, from: Int, to: Int) {
  require are_in_order(gaps, length), 0 <= from < to <= length
  require every at in 0..length { has_span(kept, at) or has_span(gaps, at) }
  require every gap in gaps { gap.to - gap.from < to - from }
  claim any piece in kept { piece.from < to and from < piece.to }

  if gaps.first_where(gap => gap.from <= from < gap.to) is some(first) {
    prove not has_span(gaps, first.to)
  }
}

proof fn something_is_left(gaps: [Stretch], kept: [Stretch], length: Int) {
  require are_in_order(gaps, length), length > 0
  require every at in 0..length { has_span(kept, at) or has_span(gaps, at) }
  require every gap in gaps { gap.to - gap.from < length }
  claim not kept.is_empty()

  outlasts_a_gap(gaps, kept, length, 0, length)
}
