// Why measuring by steps and zones misses nothing.
part of track

proof fn step_is_in_zone(track: Track, other: Stroke, at: Int) {
  require 0 <= at <= other.length(), track.passes_within(other.place(at), track.zone.reach)
  claim track.zone.holds(other.place(nearest_step(other, at)))

  prove every own in track.strokes {
    every own_at in 0..=own.length() {
      if are_within(other.place(at), own.place(own_at), track.zone.reach) {
        track.zone.holds(other.place(nearest_step(other, at)))
      }
    }
  } by {
    track.zone.catches(own, own_at, other, at, track.zone.reach)
  }
}

// The stretch that has `from` can't end before `to`, or its end would be inside another.
proof fn one_stretch_has_all(stretches: [Stretch], from: Int, to: Int, length: Int) {
  require are_in_order(stretches, length), 0 <= from <= to <= length
  require every at in from..=to { take_in(stretches, at, 1, length) }
  claim any stretch in stretches { stretch.from <= from and to <= stretch.to }

  prove take_in(stretches, from, 1, length)

  if stretches.first_where(stretch => stretch.from <= from <= stretch.to) is some(first) {
    prove if first.to < to { take_in(stretches, first.to, 1, length) }
  }
}

// Whether a stretch has the micrometer that begins at this distance.
spec fn has_span(stretches: [Stretch], at: Int) -> Bool {
  any stretch in stretches { stretch.from <= at < stretch.to }
}

// A part that's longer than any gap goes on past the gap that it starts in.
proof fn outlasts_a_gap(gaps: [Stretch], kept: [Stretch], length: Int, from: Int, to: Int) {
  require are_in_order(gaps, length), 0 <= from < to <= length
  require every at in 0..length { has_span(kept, at) or has_span(gaps, at) }
  require every gap in gaps { gap.to - gap.from < to - from }
  claim any piece in kept { piece.from < to and from < piece.to }

  prove has_span(kept, from) or has_span(gaps, from)

  if gaps.first_where(gap => gap.from <= from < gap.to) is some(first) {
    prove not has_span(gaps, first.to)
    prove has_span(kept, first.to)
  }
}

proof fn something_is_left(gaps: [Stretch], kept: [Stretch], length: Int) {
  require are_in_order(gaps, length), length > 0
  require every at in 0..length { has_span(kept, at) or has_span(gaps, at) }
  require every gap in gaps { gap.to - gap.from < length }
  claim not kept.is_empty()

  outlasts_a_gap(gaps, kept, length, 0, length)
}
