// Why measuring by steps and zones misses nothing.
part of track

proof fn step_is_in_zone(track: Track, other: Stroke, at: Int) {
  require 0 <= at <= other.length(), track.passes_within(other.place(at), track.zone.reach)
  claim track.zone.holds(other.place(nearest_step(other, at)))

  prove every own in track.strokes {
    every own_at in 0..=own.length() {
      if are_within(other.place(at), own.place(own_at), track.zone.reach) {
        track.zone.holds(other.place(nearest_step(other, at)))
      }
    }
  } by {
    track.zone.catches(own, own_at, other, at, track.zone.reach)
  }
}

// The stretch that has `from` can't end before `to`, or its end would be inside another.
proof fn one_stretch_has_all(stretches: [Stretch], from: Int, to: Int, length: Int) {
  require zone.are_in_order(stretches, length), 0 <= from <= to <= length
  require every at in from..=to { take_in(stretches, at, 1, length) }
  claim any stretch in stretches { stretch.from <= from and to <= stretch.to }

  prove take_in(stretches, from, 1, length)

  if stretches.first_where(stretch => stretch.from <= from <= stretch.to) is some(first) {
    prove if first.to < to { take_in(stretches, first.to, 1, length) }
  }
}
