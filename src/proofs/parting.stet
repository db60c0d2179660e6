// Why measuring by steps and zones misses nothing.
part of parting

proof fn step_is_in_zone(track: Track, other: Stroke, at: Int, style: Style) {
  require 0 <= at <= other.length(), track.suits(style), passes_near(track, other.place(at), style)

  spec nearby = track.clearance.barring(:line)
  claim nearby.holds(other.place(nearest_step(other, at)))

  prove every own in track.strokes {
    every own_at in 0..=own.length() {
      if are_within(other.place(at), own.place(own_at), nearby.reach_from(own)) {
        nearby.holds(other.place(nearest_step(other, at)))
      }
    }
  } by {
    nearby.catches(own, own_at, other, at, nearby.reach_from(own))
  }
}
