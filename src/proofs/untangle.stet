// Why the search's count of collisions is the report's, and never goes up.
part of untangle

proof fn drift_is_bounded(track: [Point], pace: Int, from: Int, to: Int) {
  require keeps_pace(track, pace), 0 <= from <= to < track.size
  claim axis_distance(track[from], track[to]) <= (to - from) * pace
  decreases to - from

  if from < to { drift_is_bounded(track, pace, from, to - 1) }
}

// Two people can't collide in less time than it takes them to close the distance.
proof fn skipping_is_safe(a: Walk, b: Walk, beat: Int, skipped: Int, clearance: Clearance) {
  require 0 <= beat < min(a.track.size, b.track.size)
  require skipped == (axis_distance(a.track[beat], b.track[beat]) - clearance) / (a.pace + b.pace)
  claim every later in beat + 1..=beat + skipped {
    not hazards.is_close_on(a.track, b.track, later, clearance)
  } by {
    if later < min(a.track.size, b.track.size) {
      drift_is_bounded(a.track, a.pace, beat, later - 1)
      drift_is_bounded(b.track, b.pace, beat, later - 1)
      drift_is_bounded(a.track, a.pace, beat, later)
      drift_is_bounded(b.track, b.pace, beat, later)
      scaling_keeps_order(later - beat, skipped, a.pace + b.pace)
      prove skipped * (a.pace + b.pace) <= axis_distance(a.track[beat], b.track[beat]) - clearance
      hazards.one_axis_is_enough(a.track, b.track, later, clearance)
    }
  }
}
