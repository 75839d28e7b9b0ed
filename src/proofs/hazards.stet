// Facts about collisions that the search for detours relies on.
part of hazards

// The gap is at least the clearance along one axis, on the same side, at both ends of the beat.
pub spec fn is_wide(from: Gap, to: Gap, clearance: Int) -> Bool {
  min(from.x, to.x) >= clearance
    or max(from.x, to.x) <= -clearance
    or min(from.y, to.y) >= clearance
    or max(from.y, to.y) <= -clearance
}

pub proof fn one_axis_is_enough(a: [Point], b: [Point], beat: Int, clearance: Clearance) {
  require 1 <= beat < min(a.size, b.size)

  spec from = gap(a[beat - 1], b[beat - 1])
  spec to = gap(a[beat], b[beat])
  claim if is_wide(from, to, clearance) { not is_close_on(a, b, beat, clearance) }

  if is_wide(from, to, clearance) { wide_gap_never_closes(from, to, clearance) }
}

proof fn wide_gap_never_closes(from: Gap, to: Gap, clearance: Clearance) {
  require is_wide(from, to, clearance)
  claim not closes(from, to, clearance)

  no_alarm_is_false(from, to, clearance)
  spec dx = to.x - from.x
  spec dy = to.y - from.y
  spec done = -(from.x * dx + from.y * dy)
  spec parts = dx * dx + dy * dy
  stays_wide(from, to, clearance, 0, 1)
  stays_wide(from, to, clearance, 1, 1)
  stays_wide(from, to, clearance, done, parts)
}

proof fn stays_wide(from: Gap, to: Gap, clearance: Clearance, done: Int, parts: Int) {
  require is_wide(from, to, clearance)
  claim if 0 <= done <= parts {
    squared_gap(from, to, done, parts) >= clearance * clearance * parts * parts
  }

  if 0 <= done <= parts {
    stays_beyond(from.x, to.x, clearance, done, parts)
    stays_beyond(from.y, to.y, clearance, done, parts)
  }
}

proof fn stays_beyond(from: Int, to: Int, limit: Int, done: Int, parts: Int) {
  require 0 <= done <= parts, limit >= 0

  spec at = from * parts + (to - from) * done
  claim at * at >= 0
  claim if min(from, to) >= limit or max(from, to) <= -limit {
    at * at >= limit * limit * parts * parts
  }

  squares_grow(limit * parts, at)
}

proof fn squares_grow(small: Int, large: Int) {
  claim large * large >= 0
  claim if 0 <= small <= large.abs() { small * small <= large * large }
}

// Spots that are too close make a collision, whatever the paths between them.
pub proof fn close_ends_meet(a: [Point], b: [Point], clearance: Clearance) {
  require a.size == b.size, a.size >= 2

  spec last = a.size - 1
  claim if min(a[0].squared_distance(b[0]), a[last].squared_distance(b[last]))
      < clearance * clearance {
    meet(a, b, clearance)
  }
}

proof fn meeting_is_mutual(a: [Point], b: [Point], clearance: Clearance) {
  require a.size == b.size
  claim meet(a, b, clearance) == meet(b, a, clearance)
}

// How many of the others this marcher would collide with, on the given track.
pub spec fn count_rivals(
  track: [Point],
  tracks: [[Point]],
  marcher: Int,
  clearance: Clearance,
) -> Int {
  count_met(track, tracks, 0, marcher, clearance)
    + count_met(track, tracks, marcher + 1, tracks.size, clearance)
}

// Changing one track changes the total by just that marcher's collisions.
pub proof fn one_track_changes(
  tracks: [[Point]],
  marcher: Int,
  track: [Point],
  end: Int,
  clearance: Clearance,
) {
  require 0 <= marcher < tracks.size,
    0 <= end <= tracks.size,
    every each in tracks { each.size == track.size }
  claim count_pairs(tracks.with_item_at(marcher, track), end, clearance)
      - count_pairs(tracks, end, clearance)
    == if end <= marcher {
      count_met(track, tracks, 0, end, clearance)
        - count_met(tracks[marcher], tracks, 0, end, clearance)
    } else {
      count_rivals(track, tracks, marcher, clearance)
        - count_rivals(tracks[marcher], tracks, marcher, clearance)
    }

  decreases end

  if end > 0 {
    spec own = tracks.with_item_at(marcher, track)[end - 1]
    one_track_changes(tracks, marcher, track, end - 1, clearance)
    one_rival_changes(own, tracks, marcher, track, end, tracks.size, clearance)
    meeting_is_mutual(own, track, clearance)
  }
}

pub proof fn one_rival_changes(
  own: [Point],
  tracks: [[Point]],
  marcher: Int,
  track: [Point],
  from: Int,
  to: Int,
  clearance: Clearance,
) {
  require 0 <= marcher < tracks.size, 0 <= to <= tracks.size
  claim count_met(own, tracks.with_item_at(marcher, track), from, to, clearance)
      - count_met(own, tracks, from, to, clearance)
    == if from <= marcher < to {
      Int(meet(own, track, clearance)) - Int(meet(own, tracks[marcher], clearance))
    } else {
      0
    }

  decreases to

  if to > 0 {
    one_rival_changes(own, tracks, marcher, track, from, to - 1, clearance)
  }
}
