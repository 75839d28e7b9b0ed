// Facts about collisions that the search for detours relies on.
part of hazards

// The gap is at least the clearance along one axis, on the same side, at both ends of the beat.
pub spec fn is_wide(from: Gap, to: Gap, clearance: Int) -> Bool {
  min(from.x, to.x) >= clearance
    or max(from.x, to.x) <= -clearance
    or min(from.y, to.y) >= clearance
    or max(from.y, to.y) <= -clearance
}

pub proof fn one_axis_is_enough(a: [Point], b: [Point], beat: Int, clearance: Clearance) {
  require 1 <= beat < min(a.size, b.size)

  spec from = gap(a[beat - 1], b[beat - 1])
  spec to = gap(a[beat], b[beat])
  claim if is_wide(from, to, clearance) { not is_close_on(a, b, beat, clearance) }

  if is_wide(from, to, clearance) { wide_gap_never_closes(from, to, clearance) }
}

proof fn wide_gap_never_closes(from: Gap, to: Gap, clearance: Clearance) {
  require is_wide(from, to, clearance)
  claim not closes(from, to, clearance)

  no_alarm_is_false(from, to, clearance)
  spec dx = to.x - from.x
  spec dy = to.y - from.y
  spec done = -(from.x * dx + from.y * dy)
  spec parts = dx * dx + dy * dy
  stays_wide(from, to, clearance, 0, 1)
  stays_wide(from, to, clearance, 1, 1)
  stays_wide(from, to, clearance, done, parts)
}

proof fn stays_wide(from: Gap, to: Gap, clearance: Clearance, done: Int, parts: Int) {
  require is_wide(from, to, clearance)
  claim if 0 <= done <= parts {
    squared_gap(from, to, done, parts) >= clearance * clearance * parts * parts
  }

  if 0 <= done <= parts {
    stays_beyond(from.x, to.x, clearance, done, parts)
    stays_beyond(from.y, to.y, clearance, done, parts)
  }
}

proof fn stays_beyond(from: Int, to: Int, limit: Int, done: Int, parts: Int) {
  require 0 <= done <= parts, limit >= 0

  spec at = from * parts + (to - from) * done
  claim at * at >= 0
  claim if min(from, to) >= limit or max(from, to) <= -limit {
    at * at >= limit * limit * parts * parts
  }

  scaling_keeps_order(from, limit, parts - done)
  scaling_keeps_order(to, limit, done)
  scaling_keeps_order(from, -limit, parts - done)
  scaling_keeps_order(to, -limit, done)
  prove if min(from, to) >= limit { at >= limit * parts }
  prove if max(from, to) <= -limit { -at >= limit * parts }
  squares_grow(limit * parts, at)
}

proof fn squares_grow(small: Int, large: Int) {
  claim large * large >= 0
  claim if 0 <= small <= large.abs() { small * small <= large * large }
}
