// Finds the collisions and overlong strides in a move. Between beats, people move in straight lines
// at steady speeds, so a collision is found even if it falls between two beats.
part proofs/hazards

import ./field { Point }
import ./route { Leg, Route }
import ./show { Clearance, ToFive }

// Two marchers, and the beats during which they're too close.
pub data Collision { first: Size, second: Size, beats: List<Int> }

// All of one marcher's overlong legs in a move, in order.
pub data LongStride { marcher: Size, legs: List<Leg> } where legs.size > 0

pub fn LongStride.beats(self) -> List<Int> {
  @legs.flat_map(leg => List.filled_by(leg.end - leg.start, i => leg.start + 1 + i))
}

// The leg with the longest stride, which is the one with the fewest to five yards.
pub fn LongStride.longest(self) -> Leg {
  @legs.min_by(leg => leg.to_five() else panic("marking time isn't overlong")) else never
}

// One marcher's position as seen from another.
pub data Gap { x: Int where -19_200 <= it <= 19_200, y: Int where -8400 <= it <= 8400 }

fn gap(a: Point, b: Point) -> Gap { Gap { x: a.x - b.x, y: a.y - b.y } }

// Whether a gap that changes steadily from `from` to `to` is ever less than the clearance.
fn closes(from: Gap, to: Gap, clearance: Clearance) -> Bool {
  limit = clearance * clearance
  if from.x * from.x + from.y * from.y < limit or to.x * to.x + to.y * to.y < limit { return true }

  // Otherwise they have to pass each other: to be closing at first, and parting at the end.
  (dx, dy) = (to.x - from.x, to.y - from.y)
  if from.x * dx + from.y * dy >= 0 or to.x * dx + to.y * dy <= 0 { return false }
  cross = from.x * dy - from.y * dx
  cross * cross < limit * (dx * dx + dy * dy)
}

// The square of the gap after `done` of a beat's `parts`, times the square of `parts`.
spec fn squared_gap(from: Gap, to: Gap, done: Int, parts: Int) -> Int {
  x = from.x * parts + (to.x - from.x) * done
  y = from.y * parts + (to.y - from.y) * done
  x * x + y * y
}

// However finely a beat is divided, there's no moment at which two people are too close unnoticed.
pub proof fn no_moment_is_missed(from: Gap, to: Gap, clearance: Clearance, done: Int, parts: Int) {
  require 0 <= done <= parts, parts > 0
  claim if squared_gap(from, to, done, parts) < clearance * clearance * parts * parts {
    closes(from, to, clearance)
  }

  // The squared gap is a parabola in time, with these three coefficients.
  spec dx = to.x - from.x
  spec dy = to.y - from.y
  spec start = from.x * from.x + from.y * from.y
  spec slope = from.x * dx + from.y * dy
  spec curve = dx * dx + dy * dy

  // Multiplying it out gives that parabola.
  prove squared_gap(from, to, done, parts)
    == start * parts * parts + 2 * slope * parts * done + curve * done * done
  parabola_dips(start, slope, curve, clearance * clearance, done, parts)
}

// Nor is there a false alarm: a gap that closes is too small at the start of the beat, at its end,
// or at the moment of passing.
pub proof fn no_alarm_is_false(from: Gap, to: Gap, clearance: Clearance) {
  spec dx = to.x - from.x
  spec dy = to.y - from.y
  spec done = -(from.x * dx + from.y * dy)
  spec parts = dx * dx + dy * dy
  spec limit = clearance * clearance
  claim if closes(from, to, clearance) {
    squared_gap(from, to, 0, 1) < limit
      or squared_gap(from, to, 1, 1) < limit
      or (0 < done < parts and squared_gap(from, to, done, parts) < limit * parts * parts)
  }

  spec cross = from.x * dy - from.y * dx

  // At the moment of passing, the gap is the distance that `closes` tests.
  prove squared_gap(from, to, done, parts) == cross * cross * parts
  scaling_keeps_order(cross * cross, limit * parts, parts)
}

// A parabola that's under a limit somewhere, and at neither end, has its lowest point between the
// ends and under the limit.
proof fn parabola_dips(start: Int, slope: Int, curve: Int, limit: Int, done: Int, parts: Int) {
  require 0 <= done <= parts, parts > 0, curve >= 0

  spec height = start * parts * parts + 2 * slope * parts * done + curve * done * done
  claim if height < limit * parts * parts
      and start >= limit
      and start + 2 * slope + curve >= limit {
    slope < 0 and slope + curve > 0 and start * curve - slope * slope < limit * curve
  }

  prove if slope >= 0 { height >= start * parts * parts }
  prove if slope + curve <= 0 { -2 * slope * parts - curve * (parts + done) >= 0 }
  prove if slope + curve <= 0 { height >= (start + 2 * slope + curve) * parts * parts }

  // Completing the square gives the height of the lowest point.
  prove curve * height
    == (slope * parts + curve * done) * (slope * parts + curve * done)
      + (start * curve - slope * slope) * parts * parts
  prove curve * height >= (start * curve - slope * slope) * parts * parts
}

// Whether the people on two tracks are too close at any moment of the step that lands on `beat`.
pub fn collide(a: [Point], b: [Point], beat: Int, clearance: Clearance) -> Bool {
  require 1 <= beat < a.size, beat < b.size

  claim result == closes(
    Gap { x: a[beat - 1].x - b[beat - 1].x, y: a[beat - 1].y - b[beat - 1].y },
    Gap { x: a[beat].x - b[beat].x, y: a[beat].y - b[beat].y },
    clearance,
  )

  claim result == is_close_on(a, b, beat, clearance)

  closes(gap(a[beat - 1], b[beat - 1]), gap(a[beat], b[beat]), clearance)
}

pub spec fn is_close_on(a: [Point], b: [Point], beat: Int, clearance: Clearance) -> Bool {
  1 <= beat < min(a.size, b.size)
    and closes(gap(a[beat - 1], b[beat - 1]), gap(a[beat], b[beat]), clearance)
}

// Whether the people on two tracks collide on any beat.
pub spec fn meet(a: [Point], b: [Point], clearance: Clearance) -> Bool {
  any beat in 1..a.size { is_close_on(a, b, beat, clearance) }
}

fn colliding_beats(a: [Point], b: [Point], clearance: Clearance) -> List<Int> {
  claim every beat in 1..a.size {
    if collide(a, b, beat, clearance) { result.has(beat) }
  }

  claim every beat in result { 1 <= beat < a.size and collide(a, b, beat, clearance) }

  claim if a.size == b.size { result.is_empty() == not meet(a, b, clearance) }

  var beats = List<Int>()
  for beat in 1..a.size {
    if collide(a, b, beat, clearance) { beats.push(beat) }
  }

  beats
}

pub spec fn lists(found: [Collision], first: Int, second: Int, beat: Int) -> Bool {
  any each in found {
    each.first == first and each.second == second and each.beats.has(beat)
  }
}

// How many of the tracks in `from..to` someone on this track collides with.
pub spec fn count_met(
  track: [Point],
  tracks: [[Point]],
  from: Int,
  to: Int,
  clearance: Clearance,
) -> Int {
  if from >= to or to <= 0 or to > tracks.size { return 0 }
  count_met(track, tracks, from, to - 1, clearance) + Int(meet(track, tracks[to - 1], clearance))
}

// How many pairs collide, of those whose first member comes before `end`.
pub spec fn count_pairs(tracks: [[Point]], end: Int, clearance: Clearance) -> Int {
  if end <= 0 or end > tracks.size { return 0 }
  count_pairs(tracks, end - 1, clearance)
    + count_met(tracks[end - 1], tracks, end, tracks.size, clearance)
}

pub fn find_collisions(tracks: [List<Point>], clearance: Clearance) -> List<Collision> {
  require every track in tracks { track.size == tracks[0].size }

  // Every collision is listed, with its people and its beat.
  claim every first in 0..tracks.size {
    every second in first + 1..tracks.size {
      every beat in 1..tracks[first].size {
        if collide(tracks[first], tracks[second], beat, clearance) {
          lists(result, first, second, beat)
        }
      }
    }
  }

  // Nothing else is.
  claim every each in result {
    each.first < each.second < tracks.size and each.beats.size > 0 and every beat in each.beats {
      1 <= beat < tracks[each.first].size
        and collide(tracks[each.first], tracks[each.second], beat, clearance)
    }
  }

  // Each pair is listed once.
  claim result.size == count_pairs(tracks, tracks.size, clearance)

  var found = List<Collision>()
  for first in 0..tracks.size {
    for second in first + 1..tracks.size {
      invariant found.size
        == count_pairs(tracks, first, clearance)
          + count_met(tracks[first], tracks, first + 1, second, clearance)

      beats = colliding_beats(tracks[first], tracks[second], clearance)
      if not beats.is_empty() { found.push(Collision { first, second, beats }) }
    }
  }

  found
}

// Each marcher has a route, and a limit of their own.
pub fn find_long_strides(routes: [Route], limits: [ToFive]) -> List<LongStride> {
  require limits.size == routes.size

  // Every overlong leg is listed, and nothing else is.
  claim every marcher in 0..routes.size {
    every leg in routes[marcher].legs() {
      if leg.is_overlong(limits[marcher]) {
        any each in result { each.marcher == marcher and each.legs.has(leg) }
      }
    }
  }

  claim every each in result {
    each.marcher < routes.size and every leg in each.legs {
      routes[each.marcher].legs().has(leg) and leg.is_overlong(limits[each.marcher])
    }
  }

  // Each marcher is listed once.
  claim every i in 0..result.size {
    every j in 0..i { result[j].marcher < result[i].marcher }
  }

  var found = List<LongStride>()
  for marcher, route in routes {
    // Every overlong leg so far is listed.
    invariant every earlier in 0..marcher {
      every leg in routes[earlier].legs() {
        if leg.is_overlong(limits[earlier]) {
          any each in found { each.marcher == earlier and each.legs.has(leg) }
        }
      }
    }

    legs = route.legs().filter(leg => leg.is_overlong(limits[marcher]))
    if not legs.is_empty() { found.push(LongStride { marcher, legs }) }
  }

  found
}
