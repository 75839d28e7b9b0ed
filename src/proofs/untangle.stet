// Why the search's count of collisions is the report's, and never goes up.
part of untangle

proof fn drift_is_bounded(track: [Point], pace: Int, from: Int, to: Int) {
  require keeps_pace(track, pace), 0 <= from <= to < track.size
  claim axis_distance(track[from], track[to]) <= (to - from) * pace
  decreases to - from

  if from < to { drift_is_bounded(track, pace, from, to - 1) }
}

// Two people can't collide in less time than it takes them to close the distance.
proof fn skipping_is_safe(a: Walk, b: Walk, beat: Int, skipped: Int, clearance: Clearance) {
  require 0 <= beat < min(a.track.size, b.track.size)
  require skipped == (axis_distance(a.track[beat], b.track[beat]) - clearance) / (a.pace + b.pace)
  claim every later in beat + 1..=beat + skipped {
    not hazards.is_close_on(a.track, b.track, later, clearance)
  } by {
    if later < min(a.track.size, b.track.size) {
      drift_is_bounded(a.track, a.pace, beat, later - 1)
      drift_is_bounded(b.track, b.pace, beat, later - 1)
      hazards.one_axis_is_enough(a.track, b.track, later, clearance)
    }
  }
}

spec fn is_avoidable(routes: [Route], pair: (Int, Int), clearance: Clearance) -> Bool {
  0 <= pair.0 < pair.1 < routes.size and not is_hopeless(routes[pair.0], routes[pair.1], clearance)
}

// Whether two people collide, and will whatever the search does.
spec fn is_stuck(a: Route, b: Route, clearance: Clearance) -> Bool {
  is_cramped(a, b, clearance)
    or (a.course is not none
      and b.course is not none
      and hazards.meet(track_of(a), track_of(b), clearance))
}

// How many of those after `first` and before `end` are stuck with first.
spec fn count_stuck_with(routes: [Route], first: Int, end: Int, clearance: Clearance) -> Int {
  if first < 0 or end <= first + 1 or end > routes.size { return 0 }
  count_stuck_with(routes, first, end - 1, clearance)
    + Int(is_stuck(routes[first], routes[end - 1], clearance))
}

// How many pairs are stuck, of those whose first member comes before `end`.
spec fn count_stuck(routes: [Route], end: Int, clearance: Clearance) -> Int {
  if end <= 0 { return 0 }
  count_stuck(routes, end - 1, clearance)
    + count_stuck_with(routes, end - 1, routes.size, clearance)
}

proof fn cramped_people_meet(a: Route, b: Route, clearance: Clearance) {
  claim if a.beats == b.beats and is_cramped(a, b, clearance) {
    hazards.meet(track_of(a), track_of(b), clearance)
  }

  if a.beats == b.beats { hazards.close_ends_meet(track_of(a), track_of(b), clearance) }
}

// The search leaves stuck pairs out of its count, which is fair since no detour changes them.
proof fn stuck_pairs_stay(before: [Route], routes: [Route], end: Int, limits: MarcherLimits) {
  require are_fair_changes(before, routes, limits.strides)
  claim count_stuck(routes, end, limits.clearance) == count_stuck(before, end, limits.clearance)
  decreases end

  if end > 0 {
    stuck_pairs_stay(before, routes, end - 1, limits)
    stuck_neighbors_stay(before, routes, end - 1, routes.size, limits)
  }
}

proof fn stuck_neighbors_stay(
  before: [Route],
  routes: [Route],
  first: Int,
  end: Int,
  limits: MarcherLimits,
) {
  require are_fair_changes(before, routes, limits.strides)
  claim count_stuck_with(routes, first, end, limits.clearance)
    == count_stuck_with(before, first, end, limits.clearance)
  decreases end

  if end > 0 { stuck_neighbors_stay(before, routes, first, end - 1, limits) }
}

// Everyone below `end` but the marcher, each with a weight of 1.
spec fn others_once(marcher: Int, end: Int) -> [(Int, Int)] {
  if end <= 0 { return [] }
  if end - 1 == marcher {
    others_once(marcher, end - 1)
  } else {
    others_once(marcher, end - 1) + [(end - 1, 1)]
  }
}

spec fn are_all_others(obstacles: [Obstacle], marcher: Int, band_size: Int) -> Bool {
  is_permutation(
    obstacles.map(each => (Int(each.marcher), each.weight)),
    others_once(marcher, band_size),
  )
}

spec fn penalty(track: [Point], walks: [Walk], other: (Int, Int), clearance: Clearance) -> Int {
  if 0 <= other.0 < walks.size and hazards.meet(track, walks[other.0].track, clearance) {
    other.1
  } else {
    0
  }
}

spec fn trouble_on(
  track: [Point],
  walks: [Walk],
  obstacles: [Obstacle],
  clearance: Clearance,
) -> Int {
  obstacles
    .map(each => (Int(each.marcher), each.weight))
    .sum(other => penalty(track, walks, other, clearance))
}

proof fn penalties_count_rivals(
  track: [Point],
  walks: [Walk],
  marcher: Int,
  end: Int,
  clearance: Clearance,
) {
  require 0 <= end <= walks.size, marcher >= 0

  spec tracks = routes_of(walks).map(route => track_of(route))
  claim others_once(marcher, end).sum(other => penalty(track, walks, other, clearance))
    == hazards.count_met(track, tracks, 0, min(marcher, end), clearance)
      + hazards.count_met(track, tracks, marcher + 1, end, clearance)

  decreases end

  if end > 0 {
    penalties_count_rivals(track, walks, marcher, end - 1, clearance)
  }
}

proof fn trouble_counts_rivals(
  track: [Point],
  walks: [Walk],
  marcher: Int,
  obstacles: [Obstacle],
  clearance: Clearance,
) {
  require 0 <= marcher < walks.size, are_all_others(obstacles, marcher, walks.size)
  claim trouble_on(track, walks, obstacles, clearance) == hazards.count_rivals(
    track,
    routes_of(walks).map(route => track_of(route)),
    marcher,
    clearance,
  )

  penalties_count_rivals(track, walks, marcher, walks.size, clearance)
}

// A new walk changes the collisions by just as much as it changes its marcher's trouble.
proof fn trading_walks(
  walks: [Walk],
  marcher: Int,
  walk: Walk,
  obstacles: [Obstacle],
  clearance: Clearance,
) {
  require 0 <= marcher < walks.size, are_all_others(obstacles, marcher, walks.size)
  require every other in walks { other.route.beats == walk.route.beats }

  spec after = walks.with_item_at(marcher, walk)
  spec trouble = trouble_on(walk.track, walks, obstacles, clearance)
  claim collisions_on(routes_of(after), clearance) - collisions_on(routes_of(walks), clearance)
    == trouble - trouble_on(walks[marcher].track, walks, obstacles, clearance)
  claim trouble_on(walk.track, after, obstacles, clearance) == trouble

  spec tracks = routes_of(walks).map(route => track_of(route))
  prove routes_of(after).map(route => track_of(route)) == tracks.with_item_at(marcher, walk.track)
  hazards.one_track_changes(tracks, marcher, walk.track, walks.size, clearance)
  hazards.one_rival_changes(walk.track, tracks, marcher, walk.track, 0, marcher, clearance)
  hazards.one_rival_changes(
    walk.track,
    tracks,
    marcher,
    walk.track,
    marcher + 1,
    walks.size,
    clearance,
  )

  // The new walk's trouble is its count of rivals, both after the change and before it.
  trouble_counts_rivals(walk.track, after, marcher, obstacles, clearance)
  trouble_counts_rivals(walk.track, walks, marcher, obstacles, clearance)
}
