// Bends and delays routes so that people miss each other.
//
// One marcher at a time takes the simplest route that hits the fewest people. When nobody can do
// better alone, the collisions that are left are made to count for more, so that their people will
// trade them for new ones, which others may be able to dodge.
part proofs/untangle

import ./field { Point, step }
import ./hazards
import ./route { Beat, Bend, Route, track_of }
import ./show { Clearance, MarcherLimits, ToFive }

// How far a bend may swing out from the straight path, in steps.
const swings = [1, 2, 3, 4, 5, 6, 8, 10, 12]
const delays: List<Beat> = [0, 1, 2, 3, 4, 6, 8, 12, 16]

// The search gives up once it has rerouted this many people without losing a tenth of the
// collisions. So it tries hard on the last few, and doesn't linger over a hopeless jam.
const patience = 600

// A route may only be changed for one with the same ends and beats, which can be marched. One
// that's part of a maneuver may not be changed at all.
pub spec fn is_fair_change(before: Route, route: Route, limit: ToFive) -> Bool {
  route.from == before.from
    and route.to == before.to
    and route.beats == before.beats
    and route.course == before.course
    and (route == before or not route.has_overlong_leg(limit))
}

spec fn are_fair_changes(before: [Route], routes: [Route], strides: [ToFive]) -> Bool {
  routes.size == before.size == strides.size
    and every i in 0..routes.size { is_fair_change(before[i], routes[i], strides[i]) }
}

// A route, its position on each beat, and a bound on how far it goes along either axis in a beat.
type Walk { route: Route, track: List<Point>, pace: Int }
  claim @track == track_of(@route)
  claim @pace >= 1 and keeps_pace(@track, @pace)

spec fn routes_of(walks: [Walk]) -> [Route] { walks.map(walk => walk.route) }

spec fn keeps_pace(track: [Point], pace: Int) -> Bool {
  every beat in 1..track.size { axis_distance(track[beat - 1], track[beat]) <= pace }
}

fn Walk.new(route: Route) -> Walk {
  claim result.route == route

  track = route.track()
  var pace = 1
  for beat in 1..track.size {
    pace = max(pace, axis_distance(track[beat - 1], track[beat]))
  }

  Walk { route, track, pace }
}

fn axis_distance(a: Point, b: Point) -> Int { max((a.x - b.x).abs(), (a.y - b.y).abs()) }

// This is the search's inner loop, so it skips the beats that two people need to reach each other.
fn Walk.hits(self, other: Walk, clearance: Clearance) -> Bool {
  claim if @route.beats == other.route.beats {
    result == hazards.meet(@track, other.track, clearance)
  }

  var beat = 0
  while beat < @route.beats {
    invariant beat >= 0 and every done in 1..=beat {
      not hazards.is_close_on(@track, other.track, done, clearance)
    }

    safe_beats = (axis_distance(@track[beat], other.track[beat]) - clearance) / (@pace + other.pace)
    if safe_beats <= 0 and hazards.collide(@track, other.track, beat + 1, clearance) { return true }
    proof skipping_is_safe(self, other, beat, safe_beats, clearance)
    beat += max(safe_beats, 1)
  }

  false
}

fn Walk.nearest_pass(self, other: Walk) -> Int {
  var nearest = Int.max_value()
  for beat, point in @track {
    nearest = min(nearest, axis_distance(point, other.track[beat]))
  }

  nearest
}

// `grudges` counts the rounds after which a pair were still stuck in a collision.
type Traffic { walks: List<Walk>, limits: MarcherLimits, grudges: Map<(Int, Int), Int> = Map() }

fn Traffic.grudge(self, a: Int, b: Int) -> Int { @grudges.get((min(a, b), max(a, b))) else 0 }

// How many pairs of people collide on these routes.
pub spec fn collisions_on(routes: [Route], clearance: Clearance) -> Int {
  hazards.count_pairs(routes.map(route => track_of(route)), routes.size, clearance)
}

pub spec fn have_same_beats(routes: [Route]) -> Bool {
  every route in routes { route.beats == routes[0].beats }
}

pub fn untangle(straight: [Route], limits: MarcherLimits) -> List<Route> {
  require limits.strides.size == straight.size
  proved require have_same_beats(straight)

  // Dodging never adds to the collisions.
  claim collisions_on(result, limits.clearance) <= collisions_on(straight, limits.clearance)

  claim result.size == straight.size
  claim every i, route in result { is_fair_change(straight[i], route, limits.strides[i]) }

  var traffic = Traffic { walks: straight.map(route => Walk(route)), limits }
  prove routes_of(traffic.walks) == straight
  var pairs = traffic.avoidable_pairs()
  spec stuck = count_stuck(straight, straight.size, limits.clearance)
  var best = copy traffic.walks, fewest = pairs.size
  var milestone = fewest, tries = 0
  while fewest > 0 and tries < patience {
    invariant fewest + stuck
      == collisions_on(routes_of(best), limits.clearance)
      <= collisions_on(straight, limits.clearance)

    tries += traffic.reroute_each(pairs)
    proof stuck_pairs_stay(straight, routes_of(traffic.walks), straight.size, limits)
    pairs = traffic.avoidable_pairs()
    for pair in pairs { traffic.grudges.increment(pair) }
    if pairs.size < fewest { (best, fewest) = (copy traffic.walks, pairs.size) }
    if 10 * fewest <= 9 * milestone { (milestone, tries) = (fewest, 0) }
  }

  traffic = Traffic { walks: best, limits }
  traffic.settle(straight)
  traffic.walks.map(walk => walk.route)
}

// Reroutes people until none can do better alone. A detour may only have been needed to dodge a
// route that has changed since, and any change may clear the way for someone else.
//
// This ends, since each change either loses a collision, or keeps their number and is simpler.
fn Traffic.settle(edit self, straight: [Route]) {
  proved require @grudges.is_empty() and have_same_beats(straight)
  proved require are_fair_changes(straight, routes_of(@walks), @limits.strides)

  claim @limits == old @limits
  claim are_fair_changes(straight, routes_of(@walks), @limits.strides)

  spec collisions = collisions_on(routes_of(old @walks), (old @limits).clearance)
  claim collisions_on(routes_of(@walks), @limits.clearance) <= collisions

  var is_settled = false
  while not is_settled {
    invariant collisions_on(routes_of(@walks), @limits.clearance) <= collisions

    is_settled = true
    colliding = Set.of(@avoidable_pairs().flat_map(((first, second)) => [first, second]))
    for marcher, direct in straight {
      route = @walks[marcher].route
      if route != direct or colliding.has(marcher) { @reroute(marcher) }
      if @walks[marcher].route != route { is_settled = false }
    }
  }
}

// Reroutes the people in these collisions, each at most once. Returns how many it tried.
fn Traffic.reroute_each(edit self, pairs: [(Int, Int)]) -> Int {
  proved require @limits.strides.size == @walks.size

  claim @limits == old @limits
  claim are_fair_changes(routes_of(old @walks), routes_of(@walks), @limits.strides)

  var tried = Set<Int>()
  for (first, second) in pairs {
    // The two take turns to give way first, or one would make all the trades.
    is_firsts_turn = @grudge(first, second) % 2 == 0
    for marcher in if is_firsts_turn { [first, second] } else { [second, first] } {
      still_collide = @walks[first].hits(@walks[second], @limits.clearance)
      if still_collide and tried.add(marcher) { @reroute(marcher) }
    }
  }

  tried.size
}

// No route can help two people whose spots are too close.
fn is_cramped(a: Route, b: Route, clearance: Clearance) -> Bool {
  min(a.from.squared_distance(b.from), a.to.squared_distance(b.to)) < clearance * clearance
}

// Nor can the search part two people who are both in maneuvers, so it spends no patience on them.
fn is_hopeless(a: Route, b: Route, clearance: Clearance) -> Bool {
  is_cramped(a, b, clearance) or (a.course is not none and b.course is not none)
}

fn Traffic.avoidable_pairs(self) -> List<(Int, Int)> {
  claim if have_same_beats(routes_of(@walks)) {
    result.size
      == collisions_on(routes_of(@walks), @limits.clearance)
        - count_stuck(routes_of(@walks), @walks.size, @limits.clearance)
  }

  pairs = @colliding_pairs()
  avoidable = pairs.filter(
    pair => not is_hopeless(@walks[pair.0].route, @walks[pair.1].route, @limits.clearance)
  )
  prove avoidable.size
    == pairs.count(pair => is_avoidable(routes_of(@walks), pair, @limits.clearance))
  avoidable
}

fn Traffic.colliding_pairs(self) -> List<(Int, Int)> {
  spec routes = routes_of(@walks)
  spec tracks = routes.map(route => track_of(route))
  spec clearance = @limits.clearance
  claim every pair in result { 0 <= pair.0 < pair.1 < @walks.size }
  claim if have_same_beats(routes) {
    result.count(pair => is_avoidable(routes, pair, clearance))
      == collisions_on(routes, clearance) - count_stuck(routes, routes.size, clearance)
  }

  var pairs = List<(Int, Int)>()
  for first, walk in @walks {
    spec before = pairs.count(pair => is_avoidable(routes, pair, clearance))
    for second in first + 1..@walks.size {
      invariant if have_same_beats(routes) {
        pairs.count(pair => is_avoidable(routes, pair, clearance))
          == before
            + hazards.count_met(tracks[first], tracks, first + 1, second, clearance)
            - count_stuck_with(routes, first, second, clearance)
      }

      proof cramped_people_meet(walk.route, @walks[second].route, clearance)
      if walk.hits(@walks[second], @limits.clearance) { pairs.push((first, second)) }
    }
  }

  pairs
}

// Someone to keep clear of, and how much it counts to hit them.
data Obstacle { marcher: Size, weight: Int }

// Gives the marcher the simplest of the routes that get into the least trouble.
fn Traffic.reroute(edit self, marcher: Size) {
  proved require @limits.strides.size == @walks.size

  claim @limits == old @limits
  claim are_fair_changes(routes_of(old @walks), routes_of(@walks), @limits.strides)

  claim @grudges.size == (old @grudges).size

  // With no grudges, trouble is just the number of collisions.
  spec is_plain = (old @grudges).is_empty() and have_same_beats(routes_of(old @walks))
  spec collisions = collisions_on(routes_of(old @walks), (old @limits).clearance)
  claim if is_plain {
    collisions_on(routes_of(@walks), @limits.clearance) <= collisions
  }

  if @walks[marcher].route.course is not none { return }
  obstacles = @obstacles(marcher)
  var bar = @trouble(@walks[marcher], obstacles, Int.max_value()) + 1
  for route in alternatives(@walks[marcher].route, @limits.strides[marcher]) {
    invariant are_fair_changes(routes_of(old @walks), routes_of(@walks), @limits.strides)
    invariant if is_plain {
      collisions_on(routes_of(@walks), @limits.clearance) <= collisions
        and bar <= trouble_on(@walks[marcher].track, @walks, obstacles, @limits.clearance) + 1
    }

    walk = Walk(route)
    trouble = @trouble(walk, obstacles, bar)
    proof if is_plain {
      trading_walks(@walks, marcher, walk, obstacles, @limits.clearance)
    }

    if trouble < bar { (@walks[marcher], bar) = (walk, trouble) }
    if bar == 0 { return }
  }
}

// Everyone else, with those who pass nearest first, so that a bad route is found out early.
fn Traffic.obstacles(self, marcher: Size) -> List<Obstacle> {
  claim if @grudges.is_empty() { are_all_others(result, marcher, @walks.size) }

  var others = List<Obstacle>()
  for other in 0..@walks.size {
    invariant if @grudges.is_empty() {
      others.map(each => (Int(each.marcher), each.weight)) == others_once(marcher, other)
    }

    if other != marcher {
      others.push(Obstacle { marcher: other, weight: 1 + @grudge(marcher, other) })
    }
  }

  others.sorted_by(other => @walks[marcher].nearest_pass(@walks[other.marcher]))
}

// Adds up the collisions that someone would have on this walk, stopping once they reach `bar`.
fn Traffic.trouble(self, walk: Walk, obstacles: [Obstacle], bar: Int) -> Int {
  spec is_comparable = every other in @walks { other.route.beats == walk.route.beats }
  claim if is_comparable and result < bar {
    result == trouble_on(walk.track, @walks, obstacles, @limits.clearance)
  }

  var total = 0
  for done, obstacle in obstacles {
    invariant if is_comparable {
      total == trouble_on(walk.track, @walks, obstacles[..done], @limits.clearance)
    }

    if walk.hits(@walks[obstacle.marcher], @limits.clearance) { total += obstacle.weight }
    if total >= bar { break }
  }

  total
}

// The routes that can be marched between the same ends, simplest first. There's no other route for
// someone who stays on their spot.
fn alternatives(route: Route, limit: ToFive) -> List<Route> {
  require route.course is none

  claim every each in result {
    each.from == route.from
      and each.to == route.to
      and each.beats == route.beats
      and each.course is none
      and not each.has_overlong_leg(limit)
  }

  if route.from == route.to { return [] }
  var routes = List<Route>()
  for delay in delays {
    if delay >= route.beats { break }
    direct = Route { ..route, delay, bend: none }
    routes.push(direct)
    routes.append(bends(direct).map(bend => Route { ..direct, bend }))
  }

  routes.retain(each => not each.has_overlong_leg(limit))
  routes.sorted_by(each => awkwardness(each))
}

// Turns to either side of a direct route, at several points along it.
fn bends(direct: Route) -> List<Bend> {
  path = direct.to.vector() - direct.from.vector()
  sideways = path.perpendicular().normalize_or_zero() * F64(step)
  marching = direct.beats - direct.delay
  var found = List<Bend>()
  for done in Set.of([4, 2, 6, 1, 7].map(eighths => marching * eighths / 8)) {
    if done == 0 { continue }
    beat = direct.delay + done
    for swing in swings {
      for side in [1, -1] {
        if field.snap(direct.at(beat).vector() + sideways * F64(side * swing)) is some(at)
            and at != direct.to {
          found.push(Bend { at, beat })
        }
      }
    }
  }

  found
}

// A delay is easier to learn than a bend, and a small one of either is harder to see from the
// stands.
fn awkwardness(route: Route) -> Int {
  bend = route.bend else return route.delay * step
  swing = bend.at.squared_distance(Route { ..route, bend: none }.at(bend.beat)).isqrt()
  route.delay * step + 2 * step + swing
}
