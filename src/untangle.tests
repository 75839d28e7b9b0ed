import random
import ./samples { at, course_from }

fn straight_routes(ends: [(Point, Point)], beats: Int) -> List<Route> {
  ends.map(((from, to)) => Route { from, to, beats })
}

// The same limits for everyone on these routes.
fn shared_limits(
  routes: [Route],
  clearance: Clearance = 100,
  stride: ToFive = 50,
) -> MarcherLimits {
  MarcherLimits { clearance, strides: routes.map(_ => stride) }
}

fn dodge(straight: [Route], clearance: Clearance = 100, stride: ToFive = 50) -> List<Route> {
  untangle(straight, shared_limits(straight, clearance, stride))
}

fn count_collisions(routes: [Route], clearance: Clearance = 100) -> Int {
  hazards.find_collisions(routes.map(route => route.track()), clearance).size
}

test "of two people who cross, one waits" {
  straight = straight_routes([(at(0, 4), at(8, 4)), (at(4, 0), at(4, 8))], 16)
  routes = dodge(straight)
  expect count_collisions(routes) == 0
  expect routes[1] == straight[1]
}

test "two people who meet head on go around each other, even on the sideline" {
  y = each(0, 40, 84)
  routes = dodge(straight_routes([(at(0, y), at(8, y)), (at(8, y), at(0, y))], 8))
  expect count_collisions(routes) == 0
  expect routes.count(route => route.bend is not none) == 1
}

test "someone who stays put is walked around" {
  straight = straight_routes([(at(4, 10), at(4, 10)), (at(0, 10), at(8, 10))], 8)
  routes = dodge(straight)
  expect count_collisions(routes) == 0
  expect routes[0] == straight[0]
}

test "someone in a maneuver is dodged, whichever of the two comes first" {
  fixed = course_from(at(0, 4), [(8, 4, 4), (16, 8, 4)])
  free = Route { from: at(4, 0), to: at(4, 8), beats: 16 }
  routes = dodge(each([fixed, free], [free, fixed]))
  expect count_collisions(routes) == 0
  expect routes.has(fixed)
}

test "two people in maneuvers are left to collide, and no time is spent on them" {
  routes = [course_from(at(0, 4), [(65_535, 8, 4)]), course_from(at(4, 0), [(65_535, 4, 8)])]
  expect count_collisions(routes) == 1
  expect dodge(routes) == routes
  expect Traffic {
    walks: routes.map(route => Walk(route)),
    limits: shared_limits(routes),
  }.avoidable_pairs() == []
}

test "a collision is left if dodging it would take an overlong stride" {
  straight = straight_routes([(at(0, 10), at(8, 10)), (at(8, 10), at(0, 10))], 8)
  expect dodge(straight, stride: 80) == straight
}

test "of two people who meet head on, the one whose limit allows it goes around" {
  straight = straight_routes([(at(0, 10), at(8, 10)), (at(8, 10), at(0, 10))], 8)
  nimble = each(0, 1)
  strides: List<ToFive> = if nimble == 0 { [50, 80] } else { [80, 50] }
  routes = untangle(straight, MarcherLimits { clearance: 100, strides })
  expect count_collisions(routes) == 0
  expect routes[nimble].bend is not none and routes[1 - nimble] == straight[1 - nimble]
}

test "no time is spent on spots that are too close, however long the move" {
  straight = straight_routes([(at(0, 10), at(50, 10)), (at(1, 10), at(51, 10))], 65_535)
  expect dodge(straight, clearance: 200) == straight
}

test "a line of twenty can turn end for end" {
  straight = straight_routes(List.filled_by(20, i => (at(2 * i, 40), at(38 - 2 * i, 40))), 32)
  expect count_collisions(straight) == 190
  expect count_collisions(dodge(straight)) == 0
}

test "six who trade places in a block all get through" {
  straight = straight_routes(
    [
      (at(0, 40), at(4, 42)),
      (at(2, 40), at(4, 40)),
      (at(4, 40), at(0, 42)),
      (at(0, 42), at(2, 42)),
      (at(2, 42), at(2, 40)),
      (at(4, 42), at(0, 40)),
    ],
    5,
  )
  expect count_collisions(dodge(straight)) == 0
}

type Corner = Int where 0 <= it <= 8
type Crowd = List<(Corner, Corner, Corner, Corner)> where it.size <= 6
type FewBeats = Int where 1 <= it <= 10

test "dodging adds no collision and no overlong stride" (crowd: Crowd, beats: FewBeats) {
  straight = straight_routes(crowd.map(((a, b, c, d)) => (at(a, b), at(c, d))), beats)
  routes = dodge(straight)
  expect count_collisions(routes) < count_collisions(straight) or routes == straight
  strides = shared_limits(straight).strides
  expect hazards.find_long_strides(routes, strides) == hazards.find_long_strides(straight, strides)
}

type Room = Int where 25 <= it <= 300
type Stride = Int where 20 <= it <= 100

test "dodging keeps to the show's own limits" (
  crowd: Crowd,
  beats: FewBeats,
  clearance: Room,
  stride: Stride,
) {
  straight = straight_routes(crowd.map(((a, b, c, d)) => (at(a, b), at(c, d))), beats)
  routes = dodge(straight, clearance, stride)
  expect count_collisions(routes, clearance) < count_collisions(straight, clearance)
    or routes == straight
  strides = shared_limits(straight, clearance, stride).strides
  expect hazards.find_long_strides(routes, strides) == hazards.find_long_strides(straight, strides)
}

test "a wider clearance makes people pass further apart" {
  straight = straight_routes([(at(0, 10), at(16, 10)), (at(16, 12), at(0, 12))], 16)
  expect dodge(straight) == straight
  expect count_collisions(dodge(straight, clearance: 300), 300) == 0
}

test "skipping beats misses no collision" (crowd: Crowd, beats: FewBeats, pick: u8) {
  straight = straight_routes(crowd.map(((a, b, c, d)) => (at(a, b), at(c, d))), 3 * beats)
  routes = straight.map(route => alternatives(route, 10).get(pick) else route)
  traffic = Traffic { walks: routes.map(route => Walk(route)), limits: shared_limits(routes) }
  expect traffic.colliding_pairs().size == count_collisions(routes)
}

test "a detour waits at most 16 beats, and turns at most 12 steps aside" {
  detours = alternatives(Route { from: at(0, 40), to: at(40, 40), beats: 64 }, 50)
  expect detours.map(route => route.delay).max() == 16
  expect detours.filter_map(route => route.bend).map(bend => (bend.at.y - 4000).abs()).max() == 1200
}

test "someone who stays on their spot has no detour" {
  expect alternatives(Route { from: at(0, 40), to: at(0, 40), beats: 64 }, 50) == []
}

// Whether a marcher could lose a collision, or do without a detour, while nobody else changes.
fn can_improve(routes: [Route], marcher: Int, limits: MarcherLimits) -> Bool {
  others = (routes[..marcher] + routes[marcher + 1..]).map(other => other.track())
  (route, room) = (routes[marcher], limits.clearance)
  hits = count_hits(route, others, room)
  direct = Route { ..route, delay: 0, bend: none }
  (route != direct and count_hits(direct, others, room) <= hits)
    or (hits > 0
      and alternatives(route, limits.strides[marcher])
        .any(each => count_hits(each, others, room) < hits))
}

fn count_hits(route: Route, others: [List<Point>], clearance: Clearance) -> Int {
  track = route.track()
  others.count(other => not hazards.find_collisions([track, other], clearance).is_empty())
}

// A block at two-step intervals, in which the seed picks who takes whose spot.
data Shuffle {
  files: Int where 2 <= it <= 4,
  ranks: Int where 2 <= it <= 3,
  beats: Int where 3 <= it <= 6,
  seed: u16,
}

fn Shuffle.routes(self) -> List<Route> {
  from = List.filled_by(@files * @ranks, i => at(i % @files * 2, 40 + i / @files * 2))
  var rng = random.new(@seed), to = copy from
  rng.shuffle(edit to)
  List.filled_by(from.size, i => Route { from: from[i], to: to[i], beats: @beats })
}

test "in the end, nobody can lose a collision or drop a detour alone" (shuffle: Shuffle) {
  routes = dodge(shuffle.routes())
  for marcher in 0..routes.size {
    expect not can_improve(routes, marcher, shared_limits(routes))
  }
}

test "where limits differ, everyone dodges as far as their own allows, and no further" (
  shuffle: Shuffle,
  by_marcher: [Stride; 12],
) {
  straight = shuffle.routes()
  strides: List<ToFive> = List.filled_by(straight.size, marcher => by_marcher[marcher])
  limits = MarcherLimits { clearance: 100, strides }
  routes = untangle(straight, limits)
  for marcher, route in routes {
    expect route == straight[marcher] or not route.has_overlong_leg(strides[marcher])
    expect not can_improve(routes, marcher, limits)
  }
}
