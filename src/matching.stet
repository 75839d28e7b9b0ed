// Decides who stands where in a formation. People whose picture only slides keep their places in
// it. Otherwise each section takes an unbroken run of spots, the runs are put in the order that
// suits the sections best, and then people are matched within each run.
import graph
import ./band { Band }
import ./field { Point }
import ./formation { Formation, Pool, Pin, ends_of, spots_of }
import ./ordering { Cost }
import ./route { Route }
import ./shapes { Chain }
import ./show { Count, Limits }
import ./sliding
import ./splits { count_groups, hop_for }
import ./swapping

// Where everyone stands before a move, and what limits how far they can go in it.
pub data Departure { places: List<Point>, beats: Count, limits: Limits }

// The members of one section within a pool.
data Party {
  free: List<Size>,      // Those who aren't pinned.
  origins: List<Point>,  // Where they come from.
  pinned: List<Anchor>,  // Where the others must stand.
}

// A pinned spot, and the unpinned ones that come just before and just after it along the shapes.
data Anchor { at: Point, beside: List<Point> }

// An order of the parties along the unpinned spots, and the spot at which the first one starts.
data Lineup { order: List<Size>, start: Size, cost: Cost }

// Every marcher is on a spot, and every spot has exactly one marcher.
pub spec fn fills_spots(places: [Point], spots: [Point]) -> Bool {
  every taken in places { spots.has(taken) }
    and every spot in spots { places.count(taken => taken == spot) == 1 }
}

// Pinned marchers are where their pins say.
pub spec fn keeps_pins(places: [Point], pins: [Pin]) -> Bool {
  every pin in pins { places.get(pin.marcher) == pin.at }
}

// Those in maneuvers are where their routes end.
pub spec fn keeps_ends(places: [Point], fixed: [(Size, Route)]) -> Bool {
  every each in fixed { places.get(each.0) == each.1.to }
}

// Returns each marcher's place. `fixed` holds the routes of those in maneuvers. The opening
// formation has none, and no departure.
//
// Everyone begins on some spot or end, and then only trades with others, so no choice that the
// search makes can leave one empty or shared.
pub fn place(
  formation: Formation,
  band: Band,
  departure: Departure?,
  fixed: [(Size, Route)] = [],
) -> List<Point> {
  proved require formation.can_seat_with(fixed, band.marchers.size)

  claim result.size == band.marchers.size
  claim fills_spots(result, spots_of(formation.pools) + ends_of(fixed))
  claim keeps_pins(result, formation.pins) and keeps_ends(result, fixed)

  var places = formation.spots() + fixed.map(each => each.1.to)
  for pool in formation.pools {
    choices = match departure {
      some(move) =>
        shorten_strides(slide_or_take_runs(pool, formation.pins, band, move.places), band, move)
      none => take_runs(pool, formation.pins, band, in_band_order(formation, band))
    }

    for (marcher, spot) in choices { trade(edit places, marcher, spot) }
  }

  for done, (marcher, route) in fixed {
    invariant is_permutation(places, spots_of(formation.pools) + ends_of(fixed))
    invariant every i in 0..done { places[fixed[i].0] == fixed[i].1.to }

    trade(edit places, marcher, route.to)
  }

  for done, pin in formation.pins {
    invariant is_permutation(places, spots_of(formation.pools) + ends_of(fixed))
    invariant keeps_ends(places, fixed)

    // No two pins share a marcher or a spot, so a trade never undoes an earlier pin.
    invariant every i in 0..done { places[formation.pins[i].marcher] == formation.pins[i].at }

    trade(edit places, pin.marcher, pin.at)
  }

  places
}

// Puts the marcher on the spot, and gives their old one to whoever was there.
fn trade(edit places: [Point], marcher: Size, spot: Point) {
  proved require places.has(spot)

  claim is_permutation(places, old places) and places[marcher] == spot
  claim every other in 0..places.size {
    other == marcher or (old places)[other] == spot or places[other] == (old places)[other]
  }

  places.swap(marcher, places.find(spot) else never)
}

// Lets the members of each section swap their chosen spots, if then none has an overlong stride.
fn shorten_strides(choices: [(Size, Point)], band: Band, move: Departure) -> List<(Size, Point)> {
  claim every choice in result {
    any chosen in choices { chosen.1 == choice.1 }
  }

  var shared = List<(Size, Point)>()
  for section in 0..band.sections.size {
    members = choices.filter(choice => band.marchers[choice.0].section == section)
    origins = members.map(choice => move.places[choice.0])
    limit = move.limits.stride_for(section)
    spots = swapping.avoid_overlong(origins, members.map(choice => choice.1), move.beats, limit)
    for i, spot in spots { shared.push((members[i].0, spot)) }
  }

  shared
}

// Chooses a spot for each of the pool's marchers who isn't pinned. A slide gives way to a pin, and
// to runs that leave the sections in fewer groups.
fn slide_or_take_runs(
  pool: Pool,
  pins: [Pin],
  band: Band,
  origins: [Point],
) -> List<(Size, Point)> {
  claim every choice in result { pool.chain.spots.has(choice.1) }

  in_runs = take_runs(pool, pins, band, origins)
  moved = sliding.slide(pool.marchers.map(marcher => origins[marcher]), pool.chain.spots)
    else return in_runs
  slid = List.filled_by(moved.size, i => (pool.marchers[i], moved[i]))
  pinned = pins.filter(pin => pool.marchers.has(pin.marcher)).map(pin => (pin.marcher, pin.at))
  if pinned.any(choice => not slid.has(choice)) { return in_runs }
  if total_groups(in_runs + pinned, pool, band) < total_groups(slid, pool, band) { return in_runs }

  slid.filter(choice => not pinned.has(choice))
}

fn total_groups(choices: [(Size, Point)], pool: Pool, band: Band) -> Int {
  sections = choices.group_by(choice => band.marchers[choice.0].section).values()
  sections.sum(
    members => count_groups(members.map(choice => choice.1), hop_for(pool.chain.interval))
  )
}

// Chooses a spot in their section's run for each of the pool's marchers who isn't pinned.
fn take_runs(pool: Pool, pins: [Pin], band: Band, origins: [Point]) -> List<(Size, Point)> {
  claim every choice in result { pool.chain.spots.has(choice.1) }

  spots = pool.chain.spots.filter(spot => not pins.any(pin => pin.at == spot))
  parties = gather_parties(pool, spots, pins, band, origins)
  if parties.is_empty() { return [] }
  lineup = order_parties(parties, spots, pool, wholly_pinned(pool, pins, band))
  var choices = List<(Size, Point)>(), start = lineup.start
  for party in lineup.order {
    run = run_of(spots, start, parties[party].free.size)
    for i, spot in assign(parties[party].origins, run) {
      choices.push((parties[party].free[i], spot))
    }

    start += run.size
  }

  choices
}

// The opening formation is matched as if the band had lined up along it in the order it's listed.
fn in_band_order(formation: Formation, band: Band) -> List<Point> {
  var places = List.filled(band.marchers.size, Point { x: 0, y: 0 })
  for pool in formation.pools {
    for i, marcher in pool.marchers { places[marcher] = pool.chain.spots[i] }
  }

  places
}

// Leaves out a section whose members are all pinned.
fn gather_parties(
  pool: Pool,
  spots: [Point],
  pins: [Pin],
  band: Band,
  origins: [Point],
) -> List<Party> {
  var parties = List<Party>()
  for _, members in pool.marchers.group_by(marcher => band.marchers[marcher].section) {
    free = members.filter(marcher => not pins.any(pin => pin.marcher == marcher))
    if free.is_empty() { continue }
    parties.push(Party {
      free,
      origins: free.map(marcher => origins[marcher]),
      pinned: pins
        .filter(pin => members.has(pin.marcher))
        .map(pin => Anchor(pin.at, spots, pool.chain)),
    })
  }

  parties
}

// The spots of each section whose members are all pinned.
fn wholly_pinned(pool: Pool, pins: [Pin], band: Band) -> List<List<Point>> {
  var sections = List<List<Point>>()
  for _, members in pool.marchers.group_by(marcher => band.marchers[marcher].section) {
    spots = pins.filter(pin => members.has(pin.marcher)).map(pin => pin.at)
    if spots.size == members.size { sections.push(spots) }
  }

  sections
}

fn Anchor.new(at: Point, unpinned: [Point], chain: Chain) -> Anchor {
  position = chain.spots.find(at) else panic("a pin is off its marcher's shapes")
  next = chain.spots[..position].count(spot => unpinned.has(spot))
  beside = [next - 1, next].filter_map(
    i => unpinned.get(if chain.is_ring { i.floor_mod(unpinned.size) } else { i })
  )
  Anchor { at, beside }
}

// The square of the gap to a run. There's none if the run leads up to the pin, even from the next
// row, since the section would stand just so without the pin.
fn Anchor.gap(self, run: [Point]) -> Int {
  if @beside.any(spot => run.has(spot)) { return 0 }
  run.map(spot => spot.squared_distance(@at)).min() else panic("a run is empty")
}

// A run only wraps around on a ring.
fn run_of(spots: [Point], start: Size, size: Size) -> List<Point> {
  claim every spot in result { spots.has(spot) }

  List.filled_by(size, i => spots[(start + i) % spots.size])
}

// Whether these are consecutive spots of the chain, in any order. On a ring, they may wrap around.
fn is_run(points: [Point], chain: Chain) -> Bool {
  position = chain.spots.find(points[0]) else panic("a marcher is off their shapes")
  var reached = 1
  for direction in [-1, 1] {
    var next = position + direction
    while reached < points.size {
      spot = chain.spots.get(if chain.is_ring { next.floor_mod(chain.spots.size) } else { next })
      if spot is not some(at) or not points.has(at) { break }
      reached += 1
      next += direction
    }
  }

  reached == points.size
}

// Takes the cheapest order, unless pins leave a section broken in it. Then it takes the cheapest
// that breaks none, if there is one with no more splits. `fixed` holds the spots of the sections
// that have no party.
fn order_parties(parties: [Party], spots: [Point], pool: Pool, fixed: [List<Point>]) -> Lineup {
  homes = find_homes(parties, spots)
  var prices = parties.map(
    party => List.filled_by(
      spots.size,
      start => party.price(run_of(spots, start, party.free.size), hop_for(pool.chain.interval)),
    )
  )

  cheapest = line_up(parties, homes, prices, pool.chain)
  if not cheapest.breaks_any(parties, spots, pool.chain) { return cheapest }
  if not fixed.all(section => is_run(section, pool.chain)) { return cheapest }

  for i, party in parties {
    for start in 0..spots.size {
      prices[i][start].breaks = Int(party.is_broken(spots, start, pool.chain))
    }
  }

  mended = line_up(parties, homes, prices, pool.chain)
  if mended.cost.breaks == 0 and mended.cost.splits <= cheapest.cost.splits {
    mended
  } else {
    cheapest
  }
}

// Finds the cheapest order. Each party has a price for starting at each unpinned spot.
fn line_up(parties: [Party], homes: [Size], prices: [List<Cost>], chain: Chain) -> Lineup {
  sizes: List<Size> = parties.map(party => party.free.size)
  longest = sizes.max() else panic("there's no party")
  spots = sizes.sum()

  // However the runs lie on a ring, one of them starts within the longest one's length of the top.
  rotations = if chain.is_ring { longest } else { 1 }
  arrangements = List.filled_by(rotations, rotation => {
    guess = List
      .filled_by(parties.size, party => Size(party))
      .sorted_by(party => (homes[party] - rotation).floor_mod(spots))
    ordering.arrange(sizes, guess, (party, start) => prices[party][(rotation + start) % spots])
  })

  best = arrangements.find_min_by(arrangement => arrangement.cost) else panic("no order was tried")
  Lineup { order: arrangements[best].order, start: best, cost: arrangements[best].cost }
}

fn Lineup.breaks_any(self, parties: [Party], spots: [Point], chain: Chain) -> Bool {
  var start = @start
  for party in @order {
    if parties[party].is_broken(spots, start, chain) { return true }
    start += parties[party].free.size
  }

  false
}

// Whether someone else would stand among the section, pinned members included, if its run of the
// unpinned spots started there.
fn Party.is_broken(self, spots: [Point], start: Size, chain: Chain) -> Bool {
  not is_run(run_of(spots, start, @free.size) + @pinned.map(pin => pin.at), chain)
}

// The position along the spots that each party would be nearest to, if the whole pool were first
// moved and stretched to lie over them. Otherwise a pool that has far to go would all be nearest
// to the same few spots.
fn find_homes(parties: [Party], spots: [Point]) -> List<Size> {
  origins = parties.flat_map(party => party.origins)
  (from_x, to_x) = (origins.map(point => point.x).sorted(), spots.map(point => point.x).sorted())
  (from_y, to_y) = (origins.map(point => point.y).sorted(), spots.map(point => point.y).sorted())
  parties.map(party => {
    nearest = party.origins.map(origin => {
      moved = Point { x: to_x[rank(origin.x, from_x)], y: to_y[rank(origin.y, from_y)] }
      spots.find_min_by(spot => spot.squared_distance(moved)) else panic("a party has no spots")
    })

    nearest.sorted()[nearest.size / 2]
  })
}

// Where a value is in a sorted list. If it's there several times, this is the middle one.
fn rank<T: Ordered>(value: T, sorted: [T]) -> Int {
  (sorted.partition_point(each => each < value) + sorted.partition_point(each => each <= value)) / 2
}

fn Party.price(self, run: [Point], hop: F64) -> Cost {
  // A gap beside a pinned member costs as much as if the whole party had to walk it several times,
  // so the party comes to its pin.
  gaps = @pinned.sum(pin => pin.gap(run))
  Cost {
    splits: count_groups(run + @pinned.map(pin => pin.at), hop) - 1,
    effort: estimate_effort(@origins, run) + 16 * run.size * gaps,
  }
}

// Estimates the sum of the squared trips in the best matching, which is too slow to find for every
// run. Seen along one direction, the best matching just pairs people and spots in sorted order.
fn estimate_effort(origins: [Point], run: [Point]) -> Int {
  var total = 0
  for (across, back, weight) in [(1, 0, 2), (0, 1, 2), (1, 1, 1), (1, -1, 1)] {
    from = origins.map(point => point.x * across + point.y * back).sorted()
    to = run.map(point => point.x * across + point.y * back).sorted()
    for i in 0..from.size { total += weight * (from[i] - to[i]) * (from[i] - to[i]) }
  }

  total / 4
}

// Minimizes the sum of the squared trips. That shares the walking evenly, and it means that no two
// of these people, marching straight, are ever at the same place at the same time.
fn assign(origins: [Point], run: [Point]) -> List<Point> {
  claim every spot in result { run.has(spot) }

  costs = origins.flat_map(origin => run.map(spot => u32(origin.squared_distance(spot))))
  chosen = graph.min_cost_assignment(origins.size, run.size, costs)
  chosen.map(spot => run[Int(spot else panic("a marcher wasn't matched"))])
}
