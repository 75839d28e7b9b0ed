// Gives each section of a pool a run of the spots that aren't pinned. The runs are put in the order
// that suits the sections best, and then people are matched within each run. A pin can still leave
// someone inside another section's run, if no order avoids it.
import graph
import ./band { Band }
import ./field { Point }
import ./formation { Pin, Pool }
import ./ordering { Cost }
import ./shapes { Chain }
import ./splits { count_groups, hop_for }

// A pool, sorted out by who and what is pinned.
pub type Roster {
  pub readonly chain: Chain,
  open: List<Point>,  // The spots that aren't pinned, in order.
  parties: List<Party>,
}
  claim every spot in @open { @chain.spots.has(spot) }

// The members of one section within a pool.
data Party {
  free: List<Size>,      // Those who aren't pinned, if any.
  origins: List<Point>,  // Where they come from.
  pinned: List<Anchor>,  // The others.
}

// A pinned marcher, their spot, and the open ones just before and just after it along the shapes.
data Anchor { marcher: Size, at: Point, beside: List<Point> }

// An order of the parties along the open spots, and the spot at which the first one starts.
data Lineup { order: List<Size>, start: Size, cost: Cost }

// `origins` says where the whole band comes from.
pub fn Roster.new(pool: Pool, pins: [Pin], band: Band, origins: [Point]) -> Roster {
  claim result.chain.spots == pool.chain.spots

  pinned_to =
    Map.of(pins.filter(pin => pool.marchers.has(pin.marcher)), pin => (pin.at, pin.marcher))
  open = pool.chain.spots.filter(spot => not pinned_to.has(spot))
  var anchors = Map<Size, Anchor>(), next = 0
  for spot in pool.chain.spots {
    if pinned_to.get(spot) is some(marcher) {
      beside = [next - 1, next].filter_map(i => along(open, i, pool.chain.is_ring))
      anchors[marcher] = Anchor { marcher, at: spot, beside }
    } else {
      next += 1
    }
  }

  sections = pool.marchers.group_by(marcher => band.marchers[marcher].section).values()
  parties = sections.map(members => {
    free = members.filter(marcher => not anchors.has(marcher))
    Party {
      free,
      origins: free.map(marcher => origins[marcher]),
      pinned: members.filter_map(marcher => anchors.get(marcher)),
    }
  })

  Roster { chain: pool.chain, open, parties }
}

// Each pinned marcher, with their spot.
pub fn Roster.pinned(self) -> List<(Size, Point)> {
  @parties.flat_map(party => party.pinned.map(pin => (pin.marcher, pin.at)))
}

// Chooses a spot in their section's run for each marcher who isn't pinned.
pub fn Roster.take_runs(self) -> List<(Size, Point)> {
  claim every choice in result { @chain.spots.has(choice.1) }

  if @open.is_empty() { return [] }
  parties = @parties.filter(party => not party.free.is_empty())
  fixed =
    @parties.filter(party => party.free.is_empty()).map(party => party.pinned.map(pin => pin.at))
  lineup = order_parties(parties, @open, @chain, fixed)
  var choices = List<(Size, Point)>(), start = lineup.start
  for party in lineup.order {
    run = run_of(@open, start, parties[party].free.size)
    for i, spot in assign(parties[party].origins, run) {
      choices.push((parties[party].free[i], spot))
    }

    start += run.size
  }

  choices
}

// The spot at this position, which may be past either end. Only a ring has one there.
fn along(spots: [Point], position: Int, is_ring: Bool) -> Point? {
  spots.get(
    if is_ring and not spots.is_empty() { position.floor_mod(spots.size) } else { position }
  )
}

// The square of the gap to a run. There's none if the run leads up to the pin, even from the next
// row, since the section would stand just so without the pin.
fn Anchor.gap(self, run: [Point]) -> Int {
  if @beside.any(spot => run.has(spot)) { return 0 }
  run.map(spot => spot.squared_distance(@at)).min() else panic("a run is empty")
}

// A run only wraps around on a ring.
fn run_of(spots: [Point], start: Size, size: Size) -> List<Point> {
  claim every spot in result { spots.has(spot) }

  List.filled_by(size, i => spots[(start + i) % spots.size])
}

// Whether these are consecutive spots of the chain, in any order. On a ring, they may wrap around.
fn is_run(points: [Point], chain: Chain) -> Bool {
  position = chain.spots.find(points[0]) else panic("a marcher is off their shapes")
  var reached = 1
  for direction in [-1, 1] {
    var next = position + direction
    while reached < points.size {
      if along(chain.spots, next, chain.is_ring) is not some(at) or not points.has(at) { break }
      reached += 1
      next += direction
    }
  }

  reached == points.size
}

// Takes the cheapest order, unless pins leave a section broken in it. Then it takes the cheapest
// that breaks none, if there is one with no more splits. `fixed` holds the spots of the sections
// that have no party.
fn order_parties(parties: [Party], spots: [Point], chain: Chain, fixed: [List<Point>]) -> Lineup {
  homes = find_homes(parties, spots)
  var prices = parties.map(
    party => List.filled_by(
      spots.size,
      start => party.price(run_of(spots, start, party.free.size), hop_for(chain.interval)),
    )
  )

  cheapest = line_up(parties, homes, prices, chain)
  if not cheapest.breaks_any(parties, spots, chain) { return cheapest }
  if not fixed.all(section => is_run(section, chain)) { return cheapest }

  for i, party in parties {
    for start in 0..spots.size {
      prices[i][start].breaks = Int(party.is_broken(spots, start, chain))
    }
  }

  mended = line_up(parties, homes, prices, chain)
  if mended.cost.breaks == 0 and mended.cost.splits <= cheapest.cost.splits {
    mended
  } else {
    cheapest
  }
}

// Finds the cheapest order. Each party has a price for starting at each unpinned spot.
fn line_up(parties: [Party], homes: [Size], prices: [List<Cost>], chain: Chain) -> Lineup {
  sizes: List<Size> = parties.map(party => party.free.size)
  longest = sizes.max() else panic("there's no party")
  spots = sizes.sum()

  // However the runs lie on a ring, one of them starts within the longest one's length of the top.
  rotations = if chain.is_ring { longest } else { 1 }
  arrangements = List.filled_by(rotations, rotation => {
    guess = List
      .filled_by(parties.size, party => Size(party))
      .sorted_by(party => (homes[party] - rotation).floor_mod(spots))
    ordering.arrange(sizes, guess, (party, start) => prices[party][(rotation + start) % spots])
  })

  best = arrangements.find_min_by(arrangement => arrangement.cost) else panic("no order was tried")
  Lineup { order: arrangements[best].order, start: best, cost: arrangements[best].cost }
}

fn Lineup.breaks_any(self, parties: [Party], spots: [Point], chain: Chain) -> Bool {
  var start = @start
  for party in @order {
    if parties[party].is_broken(spots, start, chain) { return true }
    start += parties[party].free.size
  }

  false
}

// Whether someone else would stand among the section, pinned members included, if its run of the
// unpinned spots started there.
fn Party.is_broken(self, spots: [Point], start: Size, chain: Chain) -> Bool {
  not is_run(run_of(spots, start, @free.size) + @pinned.map(pin => pin.at), chain)
}

// The position along the spots that each party would be nearest to, if the whole pool were first
// moved and stretched to lie over them. Otherwise a pool that has far to go would all be nearest
// to the same few spots.
fn find_homes(parties: [Party], spots: [Point]) -> List<Size> {
  origins = parties.flat_map(party => party.origins)
  (from_x, to_x) = (origins.map(point => point.x).sorted(), spots.map(point => point.x).sorted())
  (from_y, to_y) = (origins.map(point => point.y).sorted(), spots.map(point => point.y).sorted())
  parties.map(party => {
    nearest = party.origins.map(origin => {
      moved = Point { x: to_x[rank(origin.x, from_x)], y: to_y[rank(origin.y, from_y)] }
      spots.find_min_by(spot => spot.squared_distance(moved)) else panic("a party has no spots")
    })

    nearest.sorted()[nearest.size / 2]
  })
}

// Where a value is in a sorted list. If it's there several times, this is the middle one.
fn rank<T: Ordered>(value: T, sorted: [T]) -> Int {
  (sorted.partition_point(each => each < value) + sorted.partition_point(each => each <= value)) / 2
}

fn Party.price(self, run: [Point], hop: F64) -> Cost {
  // A gap beside a pinned member costs as much as if the whole party had to walk it several times,
  // so the party comes to its pin.
  gaps = @pinned.sum(pin => pin.gap(run))
  Cost {
    splits: count_groups(run + @pinned.map(pin => pin.at), hop) - 1,
    effort: estimate_effort(@origins, run) + 16 * run.size * gaps,
  }
}

// Estimates the sum of the squared trips in the best matching, which is too slow to find for every
// run. Seen along one direction, the best matching just pairs people and spots in sorted order.
fn estimate_effort(origins: [Point], run: [Point]) -> Int {
  var total = 0
  for (across, back, weight) in [(1, 0, 2), (0, 1, 2), (1, 1, 1), (1, -1, 1)] {
    from = origins.map(point => point.x * across + point.y * back).sorted()
    to = run.map(point => point.x * across + point.y * back).sorted()
    for i in 0..from.size { total += weight * (from[i] - to[i]) * (from[i] - to[i]) }
  }

  total / 4
}

// Minimizes the sum of the squared trips. That shares the walking evenly, and it means that no two
// of these people, marching straight, are ever at the same place at the same time.
fn assign(origins: [Point], run: [Point]) -> List<Point> {
  claim every spot in result { run.has(spot) }

  costs = origins.flat_map(origin => run.map(spot => u32(origin.squared_distance(spot))))
  chosen = graph.min_cost_assignment(origins.size, run.size, costs)
  chosen.map(spot => run[Int(spot else panic("a marcher wasn't matched"))])
}
