// Gives each section of a pool a run of the spots that aren't pinned. The runs are put in the order
// that suits the sections best, and then people are matched within each run. A pin can still leave
// someone inside another section's run, if no order avoids it.
import graph
import ./band { Band }
import ./field { Point }
import ./formation { Pin, Pool }
import ./ordering { Cost }
import ./shapes { Chain }
import ./splits { count_groups, hop_for }

// A pool, sorted out by who and what is pinned.
pub type Roster {
  pub readonly chain: Chain,
  open: List<Point>,  // The spots that aren't pinned, in order.
  parties: List<Party>,
}
  claim every spot in @open { @chain.spots.has(spot) }

// The members of one section within a pool.
data Party {
  free: List<Size>,      // Those who aren't pinned, if any.
  origins: List<Point>,  // Where they come from.
  pinned: List<Anchor>,  // The others.
}

// A pinned marcher, their spot, and the open ones just before and just after it along the shapes.
data Anchor { marcher: Size, at: Point, beside: List<Point> }

// What a party's run would cost if it started at each open spot. `home` is the spot that the party
// is nearest to.
data Bid { party: Size, size: Size, home: Size, prices: List<Cost> }

// The open spot at which a party's run starts.
data Slot { party: Size, start: Size }

// One order of the runs.
data Lineup { slots: List<Slot>, cost: Cost }

// `origins` says where the whole band comes from.
pub fn Roster.new(pool: Pool, pins: [Pin], band: Band, origins: [Point]) -> Roster {
  claim result.chain.spots == pool.chain.spots

  pinned_to =
    Map.of(pins.filter(pin => pool.marchers.has(pin.marcher)), pin => (pin.at, pin.marcher))
  open = pool.chain.spots.filter(spot => not pinned_to.has(spot))
  var anchors = Map<Size, Anchor>(), next = 0
  for spot in pool.chain.spots {
    if pinned_to.get(spot) is some(marcher) {
      beside = [next - 1, next].filter_map(i => along(open, i, pool.chain.is_ring))
      anchors[marcher] = Anchor { marcher, at: spot, beside }
    } else {
      next += 1
    }
  }

  sections = pool.marchers.group_by(marcher => band.marchers[marcher].section).values()
  parties = sections.map(members => {
    free = members.filter(marcher => not anchors.has(marcher))
    Party {
      free,
      origins: free.map(marcher => origins[marcher]),
      pinned: members.filter_map(marcher => anchors.get(marcher)),
    }
  })

  Roster { chain: pool.chain, open, parties }
}

// Each pinned marcher, with their spot.
pub fn Roster.pinned(self) -> List<(Size, Point)> {
  @parties.flat_map(party => party.pinned.map(pin => (pin.marcher, pin.at)))
}

// Chooses a spot in their section's run for each marcher who isn't pinned.
pub fn Roster.take_runs(self) -> List<(Size, Point)> {
  claim every choice in result { @chain.spots.has(choice.1) }

  if @open.is_empty() { return [] }
  var choices = List<(Size, Point)>()
  for slot in @choose_lineup().slots {
    party = @parties[slot.party]
    for i, spot in assign(party.origins, @run(party, slot.start)) {
      choices.push((party.free[i], spot))
    }
  }

  choices
}

// Takes the cheapest order. If pins leave a section broken in it, the cheapest order that breaks
// none is taken instead, so long as that has no more splits.
fn Roster.choose_lineup(self) -> Lineup {
  bids = @bids()
  cheapest = @line_up(bids)
  if cheapest.slots.any(slot => @is_broken(@parties[slot.party], slot.start))
      and @line_up_unbroken(bids) is some(unbroken)
      and unbroken.cost.splits <= cheapest.cost.splits {
    return unbroken
  }

  cheapest
}

// A party that's wholly pinned has no run to take, and so no bid.
fn Roster.bids(self) -> List<Bid> {
  (homes, hop) = (find_homes(@parties, @open), hop_for(@chain.interval))
  var bids = List<Bid>()
  for i, party in @parties {
    home = homes[i] else continue
    prices = List.filled_by(@open.size, start => party.price(@run(party, start), hop))
    bids.push(Bid { party: i, size: party.free.size, home, prices })
  }

  bids
}

// Finds the order that's cheapest at these prices.
fn Roster.line_up(self, bids: [Bid]) -> Lineup {
  sizes: List<Size> = bids.map(bid => bid.size)
  longest = sizes.max() else panic("there's no bid")
  spots = @open.size

  // However the runs lie on a ring, one of them starts within the longest one's length of the top.
  rotations = if @chain.is_ring { longest } else { 1 }
  arrangements = List.filled_by(rotations, rotation => {
    guess = List
      .filled_by(bids.size, i => Size(i))
      .sorted_by(i => (bids[i].home - rotation).floor_mod(spots))
    ordering.arrange(sizes, guess, (i, start) => bids[i].prices[(rotation + start) % spots])
  })

  best = arrangements.find_min_by(arrangement => arrangement.cost) else panic("no order was tried")
  var slots = List<Slot>(), start = best
  for i in arrangements[best].order {
    slots.push(Slot { party: bids[i].party, start })
    start += sizes[i]
  }

  Lineup { slots, cost: arrangements[best].cost }
}

// Finds the cheapest order with a break counted against each run that has one. Returns none if a
// section is still broken in it.
fn Roster.line_up_unbroken(self, bids: [Bid]) -> Lineup? {
  // No order can mend a party that's wholly pinned.
  if @parties.any(party => party.free.is_empty() and @is_broken(party, 0)) { return none }

  lineup = @line_up(bids.map(bid => @with_breaks(bid)))
  if lineup.cost.breaks == 0 { lineup } else { none }
}

fn Roster.with_breaks(self, bid: Bid) -> Bid {
  prices = List.filled_by(bid.prices.size, start => Cost {
    ..bid.prices[start],
    breaks: Int(@is_broken(@parties[bid.party], start)),
  })

  Bid { ..bid, prices }
}

// Whether someone else would stand among the party, pinned members included, if its run started
// there.
fn Roster.is_broken(self, party: Party, start: Size) -> Bool {
  not is_run(@run(party, start) + party.pinned.map(pin => pin.at), @chain)
}

// The open spots that a party takes, if it starts there. A run only wraps around on a ring.
fn Roster.run(self, party: Party, start: Size) -> List<Point> {
  claim every spot in result { @open.has(spot) }

  List.filled_by(party.free.size, i => @open[(start + i) % @open.size])
}

// The spot at this position, which may be past either end. Only a ring has one there.
fn along(spots: [Point], position: Int, is_ring: Bool) -> Point? {
  spots.get(
    if is_ring and not spots.is_empty() { position.floor_mod(spots.size) } else { position }
  )
}

// Whether these are consecutive spots of the chain, in any order. On a ring, they may wrap around.
fn is_run(points: [Point], chain: Chain) -> Bool {
  position = chain.spots.find(points[0]) else panic("a marcher is off their shapes")
  var reached = 1
  for direction in [-1, 1] {
    var next = position + direction
    while reached < points.size {
      if along(chain.spots, next, chain.is_ring) is not some(at) or not points.has(at) { break }
      reached += 1
      next += direction
    }
  }

  reached == points.size
}

// The position along the spots that each party would be nearest to, if the whole pool were first
// moved and stretched to lie over them. Otherwise a pool that has far to go would all be nearest
// to the same few spots. A party that's wholly pinned has none.
fn find_homes(parties: [Party], spots: [Point]) -> List<Size?> {
  origins = parties.flat_map(party => party.origins)
  (from_x, to_x) = (origins.map(point => point.x).sorted(), spots.map(point => point.x).sorted())
  (from_y, to_y) = (origins.map(point => point.y).sorted(), spots.map(point => point.y).sorted())
  parties.map(party => {
    nearest = party.origins.map(origin => {
      moved = Point { x: to_x[rank(origin.x, from_x)], y: to_y[rank(origin.y, from_y)] }
      spots.find_min_by(spot => spot.squared_distance(moved)) else panic("a party has no spots")
    })

    nearest.sorted().get(nearest.size / 2)
  })
}

// Where a value is in a sorted list. If it's there several times, this is the middle one.
fn rank<T: Ordered>(value: T, sorted: [T]) -> Int {
  (sorted.partition_point(each => each < value) + sorted.partition_point(each => each <= value)) / 2
}

fn Party.price(self, run: [Point], hop: F64) -> Cost {
  // A gap beside a pinned member costs as much as if the whole party had to walk it several times,
  // so the party comes to its pin.
  gaps = @pinned.sum(pin => pin.gap(run))
  Cost {
    splits: count_groups(run + @pinned.map(pin => pin.at), hop) - 1,
    effort: estimate_effort(@origins, run) + 16 * run.size * gaps,
  }
}

// The square of the gap to a run. There's none if the run leads up to the pin, even from the next
// row, since the section would stand just so without the pin.
fn Anchor.gap(self, run: [Point]) -> Int {
  if @beside.any(spot => run.has(spot)) { return 0 }
  run.map(spot => spot.squared_distance(@at)).min() else panic("a run is empty")
}

// Estimates the sum of the squared trips in the best matching, which is too slow to find for every
// run. Seen along one direction, the best matching just pairs people and spots in sorted order.
fn estimate_effort(origins: [Point], run: [Point]) -> Int {
  var total = 0
  for (across, back, weight) in [(1, 0, 2), (0, 1, 2), (1, 1, 1), (1, -1, 1)] {
    from = origins.map(point => point.x * across + point.y * back).sorted()
    to = run.map(point => point.x * across + point.y * back).sorted()
    for i in 0..from.size { total += weight * (from[i] - to[i]) * (from[i] - to[i]) }
  }

  total / 4
}

// Minimizes the sum of the squared trips. That shares the walking evenly, and it means that no two
// of these people, marching straight, are ever at the same place at the same time.
fn assign(origins: [Point], run: [Point]) -> List<Point> {
  claim every spot in result { run.has(spot) }

  costs = origins.flat_map(origin => run.map(spot => u32(origin.squared_distance(spot))))
  chosen = graph.min_cost_assignment(origins.size, run.size, costs)
  chosen.map(spot => run[Int(spot else panic("a marcher wasn't matched"))])
}
