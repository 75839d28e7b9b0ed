// Decides who stands where in a formation. Pins and maneuvers say so for some. Of the rest, people
// whose picture only slides keep their places in it, and otherwise their sections take runs.
import ./band { Band }
import ./field { Point }
import ./formation { Formation, Pin, Pool, ends_of, spots_of }
import ./route { Route }
import ./runs { Roster }
import ./show { Count, Limits }
import ./sliding
import ./splits { count_groups, hop_for }
import ./swapping

// Where everyone stands before a move, and what limits how far they can go in it.
pub data Departure { places: List<Point>, beats: Count, limits: Limits }

// Every marcher is on a spot, and every spot has exactly one marcher.
pub spec fn fills_spots(places: [Point], spots: [Point]) -> Bool {
  every taken in places { spots.has(taken) }
    and every spot in spots { places.count(taken => taken == spot) == 1 }
}

// Pinned marchers are where their pins say.
pub spec fn keeps_pins(places: [Point], pins: [Pin]) -> Bool {
  every pin in pins { places.get(pin.marcher) == pin.at }
}

// Those in maneuvers are where their routes end.
pub spec fn keeps_ends(places: [Point], fixed: [(Size, Route)]) -> Bool {
  every each in fixed { places.get(each.0) == each.1.to }
}

// Returns each marcher's place. `fixed` holds the routes of those in maneuvers. The opening
// formation has none, and no departure.
//
// Everyone begins on some spot or end, and then only trades with others, so no choice that the
// search makes can leave one empty or shared.
pub fn place(
  formation: Formation,
  band: Band,
  departure: Departure?,
  fixed: [(Size, Route)] = [],
) -> List<Point> {
  proved require formation.can_seat_with(fixed, band.marchers.size)

  claim result.size == band.marchers.size
  claim fills_spots(result, spots_of(formation.pools) + ends_of(fixed))
  claim keeps_pins(result, formation.pins) and keeps_ends(result, fixed)

  var places = formation.spots() + fixed.map(each => each.1.to)
  for pool in formation.pools {
    choices = match departure {
      some(move) =>
        shorten_strides(slide_or_take_runs(pool, formation.pins, band, move.places), band, move)
      none => Roster(pool, formation.pins, band, in_band_order(formation, band)).take_runs()
    }

    for (marcher, spot) in choices { trade(edit places, marcher, spot) }
  }

  for (marcher, route) in fixed { trade(edit places, marcher, route.to) }

  for done, pin in formation.pins {
    invariant is_permutation(places, spots_of(formation.pools) + ends_of(fixed))

    // No two pins share a marcher or a spot, so a trade never undoes an earlier pin.
    invariant every i in 0..done { places[formation.pins[i].marcher] == formation.pins[i].at }

    trade(edit places, pin.marcher, pin.at)
  }

  places
}

// Puts the marcher on the spot, and gives their old one to whoever was there.
fn trade(edit places: [Point], marcher: Size, spot: Point) {
  proved require places.has(spot)

  claim is_permutation(places, old places) and places[marcher] == spot
  claim every other in 0..places.size {
    other == marcher or (old places)[other] == spot or places[other] == (old places)[other]
  }

  places.swap(marcher, places.find(spot) else never)
}

// Lets the members of each section swap their chosen spots, if then none has an overlong stride.
fn shorten_strides(choices: [(Size, Point)], band: Band, move: Departure) -> List<(Size, Point)> {
  claim every choice in result {
    any chosen in choices { chosen.1 == choice.1 }
  }

  var shared = List<(Size, Point)>()
  for section in 0..band.sections.size {
    members = choices.filter(choice => band.marchers[choice.0].section == section)
    origins = members.map(choice => move.places[choice.0])
    limit = move.limits.stride_for(section)
    spots = swapping.avoid_overlong(origins, members.map(choice => choice.1), move.beats, limit)
    for i, spot in spots { shared.push((members[i].0, spot)) }
  }

  shared
}

// Chooses a spot for each of the pool's marchers who isn't pinned. A slide gives way to a pin, and
// to runs that leave the sections in fewer groups.
fn slide_or_take_runs(
  pool: Pool,
  pins: [Pin],
  band: Band,
  origins: [Point],
) -> List<(Size, Point)> {
  claim every choice in result { pool.chain.spots.has(choice.1) }

  roster = Roster(pool, pins, band, origins)
  in_runs = roster.take_runs()
  if in_runs.is_empty() { return [] }  // Everyone is pinned, as a soloist is.
  moved = sliding.slide(pool.marchers.map(marcher => origins[marcher]), pool.chain.spots)
    else return in_runs
  slid = List.filled_by(moved.size, i => (pool.marchers[i], moved[i]))
  pinned = roster.pinned()
  if pinned.any(choice => not slid.has(choice)) { return in_runs }
  if total_groups(in_runs + pinned, pool, band) < total_groups(slid, pool, band) { return in_runs }

  slid.filter(choice => not pinned.has(choice))
}

fn total_groups(choices: [(Size, Point)], pool: Pool, band: Band) -> Int {
  sections = choices.group_by(choice => band.marchers[choice.0].section).values()
  sections.sum(
    members => count_groups(members.map(choice => choice.1), hop_for(pool.chain.interval))
  )
}

// The opening formation is matched as if the band had lined up along it in the order it's listed.
fn in_band_order(formation: Formation, band: Band) -> List<Point> {
  var places = List.filled(band.marchers.size, Point { x: 0, y: 0 })
  for pool in formation.pools {
    for i, marcher in pool.marchers { places[marcher] = pool.chain.spots[i] }
  }

  places
}
