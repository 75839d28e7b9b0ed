// Plans a whole show: where everyone stands in each set, how they get there, and what goes wrong.
import ./band { Band }
import ./field { Point }
import ./formation { Pin, spots_of }
import ./hazards { Collision, LongStride }
import ./maneuvers
import ./matching { Departure }
import ./route { Route, track_of }
import ./show { Count, Cue, Limits, Settings, Show, ToFive }
import ./splits { Census }
import ./untangle

// A move, and the set that it leads to. There's a route for each marcher.
pub data Move {
  name: Text,
  beats: Count,
  routes: List<Route>,
  collisions: List<Collision>,
  long_strides: List<LongStride>,
  census: Census,
}

pub data Opening { name: Text, places: List<Point>, census: Census }

pub data Drill { settings: Settings, band: Band, opening: Opening, moves: List<Move> }

// The opening is set 1, so the first move leads to set 2.
pub fn set_number(move: Int) -> Int { move + 2 }

pub fn Drill.beats(self) -> Int { @moves.sum(move => move.beats) }

pub fn Move.places(self) -> List<Point> { @routes.map(route => route.to) }

// Everyone sets off from these places, and has just the move's beats to reach the next set.
spec fn sets_off(move: Move, from: [Point], beats: Int) -> Bool {
  move.beats == beats and move.routes.size == from.size and every i in 0..from.size {
    move.routes[i].from == from[i] and move.routes[i].beats == beats
  }
}

spec fn places_before(opening: Opening, moves: [Move], move: Int) -> [Point] {
  if move == 0 { opening.places } else { moves[move - 1].routes.map(route => route.to) }
}

spec fn census_before(opening: Opening, moves: [Move], move: Int) -> Census {
  if move == 0 { opening.census } else { moves[move - 1].census }
}

// Every spot has exactly one marcher, everyone has a spot, and pinned marchers have theirs.
spec fn stands_in(places: [Point], spots: [Point], pins: [Pin]) -> Bool {
  matching.fills_spots(places, spots) and matching.keeps_pins(places, pins)
}

// A move ends in its formation, and in a hold everyone stays put. Those in maneuvers take just the
// routes that these give them from where they stand, and their ends count as spots.
spec fn obeys(move: Move, from: [Point], cue: Cue, band: Band) -> Bool {
  formation = cue.to
    else return every route in move.routes { route.to == route.from and route.course is none }
  fixed = maneuvers.routes(formation.squads, from, cue.beats, band) catch _ { return false }
  spots = spots_of(formation.pools) + fixed.map(each => each.1.to)
  stands_in(move.routes.map(route => route.to), spots, formation.pins)
    and takes_routes(move.routes, fixed)
}

// These people have these routes, and nobody else has checkpoints.
spec fn takes_routes(routes: [Route], fixed: [(Size, Route)]) -> Bool {
  every each in fixed { each.0 < routes.size and routes[each.0] == each.1 }
    and every i in 0..routes.size {
      routes[i].course is none or any each in fixed { each.0 == i }
    }
}

spec fn is_direct_or_marchable(route: Route, limit: ToFive) -> Bool {
  (route.delay == 0 and route.bend is none) or not route.has_overlong_leg(limit)
}

spec fn collisions_if_straight(move: Move, limits: Limits) -> Int {
  untangle.collisions_on(
    move.routes.map(route => Route { ..route, delay: 0, bend: none }),
    limits.clearance,
  )
}

// Some mistakes in a maneuver only come to light once it's known where its people set off from.
pub fn plan(show: Show) -> Drill {
  proved require show.can_seat_band()

  // Only a maneuver can be refused.
  claim if fails {
    any cue in show.cues {
      cue.to is some(formation) and not formation.squads.is_empty()
    }
  }

  // Each move starts where the last one ended, and takes the beats that the director gave it.
  claim if succeeds {
    result.moves.size == show.cues.size and result.opening.places.size == show.band.marchers.size
  }

  claim if succeeds {
    every i in 0..show.cues.size {
      sets_off(result.moves[i], places_before(result.opening, result.moves, i), show.cues[i].beats)
    }
  }

  // The opening, and the end of each move, fill their formations and keep their pins.
  claim if succeeds {
    stands_in(result.opening.places, spots_of(show.opening.pools), show.opening.pins)
  }

  claim if succeeds {
    every i in 0..show.cues.size {
      obeys(
        result.moves[i],
        places_before(result.opening, result.moves, i),
        show.cues[i],
        show.band,
      )
    }
  }

  // Splits are found from the places where people end up, and how they stood in the set before.
  claim if succeeds {
    identical(
      result.opening.census,
      Census.of_opening(show.opening, result.opening.places, show.band),
    )
  }

  claim if succeeds {
    every i in 0..show.cues.size {
      identical(
        result.moves[i].census,
        if show.cues[i].to is some(formation) {
          census_before(result.opening, result.moves, i)
            .after_move(formation, result.moves[i].routes.map(route => route.to))
        } else {
          census_before(result.opening, result.moves, i).after_hold()
        },
      )
    }
  }

  spec strides = show.settings.limits.for_marchers(show.band).strides

  // Only a path that's neither bent nor delayed can have an overlong stride, so none comes from
  // dodging.
  claim if succeeds {
    every move in result.moves {
      every i, route in move.routes { is_direct_or_marchable(route, strides[i]) }
    }
  }

  // Nor are there more collisions than if nobody had dodged.
  claim if succeeds {
    every move in result.moves {
      move.collisions.size <= collisions_if_straight(move, show.settings.limits)
    }
  }

  // The cards and the animation are made for the show's own field and band.
  claim if succeeds {
    result.settings == show.settings and result.band == show.band
  }

  // Each move's hazards are found from its final routes, by each marcher's own limits.
  claim if succeeds {
    every move in result.moves {
      move.collisions == hazards.find_collisions(
        move.routes.map(route => route.track()),
        show.settings.limits.clearance,
      ) and move.long_strides == hazards.find_long_strides(move.routes, strides)
    }
  }

  var places = matching.place(show.opening, show.band, none)
  var census = Census.of_opening(show.opening, places, show.band)
  opening = Opening { name: show.opening.name, places, census }

  var moves = List<Move>()
  for done, cue in show.cues {
    invariant moves.size == done and places.size == show.band.marchers.size
    invariant places == places_before(opening, moves, done)
    invariant identical(census, census_before(opening, moves, done))

    move = plan_move(places, census, cue, show.band, show.settings.limits)
    places = move.places()
    census = move.census
    moves.push(move)
  }

  Drill { settings: show.settings, band: show.band, opening, moves }
}

fn departure(from: [Point], cue: Cue, limits: Limits) -> Departure {
  Departure { places: from, beats: cue.beats, limits }
}

fn plan_move(from: [Point], census: Census, cue: Cue, band: Band, limits: Limits) -> Move {
  require from.size == band.marchers.size
  proved require if cue.to is some(formation) { formation.can_seat(band.marchers.size) }

  claim if fails {
    cue.to is some(formation) and not formation.squads.is_empty()
  }

  claim if succeeds { sets_off(result, from, cue.beats) }

  // The routes lead to the places that were matched, or nowhere in a hold.
  claim if succeeds {
    result.places()
      == if cue.to is some(formation) {
        matching.place(
          formation,
          band,
          departure(from, cue, limits),
          maneuvers.routes(formation.squads, from, cue.beats, band),
        )
      } else {
        from
      }
  }

  claim if succeeds { obeys(result, from, cue, band) }
  claim if succeeds {
    result.collisions.size <= collisions_if_straight(result, limits)
  }

  spec strides = limits.for_marchers(band).strides
  claim if succeeds {
    every i, route in result.routes { is_direct_or_marchable(route, strides[i]) }
  }

  claim if succeeds {
    identical(
      result.census,
      if cue.to is some(formation) {
        census.after_move(formation, result.routes.map(route => route.to))
      } else {
        census.after_hold()
      },
    )
  }

  // The hazards are those of the routes that will be marched.
  claim if succeeds {
    result.collisions
        == hazards.find_collisions(result.routes.map(route => route.track()), limits.clearance)
      and result.long_strides == hazards.find_long_strides(result.routes, strides)
  }

  var to = copy from, fixed = List<(Size, Route)>()
  if cue.to is some(formation) {
    fixed = maneuvers.routes(formation.squads, from, cue.beats, band)
    formation.check_ends(fixed, band)
    to = matching.place(formation, band, departure(from, cue, limits), fixed)
  }

  straight = routes_before_dodging(from, to, cue.beats, fixed)
  own_limits = limits.for_marchers(band)
  routes = untangle.untangle(straight, own_limits)
  prove routes.map(route => Route { ..route, delay: 0, bend: none }) == straight
  prove routes.map(route => route.track()) == routes.map(route => track_of(route))
  Move {
    name: cue.to?.name else "Hold",
    beats: cue.beats,
    routes,
    collisions: hazards.find_collisions(routes.map(route => route.track()), limits.clearance),
    long_strides: hazards.find_long_strides(routes, own_limits.strides),
    census: if cue.to is some(formation) {
      census.after_move(formation, to)
    } else {
      census.after_hold()
    },
  }
}

// Everyone marches straight, but for those whose routes are fixed by a maneuver.
fn routes_before_dodging(
  from: [Point],
  to: [Point],
  beats: Count,
  fixed: [(Size, Route)],
) -> List<Route> {
  require to.size == from.size
  proved require maneuvers.all_set_off(fixed, from, beats)
  proved require every each in fixed { to[each.0] == each.1.to }
  proved require every i in 0..fixed.size {
    every j in 0..i { fixed[j].0 != fixed[i].0 }
  }

  claim are_undodged(result, from, to, beats) and takes_routes(result, fixed)

  var routes = List.filled_by(from.size, i => Route { from: from[i], to: to[i], beats })
  for (marcher, route) in fixed { routes[marcher] = route }

  routes
}

spec fn are_undodged(routes: [Route], from: [Point], to: [Point], beats: Int) -> Bool {
  routes.size == from.size == to.size and every i, route in routes {
    route.from == from[i]
      and route.to == to[i]
      and route.beats == beats
      and route.delay == 0
      and route.bend is none
  }
}

pub fn Drill.is_clean(self) -> Bool {
  // One hazard of either kind, in any move, is enough to spoil a drill. Nothing else does.
  claim result == every move in @moves { move.collisions.size + move.long_strides.size == 0 }

  @moves.all(move => move.collisions.is_empty() and move.long_strides.is_empty())
}
