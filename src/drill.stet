// Plans a whole show: where everyone stands in each set, how they get there, and what goes wrong.
import ./band { Band }
import ./field { Point }
import ./hazards { Collision, LongStride }
import ./matching { Split }
import ./route { Route }
import ./show { Count, Cue, Limits, Settings, Show }
import ./untangle

// A move, and the set that it leads to. There's a route for each marcher.
pub data Move {
  name: Text,
  beats: Count,
  routes: List<Route>,
  collisions: List<Collision>,
  long_strides: List<LongStride>,
  splits: List<Split>,
}

pub data Opening { name: Text, places: List<Point>, splits: List<Split> }

pub data Drill { settings: Settings, band: Band, opening: Opening, moves: List<Move> }

// The opening is set 1, so the first move leads to set 2.
pub fn set_number(move: Int) -> Int { move + 2 }

pub fn Drill.beats(self) -> Int { @moves.sum(move => move.beats) }

pub fn Move.places(self) -> List<Point> { @routes.map(route => route.to) }

pub fn plan(show: Show) -> Drill {
  var places = matching.place(show.opening, show.band, none)
  splits = matching.find_splits(show.opening, show.band, places)
  opening = Opening { name: show.opening.name, places, splits }

  var moves = List<Move>()
  for cue in show.cues {
    move = plan_move(places, cue, show.band, show.settings.limits)
    places = move.places()
    moves.push(move)
  }

  Drill { settings: show.settings, band: show.band, opening, moves }
}

fn plan_move(from: [Point], cue: Cue, band: Band, limits: Limits) -> Move {
  require from.size == band.marchers.size

  to = if cue.to is some(formation) { matching.place(formation, band, from) } else { copy from }
  straight = List.filled_by(from.size, i => Route { from: from[i], to: to[i], beats: cue.beats })
  routes = untangle.untangle(straight, limits)
  Move {
    name: cue.to?.name else "Hold",
    beats: cue.beats,
    routes,
    collisions: hazards.find_collisions(routes.map(route => route.track()), limits.clearance),
    long_strides: hazards.find_long_strides(routes, limits.stride),
    splits: if cue.to is some(formation) { matching.find_splits(formation, band, to) } else { [] },
  }
}

pub fn Drill.is_clean(self) -> Bool {
  @moves.all(move => move.collisions.is_empty() and move.long_strides.is_empty())
}
