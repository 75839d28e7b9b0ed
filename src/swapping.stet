// Swaps spots among some people, so that none of them needs an overlong stride.
import graph { Network }
import ./field { Point }
import ./route { Leg }
import ./show { Count, ToFive }

// Person i comes from `origins[i]`, and has `spots[i]`. If that's too far for anyone, this returns
// the way of sharing the spots that has the least sum of squared trips, of those that are too far
// for nobody. If there's no need or no such way, everyone keeps their spot.
pub fn avoid_overlong(
  origins: [Point],
  spots: [Point],
  beats: Count,
  limit: ToFive,
) -> List<Point> {
  require origins.size == spots.size

  claim every spot in result { spots.has(spot) }

  size = spots.size
  var trips = List<(Int, Int)>(), needs_swap = false
  for person, from in origins {
    for spot, to in spots {
      if not Leg { from, to, start: 0, end: beats }.is_overlong(limit) {
        trips.push((person, spot))
      } else if spot == person {
        needs_swap = true
      }
    }
  }

  if not needs_swap { return copy spots }

  // One unit flows from the source to each person, along a trip to a spot, and on to the sink.
  (source, sink) = (2 * size, 2 * size + 1)
  var edges = trips.map(((person, spot)) => (person, size + spot))
  var costs = trips.map(((person, spot)) => u32(origins[person].squared_distance(spots[spot])))
  for i in 0..size { edges.extend([(source, i), (size + i, sink)]) }
  costs.grow_to(edges.size, 0)
  network = Network.from_edges(2 * size + 2, edges) else panic("a section is too large to match")
  flow = network.min_cost_flow(source, sink, List.filled(edges.size, u32(1)), costs, size)

  var shared = copy spots
  if flow.total < size { return shared }
  for i, (person, spot) in trips {
    if flow.edge_flows[i] > 0 { shared[person] = spots[spot] }
  }

  shared
}
