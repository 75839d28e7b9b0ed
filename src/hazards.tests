import ./samples { at }

fn collisions(ends: [(Point, Point)], beats: Int) -> List<Collision> {
  find_collisions(ends.map(((from, to)) => Route { from, to, beats }.track()), 100)
}

test "crossing paths collide only if the people get there together" {
  across = (at(0, 4), at(8, 4))
  expect collisions([across, (at(4, 0), at(4, 8))], 8)
    == [Collision { first: 0, second: 1, beats: [4, 5] }]
  expect collisions([across, (at(1, 0), at(1, 8))], 8) == []
}

test "a collision between two beats is found" {
  expect collisions([(at(0, 0), at(9, 0)), (at(9, 0), at(0, 0))], 3)
    == [Collision { first: 0, second: 1, beats: [2] }]
}

test "passing at exactly the clearance is allowed" {
  expect collisions([(at(0, 0), at(9, 0)), (at(9, 1), at(0, 1))], 3) == []
}

type Near = Int where -400 <= it <= 400

test "no collision is reported for people who keep clear" (a: Near, b: Near, c: Near, d: Near) {
  if not closes(Gap { x: a, y: b }, Gap { x: c, y: d }, 100) { return }
  distances = List.filled_by(1001, i => {
    done = F64(i) / 1000.0
    (F64(a) + F64(c - a) * done).hypot(F64(b) + F64(d - b) * done)
  })

  expect distances.any(distance => distance < 100.01)
}

test "a stride is overlong because of a delay" {
  routes = [0, 4].map(delay => Route { from: at(0, 0), to: at(8, 0), beats: 8, delay })
  leg = Leg { from: at(0, 0), to: at(8, 0), start: 4, end: 8 }
  expect find_long_strides(routes, [50, 50]) == [LongStride { marcher: 1, legs: [leg] }]
}

test "each marcher's stride is judged by their own limit, and may be exactly at it" {
  routes = List.filled(4, Route { from: at(0, 0), to: at(10, 0), beats: 8 })
  expect find_long_strides(routes, [63, 65, 64, 70]).map(long => long.marcher) == [1, 3]
}
