import ./samples { at, course_from }

fn eight_beats(steps: Int) -> Leg { Leg { from: at(0, 0), to: at(steps, 0), start: 0, end: 8 } }

test "a route waits, turns and arrives" {
  route = Route {
    from: at(0, 0),
    to: at(4, 0),
    beats: 5,
    delay: 1,
    bend: Bend { at: at(2, 1), beat: 3 },
  }

  expect route.track().map(point => point.coordinates()).join(" ") == "0,0 0,0 1,0.5 2,1 3,0.5 4,0"
  expect route.legs().map(leg => leg.stride()) == ["mark time", "7.1 to 5", "7.1 to 5"]
}

test "a course is marched in straight legs, and may end where it began" {
  route = course_from(at(0, 0), [(1, 0, 0), (3, 2, 0), (4, 2, 1), (6, 0, 0)])
  expect route.track().map(point => point.coordinates()).join(" ")
    == "0,0 0,0 1,0 2,0 2,1 1,0.5 0,0"
  expect route.legs().map(leg => leg.stride()) == ["mark time", "8 to 5", "8 to 5", "7.1 to 5"]
  expect not route.stays_put()
  expect course_from(at(3, 3), [(8, 3, 3)]).stays_put()
}

test "a stride is given as the number of them in five yards" {
  expect [0, 4, 8, 10].map(steps => eight_beats(steps).stride())
    == ["mark time", "16 to 5", "8 to 5", "6.4 to 5"]
}

test "a stride is measured along the diagonal, over just its own beats" {
  leg = Leg { from: at(-3, 14), to: at(3, 6), start: 4, end: 12 }
  expect leg.stride() == "6.4 to 5"
  expect not leg.is_overlong(64) and leg.is_overlong(65)
}

test "the longest and the shortest strides can be measured" {
  leap = Leg { from: at(-96, 0), to: at(96, 84), start: 0, end: 1 }
  expect leap.stride() == "0 to 5" and leap.is_overlong(each(1, 65_535))
  creep = Leg { from: at(0, 0), to: Point { x: 25, y: 0 }, start: 0, end: 65_535 }
  expect creep.stride() == "2097120 to 5" and not creep.is_overlong(65_535)
}

test "a stride at the limit isn't overlong" {
  expect not eight_beats(10).is_overlong(64)
  expect eight_beats(10).is_overlong(65)
  expect not eight_beats(0).is_overlong(65_535)
}

test "a stride is overlong just when it reads as fewer to five than the limit" (
  leg: Leg,
  limit: ToFive,
) {
  expect leg.is_overlong(limit) == (leg.to_five() is some(tenths) and tenths < limit)
}

test "even strides along the legs keep a marcher on the track" (route: Route, pick: u16) {
  for leg in route.legs() {
    done = Int(pick) % (leg.end - leg.start + 1)
    paced = leg.from.vector().mix(leg.to.vector(), F64(done) / F64(leg.end - leg.start))
    expect (route.at(leg.start + done).vector() - paced).length() < 1.5
  }
}
