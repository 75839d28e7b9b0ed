import ./samples { at }

fn drawn(stroke: Stroke?) -> Figure { [stroke else panic("the test drew a bad stroke")] }

fn spots(strokes: [Stroke?], count: Int) -> Text {
  space(strokes.map(stroke => drawn(stroke)), count).spots.map(spot => spot.coordinates()).join(" ")
}

test "a line has a spot at each end, and even intervals to the quarter step" {
  expect spots([line(at(-4, 8), at(4, 8))], 5) == "-4,8 -2,8 0,8 2,8 4,8"
  expect spots([line(at(0, 0), at(0, 10))], 4) == "0,0 0,3.25 0,6.75 0,10"
}

test "an arc goes the way that passes through its middle point" {
  expect spots([arc(at(-10, 20), at(0, 30), at(10, 20))], 5) == "-10,20 -7,27 0,30 7,27 10,20"
  expect spots([arc(at(-10, 20), at(0, 10), at(10, 20))], 5) == "-10,20 -7,13 0,10 7,13 10,20"
  expect spots([arc(at(0, 10), at(-10, 20), at(10, 20))], 4) == "0,10 -10,20 0,30 10,20"
}

test "a circle is a ring that starts at its front" {
  expect spots([circle(at(0, 20), 1000.0)], 4) == "0,10 10,20 0,30 -10,20"
  expect space([drawn(circle(at(0, 20), 1000.0))], 4).is_ring
}

test "strokes that meet share the spot at their corner" {
  expect spots([line(at(0, 0), at(4, 0)), line(at(4, 0), at(4, 2))], 4) == "0,0 2,0 4,0 4,2"
  expect spots([line(at(0, 0), at(-2, 2)), line(at(0, 0), at(2, 2))], 3) == "-2,2 0,0 2,2"
}

test "rows are taken back and forth" {
  expect spots([line(at(0, 0), at(4, 0)), line(at(0, 2), at(4, 2))], 6) == "0,0 2,0 4,0 4,2 2,2 0,2"
}

test "a row of several strokes is turned as a whole" {
  rows: List<Figure> =
    [0, 2].map(y => Figure(drawn(line(at(0, y), at(2, y))) + drawn(line(at(2, y), at(4, y)))))
  expect space(rows, 6).spots == [at(0, 0), at(2, 0), at(4, 0), at(4, 2), at(2, 2), at(0, 2)]
}

test "a chain's interval is the widest gap along any of its strokes" {
  rows = [line(at(0, 0), at(4, 0)), line(at(0, 30), at(10, 30))].map(stroke => drawn(stroke))
  expect [4, 5, 6, 7, 8].map(count => space(rows, count).interval.round())
    == [1000.0, 500.0, 400.0, 333.0, 250.0]
}

test "what can't be spaced is refused" {
  expect line(at(1, 1), at(1, 1)) is none
  expect arc(at(0, 0), at(1, 1), at(5, 5)) is none
  expect circle(at(0, 20), each(0.0, -300.0, 2100.0)) is none
  expect spots([line(at(0, 0), at(4, 0)), line(at(0, 2), at(4, 2))], 3) fails :too_few(4)
  expect spots([circle(at(90, 40), 1000.0)], 8) fails :off_field
}

test "there are as many spots as were asked for" (first: Point, rest: List<Point>, extra: u8) {
  lines = rest.filter(point => point != first).map(point => drawn(line(first, point)))
  figures: List<Figure> = lines + [drawn(circle(at(0, 40), 900.0))]
  count = rest.size + 2 + Int(extra)
  expect space(figures, count).spots.size == count
}

test "an arc, either way round, starts and ends at its ends" (a: Point, b: Point, c: Point) {
  forward = arc(a, b, c) else return
  for stroke in [forward, forward.reversed()] {
    expect (stroke.at(0.0) - stroke.from.vector()).length() < 1.0
    expect (stroke.at(1.0) - stroke.to.vector()).length() < 1.0
  }

  expect forward.length() > a.distance(b) + b.distance(c) - 1.0
}
