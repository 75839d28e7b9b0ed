import random
import ./samples { at }

fn drawn(stroke: Stroke?) -> Figure { [stroke else panic("the test drew a bad stroke")] }

fn spots(strokes: [Stroke?], count: Int) -> Text {
  space(strokes.map(stroke => drawn(stroke)), count).spots.map(spot => spot.coordinates()).join(" ")
}

test "a line has a spot at each end, and even intervals to the quarter step" {
  expect spots([line(at(-4, 8), at(4, 8))], 5) == "-4,8 -2,8 0,8 2,8 4,8"
  expect spots([line(at(0, 0), at(0, 10))], 4) == "0,0 0,3.25 0,6.75 0,10"
}

test "an arc goes the way that passes through its middle point" {
  expect spots([arc(at(-10, 20), at(0, 30), at(10, 20))], 5) == "-10,20 -7,27 0,30 7,27 10,20"
  expect spots([arc(at(-10, 20), at(0, 10), at(10, 20))], 5) == "-10,20 -7,13 0,10 7,13 10,20"
  expect spots([arc(at(0, 10), at(-10, 20), at(10, 20))], 4) == "0,10 -10,20 0,30 10,20"
}

test "a circle is a ring that starts at its front" {
  expect spots([circle(at(0, 20), 1000.0)], 4) == "0,10 10,20 0,30 -10,20"
  expect space([drawn(circle(at(0, 20), 1000.0))], 4).is_ring
}

test "strokes that meet share the spot at their corner" {
  expect spots([line(at(0, 0), at(4, 0)), line(at(4, 0), at(4, 2))], 4) == "0,0 2,0 4,0 4,2"
  expect spots([line(at(0, 0), at(-2, 2)), line(at(0, 0), at(2, 2))], 3) == "-2,2 0,0 2,2"
}

test "rows are taken back and forth" {
  expect spots([line(at(0, 0), at(4, 0)), line(at(0, 2), at(4, 2))], 6) == "0,0 2,0 4,0 4,2 2,2 0,2"
}

test "a row of several strokes is turned as a whole" {
  rows: List<Figure> =
    [0, 2].map(y => Figure(drawn(line(at(0, y), at(2, y))) + drawn(line(at(2, y), at(4, y)))))
  expect space(rows, 6).spots == [at(0, 0), at(2, 0), at(4, 0), at(4, 2), at(2, 2), at(0, 2)]
}

test "a chain's interval is the widest gap along any of its strokes" {
  rows = [line(at(0, 0), at(4, 0)), line(at(0, 30), at(10, 30))].map(stroke => drawn(stroke))
  expect [4, 5, 6, 7, 8].map(count => space(rows, count).interval.round())
    == [1000.0, 500.0, 400.0, 333.0, 250.0]
}

test "what can't be spaced is refused" {
  expect line(at(1, 1), at(1, 1)) is none
  expect arc(at(0, 0), at(1, 1), at(5, 5)) is none
  expect circle(at(0, 20), each(0.0, -300.0, 2100.0)) is none
  expect spots([line(at(0, 0), at(4, 0)), line(at(0, 2), at(4, 2))], 3) fails :too_few(4)
  expect spots([circle(at(90, 40), 1000.0)], 8) fails :off_field
}

test "there are as many spots as were asked for" (first: Point, rest: List<Point>, extra: u8) {
  lines = rest.filter(point => point != first).map(point => drawn(line(first, point)))
  figures: List<Figure> = lines + [drawn(circle(at(0, 40), 900.0))]
  count = rest.size + 2 + Int(extra)
  expect space(figures, count).spots.size == count
}

test "an arc, either way round, starts and ends at its ends" (a: Point, b: Point, c: Point) {
  forward = arc(a, b, c) else return
  for stroke in [forward, forward.reversed()] {
    expect (stroke.at(0.0) - stroke.from.vector()).length() < 1.0
    expect (stroke.at(1.0) - stroke.to.vector()).length() < 1.0
  }

  expect forward.length() > a.distance(b) + b.distance(c) - 1.0
}

// Strokes of one kind have lengths in a ratio of whole numbers, so they often tie for a spot.
type Kind = lines | arcs | quarter_circles

// Three strokes of one kind, each at its own scale and turned or mirrored its own way, far enough
// apart not to meet. Each comes with a whole number that its length is in proportion to.
fn similar_strokes(kind: Kind, edit rng: random.Rng) -> List<(Stroke, Int)> {
  (a, b, c, d) = (1 + rng.below(12), 1 + rng.below(6), 13 + rng.below(8), -rng.below(8))
  [-64, 0, 64].map(lane => {
    (x, y) = (4 * lane + rng.below(17) - 8, 128 + rng.below(81))
    (scale, way, quarters) = (1 + rng.below(3), rng.below(8), 1 + rng.below(4))
    offsets: List<(Int, Int)> = match (kind, quarters) {
      (:quarter_circles, 1) => [(-5 * b, 0), (-4 * b, 3 * b), (0, 5 * b)]
      (:quarter_circles, 2) => [(-5 * b, 0), (3 * b, 4 * b), (5 * b, 0)]
      (:quarter_circles, _) => [(-5 * b, 0), (0, 5 * b), (0, -5 * b)]
      else => [(0, 0), (a, b), (c, d)]
    }

    [from, through, to] = offsets.map(((i, j)) => {
      (across, back) = if way < 4 { (i, j) } else { (j, i) }
      Point {
        x: 25 * (x + scale * across * [1, -1, 1, -1][way % 4]),
        y: 25 * (y + scale * back * [1, 1, -1, -1][way % 4]),
      }
    }) else panic("an arc has three points")

    stroke = match kind {
      :lines => line(from, to)
      :quarter_circles if quarters == 4 =>
        circle(Point { x: 25 * x, y: 25 * y }, F64(125 * b * scale))
      else => arc(from, through, to)
    }

    (drawn(stroke)[0], if kind is :quarter_circles { scale * quarters } else { scale })
  })
}

test "each spot goes to the widest interval, and to the first along the shapes in a tie" (
  kind: Kind,
  seed: u16,
) {
  var rng = random.new(seed)
  strokes = similar_strokes(kind, edit rng)
  circles = strokes.count(each => each.0.from == each.0.to)
  var gaps = [1, 1, 1]
  for count in 6 - circles..24 {
    spots = space(strokes.map(each => drawn(each.0)), count).spots
    for i, (stroke, _) in strokes {
      in_lane = spots.count(spot => (spot.x + 9600) / 6400 == i)
      expect in_lane == gaps[i] + Int(stroke.from != stroke.to)
    }

    next = [0, 1, 2].find_where(
      i => [0, 1, 2].all(j => strokes[i].1 * gaps[j] >= strokes[j].1 * gaps[i])
    )
    gaps[next else panic("no interval is the widest")] += 1
  }
}

test "long arcs that are all but straight tie with each other, but not with their chord" {
  for y in 0..60 {
    (from, to) = (Point { x: -9000, y: 25 * y }, Point { x: 9025, y: 25 * y + 50 })
    bowed = arc(from, Point { x: 0, y: 25 * y + 25 }, to)
    mirrored = arc(Point { x: 9000, y: 8000 }, Point { x: 0, y: 7975 }, Point { x: -9025, y: 7950 })
    expect space([drawn(bowed), drawn(mirrored)], 5).spots.count(spot => spot.y < 4000) == 3
    expect space([drawn(mirrored), drawn(bowed)], 5).spots.count(spot => spot.y < 4000) == 2
    expect space([drawn(line(from, to)), drawn(mirrored)], 5).spots.count(spot => spot.y < 4000)
      == 2
  }
}

// The nearest quarter step to a fraction of hundredths. A tie goes away from 0.
fn to_grid(numerator: Int, denominator: Int) -> Int {
  numerator.sign() * 25 * ((2 * numerator.abs() + 25 * denominator) / (50 * denominator))
}

// A point on the grid that's at least `margin` quarter steps inside the field.
fn anywhere(margin: Int, edit rng: random.Rng) -> Point {
  Point {
    x: 25 * (margin - 384 + rng.below(769 - 2 * margin)),
    y: 25 * (margin + rng.below(337 - 2 * margin)),
  }
}

test "a line's spots are those that exact fractions give" (seed: u16) {
  var rng = random.new(seed)
  (from, to) = (anywhere(0, edit rng), anywhere(0, edit rng))
  stroke = line(from, to) else return
  for gaps in 1..=60 {
    expect space([drawn(stroke)], gaps + 1).spots == List.filled_by(gaps + 1, i => Point {
      x: to_grid(from.x * (gaps - i) + to.x * i, gaps),
      y: to_grid(from.y * (gaps - i) + to.y * i, gaps),
    })
  }
}

// A point of a circle can only be halfway between quarter steps where a clock has an hour.
test "the hours of a circle or a half circle are rounded from their exact places" (seed: u16) {
  var rng = random.new(seed)
  quarters = 1 + rng.below(160)
  (center, radius) = (anywhere(quarters, edit rng), 25 * quarters)

  // These are the sines of the hours, in billionths.
  rising: List<Int> = [0, 500_000_000, 866_025_404, 1_000_000_000, 866_025_404, 500_000_000]
  sines = rising + rising.map(sine => -sine)
  hours = List.filled_by(12, hour => Point {
    x: to_grid(center.x * sines[3] + radius * sines[hour], sines[3]),
    y: to_grid(center.y * sines[3] - radius * sines[(hour + 3) % 12], sines[3]),
  })

  expect space([drawn(circle(center, F64(radius)))], 12).spots == hours
  for first in [0, 3, 6, 9] {
    half = List.filled_by(7, i => hours[(first + i) % 12])
    expect space([drawn(arc(half[0], half[3], half[6]))], 7).spots == half
    expect space([drawn(arc(half[6], half[3], half[0]))], 7).spots == half.reversed()
  }
}

// Up to four lines, arcs and circles, within 25 steps of `origin`. Their points are few, so that
// they often meet, and have equal lengths.
fn doodle(origin: Point, seed: u16) -> List<Figure> {
  var rng = random.new(seed), figures = List<Figure>()
  unit = 25 * (1 + rng.below(19))
  for _ in 0..=rng.below(4) {
    points = List.filled_by(3, _ => Point {
      x: origin.x + unit * (rng.below(5) - 2),
      y: origin.y + unit * (rng.below(5) - 2),
    })

    (a, b, c) = (points[0], points[1], points[2])
    strokes: List<Stroke?> = match rng.below(4) {
      0 => [circle(a, F64(unit * (1 + rng.below(2))))]
      1 => [line(a, b), line(b, c)]
      2 => [arc(a, b, c)]
      else => [arc(a, b, c), line(c, a)]
    }

    // An arc that's most of a large circle would stray too far.
    if strokes.all(stroke => stroke is some(each) and each.length() < 3000.0) {
      figures.push(Figure(strokes.flat_map(stroke => drawn(stroke))))
    }
  }

  figures
}

test "shapes that are moved on one side of the 50 get the same spots, moved alike" (
  is_side_one: Bool,
  seed: u16,
) {
  var rng = random.new(seed)
  side = if is_side_one { -25 } else { 25 }
  origins = List.filled_by(2, _ => Point {
    x: side * (100 + rng.below(185)),
    y: 25 * (100 + rng.below(137)),
  })

  (here, there) = (doodle(origins[0], seed), doodle(origins[1], seed))
  if here.is_empty() { return }
  (across, back) = (origins[1].x - origins[0].x, origins[1].y - origins[0].y)
  for count in 3 * here.size..=40 {
    expect space(there, count).spots
      == space(here, count).spots.map(spot => Point { x: spot.x + across, y: spot.y + back })
  }
}
