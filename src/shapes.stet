// Lines and arcs, and the even spacing of spots along them.
import math { tau }
import vectors { Vec2 }
import ./field { Point }

// One line or arc. A circle is an arc that ends where it starts.
pub type Stroke { from: Point, to: Point, curve: Curve? }

// Strokes that are drawn without lifting the pen.
pub type Figure = List<Stroke> where it.size > 0

// The arm reaches from the center to the stroke's start. The sweep is in radians, and a positive
// one is counterclockwise on a chart. Neither depends on where the stroke lies on the field.
data Curve { arm: Vec2<F64>, sweep: F64 }

// The spots on some strokes, in the order in which a pen would pass them.
pub data Chain {
  spots: List<Point>,
  is_ring: Bool,  // The last spot is next to the first.
  interval: F64,  // The widest gap between neighbors on one stroke.
}

pub type SpacingError = too_few(needed: Int) | off_field

// Strokes that are joined end to end, and how far along them each one starts.
pub type Trail { strokes: Figure, pub readonly starts: List<F64>, pub readonly length: F64 }

// Returns none if the line has no length.
pub fn line(from: Point, to: Point) -> Stroke? {
  if from == to { none } else { Stroke { from, to, curve: none } }
}

// Returns none if the three points are in a straight line.
pub fn arc(from: Point, through: Point, to: Point) -> Stroke? {
  a = through.vector() - from.vector()
  b = to.vector() - from.vector()
  turn = a.cross(b)  // This is exact, since the coordinates are small whole numbers.
  if turn == 0.0 { return none }

  to_center = (a * b.length_squared() - b * a.length_squared()).perpendicular() / (2.0 * turn)

  // An arc sweeps twice the angle by which its two chords turn. Found like this, it's precise even
  // if the arc is all but straight.
  sweep = 2.0 * turn.atan2(a.dot(b - a))
  Stroke { from, to, curve: Curve { arm: -to_center, sweep } }
}

// A circle starts at its front. Returns none if it has no size, or if that's off the field.
pub fn circle(center: Point, radius: F64) -> Stroke? {
  front = try field.snap(center.vector() - Vec2 { x: 0.0, y: radius })
  if front.y >= center.y { return none }
  Stroke {
    from: front,
    to: front,
    curve: Curve { arm: front.vector() - center.vector(), sweep: tau },
  }
}

fn Stroke.length(self) -> F64 {
  if @curve is some(curve) { curve.arm.length() * curve.sweep.abs() } else { @from.distance(@to) }
}

fn Stroke.chord(self) -> Vec2<F64> { @to.vector() - @from.vector() }

// The way there from the start is found first, so that a stroke that's moved has just the same one.
fn Stroke.at(self, fraction: F64) -> Vec2<F64> {
  way = if @curve is some(curve) { curve.way_round(fraction) } else { @chord() * fraction }
  @from.vector() + field.without_noise(way)
}

// How the end of the arm moves in this fraction of the sweep.
fn Curve.way_round(self, fraction: F64) -> Vec2<F64> {
  angle = @sweep * fraction

  // The first factor is the cosine less 1, in a form that's precise for a long arm's small angle.
  @arm * (-2.0 * (angle / 2.0).sin().powi(2)) + @arm.perpendicular() * angle.sin()
}

pub fn Trail.new(strokes: Figure) -> Trail {
  var starts = List<F64>(), length = 0.0
  for stroke in strokes {
    starts.push(length)
    length += stroke.length()
  }

  Trail { strokes, starts, length }
}

// The place that's this far along the trail.
pub fn Trail.at(self, distance: F64) -> Vec2<F64> {
  i = @starts.partition_point(start => start <= distance) - 1
  @strokes[i].at((distance - @starts[i]) / @strokes[i].length())
}

fn Stroke.reversed(self) -> Stroke {
  curve = @curve.map(c => Curve { arm: c.arm + @chord(), sweep: -c.sweep })
  Stroke { from: @to, to: @from, curve }
}

fn end_of(figure: Figure) -> Point { figure[figure.size - 1].to }

fn gap_to(figure: Figure, point: Point) -> Int {
  min(point.squared_distance(figure[0].from), point.squared_distance(end_of(figure)))
}

// Turns each figure to start near the end of the one before, so that the rows of a block are taken
// back and forth, and a section that runs off one row carries on beside itself.
fn head_to_tail(figures: [Figure]) -> List<Stroke> {
  var strokes = List<Stroke>()
  for figure in figures {
    (start, end) = (figure[0].from, end_of(figure))
    is_backward = if strokes.last() is some(last) {
      last.to.squared_distance(end) < last.to.squared_distance(start)
    } else {
      figures.get(1) is some(next) and gap_to(next, start) < gap_to(next, end)
    }

    strokes.extend(
      if is_backward { figure.reversed().map(stroke => stroke.reversed()) } else { figure }
    )
  }

  strokes
}

// Spaces `count` spots along the figures. Each end has a spot, which strokes that meet there share,
// so that corners are sharp. The other spots go wherever the interval is widest.
pub fn space(drawn: [Figure], count: Int) -> Chain {
  require not drawn.is_empty()

  claim if succeeds { result.spots.size == count }

  strokes = head_to_tail(drawn)
  var ends = Set<Point>()
  for stroke in strokes {
    invariant every end in ends {
      any each in 0..strokes.size { strokes[each].from == end or strokes[each].to == end }
    }

    ends.extend([stroke.from, stroke.to])
  }

  if count < ends.size { fail SpacingError.too_few(ends.size) }

  lengths = strokes.map(stroke => stroke.length())
  var gaps = List.filled(strokes.size, 1)
  for placed in ends.size..count {
    invariant gaps.size == strokes.size and every gap in gaps { gap >= 1 }
    invariant ends.size + gaps.sum() - gaps.size == placed

    gaps[widest(lengths, gaps)] += 1
  }

  var spots = List<Point>()
  for i, stroke in strokes {
    invariant spots.size + ends.size + gaps[i..].sum() - (gaps.size - i) == count
    invariant every end in ends {
      any later in i..strokes.size { strokes[later].from == end or strokes[later].to == end }
    }

    if ends.swap_remove(stroke.from) { spots.push(stroke.from) }
    spec before = spots.size
    for gap in 1..gaps[i] {
      invariant spots.size == before + gap - 1

      spots.push(field.snap(stroke.at(F64(gap) / F64(gaps[i]))) else fail SpacingError.off_field)
    }

    if ends.swap_remove(stroke.to) { spots.push(stroke.to) }
  }

  loosest = widest(lengths, gaps)
  Chain {
    spots,
    is_ring: strokes[0].from == strokes[strokes.size - 1].to,
    interval: lengths[loosest] / F64(gaps[loosest]),
  }
}

// Intervals that differ by less than this fraction are equal, but for floating-point error.
const tie = 1e-14

// Returns the stroke with the widest interval, or the first of those that tie.
fn widest(lengths: [F64], gaps: [Int]) -> Int {
  var found = 0
  for i in 1..lengths.size {
    if lengths[i] / F64(gaps[i]) > lengths[found] / F64(gaps[found]) * (1.0 + tie) { found = i }
  }

  found
}
