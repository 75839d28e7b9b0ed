// The field, and places on it.
//
// Lengths are whole hundredths of a step, where eight steps make five yards. x runs from the 50
// yard line, and is negative on side 1, which is the audience's left. y runs back from the front
// sideline.
import vectors { Vec2 }

pub const step = 100
pub const five_yards = 8 * step
pub const goal_line = 80 * step
pub const end_line = 96 * step
pub const depth = 84 * step

// Marchers can't judge anything finer than a quarter step, so spots and turns lie on that grid.
const quarter_step = 25

pub type X = Int where -end_line <= it <= end_line
pub type Y = Int where 0 <= it <= depth
pub data Point { x: X, y: Y }

pub table Hashes | front: Y  | back: Y {
  high_school    | 28 * step | 56 * step
  college        | 32 * step | 52 * step
}

// Returns the grid point that's nearest to `place`, or none if that's off the field.
pub fn snap(place: Vec2<F64>) -> Point? {
  Point { x: try X.of(try snap_length(place.x)), y: try Y.of(try snap_length(place.y)) }
}

fn snap_length(length: F64) -> Int? { round_to_grid(length).to_int() }

pub fn round_to_grid(length: F64) -> F64 {
  (length / F64(quarter_step)).round() * F64(quarter_step)
}

// A place that's worked out is often exactly halfway between two quarter steps, and floating-point
// error mustn't decide which way it's rounded.
pub fn without_noise(place: Vec2<F64>) -> Vec2<F64> {
  place.map(length => (length * 1e6).round() / 1e6)
}

pub fn Point.vector(self) -> Vec2<F64> { Vec2 { x: F64(@x), y: F64(@y) } }

pub fn Point.squared_distance(self, other: Point) -> Int {
  (@x - other.x) * (@x - other.x) + (@y - other.y) * (@y - other.y)
}

pub fn Point.distance(self, other: Point) -> F64 { F64(@squared_distance(other)).sqrt() }

// The point as a director would write it in a show, such as "-12.5,20".
pub fn Point.coordinates(self) -> Text { "{in_steps(@x)},{in_steps(@y)}" }

pub fn in_steps(length: Int) -> Text { "{F64(length) / F64(step)}" }

expect snap(Vec2 { x: -1240.0, y: 2012.0 })?.coordinates() == "-12.5,20"
expect snap(Vec2 { x: 9600.0, y: 8400.0 })?.coordinates() == "96,84"
expect snap(Vec2 { x: 9625.0, y: 0.0 }) is none
expect snap(Vec2 { x: 0.0, y: -25.0 }) is none
expect snap(Vec2 { x: F64.infinity(), y: 0.0 }) is none
