// Helpers for the tests of several modules.
import ./field { Point, step }

// The point at whole steps from the 50 and from the front sideline.
pub fn at(x: Int, y: Int) -> Point { Point { x: x * step, y: y * step } }

pub const harvest: Str = embed "../examples/harvest.drill"
