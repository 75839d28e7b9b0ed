// Works out the routes of people who are told how to march, and not where to stand. These depend
// only on where those people set off from.
import vectors { Vec2 }
import ./band { Band }
import ./field { Point }
import ./formation { Mistake }
import ./route { Checkpoint, Course, Role, Route }
import ./show { Count }

// The most that a rotation may turn between checkpoint beats.
const max_swing = 45

pub type Degrees = Int where -360 <= it <= 360 and it != 0

// Distances are in hundredths of a step, and `spacing` is the number of beats between checkpoints.
pub type Maneuver =
  | slide(offset: Vec2<F64>)
  | rotate(degrees: Degrees, center: Point, spacing: Count)

// A maneuver, the line that it's on, and the people who make it, in the band's order.
pub data Squad { line: Int, maneuver: Maneuver, marchers: List<Size> }

pub fn Squad.new(line: Int, maneuver: Maneuver, marchers: [Size]) -> Squad {
  if marchers.is_empty() { fail Mistake { line, message: "this maneuver gets nobody" } }
  Squad { line, maneuver, marchers }
}

pub spec fn members_of(squads: [Squad]) -> [Size] { squads.flat_map(squad => squad.marchers) }

// Returns each member of the squads with their route. `places` says where the whole band stands.
pub fn routes(squads: [Squad], places: [Point], beats: Count, band: Band) -> List<(Size, Route)> {
  claim if succeeds {
    result.map(each => each.0) == members_of(squads) and every each in result {
      each.0 < places.size
        and each.1.from == places[each.0]
        and each.1.beats == beats
        and each.1.course is not none
    }
  }

  var found = List<(Size, Route)>(), strays = List<(Size, Int)>()
  for squad in squads {
    courses = squad.courses(places, beats)
    for i, marcher in squad.marchers {
      if courses[i] is some(course) {
        found.push((marcher, Route { from: places[marcher], to: course.end().at, beats, course }))
      } else {
        strays.push((marcher, squad.line))
      }
    }
  }

  if strays.min_by(stray => stray.0) is some((marcher, line)) {
    fail Mistake { line, message: "{band.marchers[marcher].label} would leave the field" }
  }

  found
}

// Returns each member's course, or none for one that leaves the field.
fn Squad.courses(self, places: [Point], beats: Count) -> List<Course?> {
  origins = @marchers.map(marcher => places[marcher])
  match @maneuver {
    :slide(offset) =>
      origins.map(origin => sample(:slide, beats, beats, done => origin.vector() + offset * done))
    :rotate(degrees, center, spacing) => {
      if degrees.abs() * min(spacing, beats) > max_swing * beats {
        fail Mistake {
          line: @line,
          message: "this turns more than {max_swing} degrees between checkpoints; give it more beats, or a smaller 'every'",
        }
      }

      origins.map(origin => sample(:rotate, beats, spacing, done => {
        angle = (F64(degrees) * done).to_radians()
        arm = origin.vector() - center.vector()
        center.vector() + arm.rotate(Vec2 { x: angle.cos(), y: angle.sin() })
      }))
    }
  }
}

// Takes checkpoints from `position`, which gives the marcher's exact place once a fraction of the
// move is done. Returns none if one is off the field.
fn sample(role: Role, beats: Count, spacing: Count, position: fn(F64) -> Vec2<F64>) -> Course? {
  var checkpoints = List<Checkpoint>()
  for i in 1..=beats.ceil_div(spacing) {
    beat = min(i * spacing, beats)
    at = try field.snap(position(F64(beat) / F64(beats)).map(length => without_noise(length)))
    if checkpoints.last()?.at == at { _ = checkpoints.pop() }
    checkpoints.push(Checkpoint { at, beat })
  }

  Course { role, checkpoints }
}

// A place is often exactly halfway between two quarter steps, and floating-point error mustn't
// decide which way it's rounded.
fn without_noise(length: F64) -> F64 { (length * 1e6).round() / 1e6 }
