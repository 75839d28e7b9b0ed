// Works out the routes of people who are told how to march, and not where to stand. These depend
// only on where those people set off from.
import vectors { Vec2 }
import ./band { Band }
import ./field { Point }
import ./mistake { Mistake }
import ./route { Checkpoint, Course, Role, Route }
import ./shapes { Stroke, Trail }
import ./show { Count }

// The most that a rotation may turn between checkpoint beats.
const max_swing = 45

pub type Degrees = Int where -360 <= it <= 360 and it != 0

// Distances are in hundredths of a step, and `spacing` is the number of beats between checkpoints.
pub type Maneuver =
  | slide(offset: Vec2<F64>)
  | rotate(degrees: Degrees, center: Point, spacing: Count)
  | follow(leader: Size, path: Lead, spacing: Count)

// Whether its people keep their distances from each other.
pub fn Maneuver.is_rigid(self) -> Bool { self is :slide(_) | :rotate(_, _, _) }

// A leader's path. Its first stroke can't be drawn until it's known where they stand.
pub data Lead { through: Point?, to: Point, rest: List<Stroke> }

// A maneuver, the line that it's on, and the people who make it, in the band's order.
pub data Squad { line: Int, maneuver: Maneuver, marchers: List<Size> }

pub fn Squad.new(line: Int, maneuver: Maneuver, marchers: [Size], band: Band) -> Squad {
  if marchers.is_empty() { fail Mistake { line, message: "this maneuver gets nobody" } }
  if maneuver is :follow(leader, _, _) and not marchers.has(leader) {
    message = "{band.marchers[leader].label} isn't one of this maneuver's people, so can't lead it"
    fail Mistake { line, message }
  }

  Squad { line, maneuver, marchers }
}

pub spec fn members_of(squads: [Squad]) -> [Size] { squads.flat_map(squad => squad.marchers) }

pub spec fn all_set_off(found: [(Size, Route)], places: [Point], beats: Int) -> Bool {
  every each in found {
    each.0 < places.size
      and each.1.from == places[each.0]
      and each.1.beats == beats
      and each.1.course is not none
  }
}

// Returns each member of the squads with their route. `places` says where the whole band stands.
pub fn routes(squads: [Squad], places: [Point], beats: Count, band: Band) -> List<(Size, Route)> {
  claim if squads.is_empty() { succeeds }
  claim if succeeds {
    result.map(each => each.0) == members_of(squads) and all_set_off(result, places, beats)
  }

  var found = List<(Size, Route)>(), strays = List<(Size, Int)>()
  for done, squad in squads {
    courses = squad.courses(places, beats)
    for i, marcher in squad.marchers {
      invariant if strays.is_empty() {
        found.map(each => each.0) == members_of(squads[..done]) + squad.marchers[..i]
      }

      if courses[i] is some(course) {
        found.push((marcher, Route { from: places[marcher], to: course.end().at, beats, course }))
      } else {
        strays.push((marcher, squad.line))
      }
    }
  }

  if strays.min_by(stray => stray.0) is some((marcher, line)) {
    fail Mistake { line, message: "{band.marchers[marcher].label} would leave the field" }
  }

  found
}

// Returns each member's course, or none for one that leaves the field.
fn Squad.courses(self, places: [Point], beats: Count) -> List<Course?> {
  origins = @marchers.map(marcher => places[marcher])
  match @maneuver {
    :slide(offset) =>
      origins.map(origin => sample(:slide, beats, beats, done => origin.vector() + offset * done))
    :rotate(degrees, center, spacing) => {
      if degrees.abs() * min(spacing, beats) > max_swing * beats {
        fail Mistake {
          line: @line,
          message: "this turns more than {max_swing} degrees between checkpoints; give it more beats, or a smaller 'every'",
        }
      }

      origins.map(origin => sample(:rotate, beats, spacing, done => {
        angle = (F64(degrees) * done).to_radians()
        arm = origin.vector() - center.vector()
        center.vector() + arm.rotate(Vec2 { x: angle.cos(), y: angle.sin() })
      }))
    }
    :follow(leader, path, spacing) => {
      // The trail runs from the last in the file up to the leader, and then along the path.
      file = fall_in(@marchers, leader, places).reversed()
      strokes = List.filled_by(
        file.size - 1,
        i => shapes.line(places[file[i]], places[file[i + 1]])
          else panic("two people share a place"),
      )
      trail = Trail(strokes + [path.first_stroke(places[leader], @line)] + path.rest)
      distance = trail.length - trail.starts[file.size - 1]
      @marchers.map(marcher => {
        i = file.find(marcher) else panic("a marcher didn't fall in")
        role: Role = if file.get(i + 1) is some(ahead) { :follow(ahead) } else { :lead }
        sample(role, beats, spacing, done => trail.at(trail.starts[i] + distance * done))
      })
    }
  }
}

// Lines people up behind the leader. Next is whoever stands nearest the last one chosen, and the
// first of those in a tie.
fn fall_in(marchers: [Size], leader: Size, places: [Point]) -> List<Size> {
  var file: List<Size> = [leader], waiting = marchers.filter(marcher => marcher != leader)
  loop {
    last = places[file[file.size - 1]]
    next = waiting.find_min_by(marcher => places[marcher].squared_distance(last)) else return file
    file.push(waiting.remove(next))
  }
}

fn Lead.first_stroke(self, from: Point, line: Int) -> Stroke {
  if @through is some(middle) {
    return shapes.arc(from, middle, @to) else fail Mistake {
      line,
      message: "the arc from {from.coordinates()} through {middle.coordinates()} needs three points that aren't in a straight line",
    }
  }

  shapes.line(from, @to) else fail Mistake {
    line,
    message: "the line to {@to.coordinates()} has no length, since the leader stands there",
  }
}

// Takes checkpoints from `position`, which gives the marcher's exact place once a fraction of the
// move is done. Returns none if one is off the field.
fn sample(role: Role, beats: Count, spacing: Count, position: fn(F64) -> Vec2<F64>) -> Course? {
  var checkpoints = List<Checkpoint>()
  for i in 1..=beats.ceil_div(spacing) {
    beat = min(i * spacing, beats)
    at = try field.snap(field.without_noise(position(F64(beat) / F64(beats))))
    if checkpoints.last()?.at == at { _ = checkpoints.pop() }
    checkpoints.push(Checkpoint { at, beat })
  }

  Course { role, checkpoints }
}
