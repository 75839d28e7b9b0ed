// Works out the routes of people who are told how to march, and not where to stand. These depend
// only on where those people set off from.
import vectors { Vec2 }
import ./band { Band }
import ./field { Point }
import ./formation { Mistake }
import ./route { Checkpoint, Course, Route }
import ./show { Count }

// Distances are in hundredths of a step.
pub type Maneuver = slide(offset: Vec2<F64>)

// A maneuver, the line that it's on, and the people who make it, in the band's order.
pub data Squad { line: Int, maneuver: Maneuver, marchers: List<Size> }

pub fn Squad.new(line: Int, maneuver: Maneuver, marchers: [Size]) -> Squad {
  if marchers.is_empty() { fail Mistake { line, message: "this maneuver gets nobody" } }
  Squad { line, maneuver, marchers }
}

pub spec fn members_of(squads: [Squad]) -> [Size] { squads.flat_map(squad => squad.marchers) }

// Returns each member of the squads with their route. `places` says where the whole band stands.
pub fn routes(squads: [Squad], places: [Point], beats: Count, band: Band) -> List<(Size, Route)> {
  claim if succeeds {
    result.map(each => each.0) == members_of(squads) and every each in result {
      each.0 < places.size
        and each.1.from == places[each.0]
        and each.1.beats == beats
        and each.1.course is not none
    }
  }

  var found = List<(Size, Route)>(), strays = List<(Size, Int)>()
  for squad in squads {
    courses = squad.courses(places, beats)
    for i, marcher in squad.marchers {
      if courses[i] is some(course) {
        found.push((marcher, Route { from: places[marcher], to: course.end().at, beats, course }))
      } else {
        strays.push((marcher, squad.line))
      }
    }
  }

  if strays.min_by(stray => stray.0) is some((marcher, line)) {
    fail Mistake { line, message: "{band.marchers[marcher].label} would leave the field" }
  }

  found
}

// Returns each member's course, or none for one that leaves the field.
fn Squad.courses(self, places: [Point], beats: Count) -> List<Course?> {
  origins = @marchers.map(marcher => places[marcher])
  match @maneuver {
    :slide(offset) => origins.map(origin => {
      end = try field.snap(origin.vector() + offset)
      Course { role: :slide, checkpoints: [Checkpoint { at: end, beat: beats }] }
    })
  }
}
