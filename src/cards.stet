// Each marcher's card, with a row for every leg that they march.
import unicode
import ./band { Band }
import ./dots
import ./drill { Drill, Move }
import ./field { Hashes, Point }
import ./report
import ./route { Leg, Role }

// A row says where to be on the last of its beats. Only a set's first row names the set.
pub data Row { set: Text, beats: Text, stride: Text, across: Text, back: Text, note: Text }

pub const headings = Row {
  set: "Set",
  beats: "Beats",
  stride: "Stride",
  across: "Side to side",
  back: "Front to back",
  note: "Note",
}

pub const key =
  "Distances are in 8 to 5 steps. Side 1 is the audience's left, and inside is toward the 50."

pub fn Row.cells(self) -> List<Text> { [@set, @beats, @stride, @across, @back, @note] }

pub fn rows(planned: Drill, marcher: Size) -> List<Row> {
  hashes = planned.settings.hashes
  var all: List<Row> = [
    Row { ..row_at(planned.opening.places[marcher], hashes), set: "1 {planned.opening.name}" },
  ]
  for i, move in planned.moves {
    for leg in move.routes[marcher].legs() {
      all.push(Row {
        ..row_at(leg.to, hashes),
        set: if leg.start == 0 { "{drill.set_number(i)} {move.name}" } else { "" },
        beats: route.beat_range(leg.start + 1, leg.end),
        stride: leg.stride(),
        note: notes(planned, move, marcher, leg).join("; "),
      })
    }
  }

  all
}

fn row_at(place: Point, hashes: Hashes) -> Row {
  Row {
    set: "",
    beats: "",
    stride: "",
    across: dots.side_to_side(place),
    back: dots.front_to_back(place, hashes),
    note: "",
  }
}

fn notes(planned: Drill, move: Move, marcher: Size, leg: Leg) -> List<Text> {
  var found = List<Text>()
  if move.routes[marcher].course is some(course) {
    if leg.start == 0 { found.push(name_role(course.role, planned.band)) }
  } else if leg.end < move.beats {
    found.push(if leg.from == leg.to { "wait" } else { "turn here" })
  }

  if move.long_strides.any(long => long.marcher == marcher and long.legs.has(leg)) {
    found.push("OVERLONG STRIDE")
  }

  for collision in move.collisions {
    if collision.first != marcher and collision.second != marcher { continue }
    other = if collision.first == marcher { collision.second } else { collision.first }
    beats = collision.beats.filter(beat => leg.start < beat <= leg.end)
    if not beats.is_empty() {
      found.push(
        "COLLISION with {planned.band.marchers[other].label} on {report.name_beats(beats)}"
      )
    }
  }

  found
}

fn name_role(role: Role, band: Band) -> Text {
  match role {
    :slide => "slide"
    :rotate => "rotate"
    :lead => "lead"
    :follow(ahead) => "follow {band.marchers[ahead].label}"
  }
}

// All the cards as plain text.
pub fn write(planned: Drill) -> Text {
  var out = "{planned.settings.title}\n{key}\n"
  for i, marcher in planned.band.marchers {
    out.add("\n{marcher.title()}, {planned.band.sections[marcher.section].name}\n")
    out.add(unicode.format_table(([headings] + rows(planned, i)).map(row => row.cells()), []))
  }

  out
}
