import random
import ./samples { Design, Stride, all_orders, at }
import ./script

// Two sections that are scattered over a small part of the field, and then form one shape. The seed
// picks where they start.
data Gathering {
  trumpets: Int where 2 <= it <= 5,
  drums: Int where 2 <= it <= 4,
  shape: Outline,
  stride: Stride,
  drum_stride: Stride?,
  has_pin: Bool,
  seed: u16,
}

// Each has a spot at 0,10.
table Outline | text: Str {
  line        | "line 0,10 to 16,22"
  corner      | "line 0,10 to 0,22 to 16,22"
  ring        | "circle 0,18 radius 8"
}

fn Gathering.move(self, beats: Int) -> Move {
  var rng = random.new(@seed), grid = List.filled_by(17 * 17, i => at(i % 17 - 4, 8 + i / 17))
  rng.shuffle(edit grid)
  solos: List<Text> = List.filled_by(@trumpets + @drums, i => {
    label: Text = if i < @trumpets { "T{i + 1}" } else { "D{i - @trumpets + 1}" }
    "solo {label} at {grid[i].coordinates()}"
  })

  drum_limit: Text = if @drum_stride is some(limit) {
    "stride {F64(limit) / 10.0} to 5 for D"
  } else {
    ""
  }

  // So small a clearance leaves little to dodge, which keeps this quick.
  text = """
    clearance 0.01
    stride {F64(@stride) / 10.0} to 5
    section T {@trumpets} Trumpets
    section D {@drums} Drums
    {drum_limit}
    start Scatter
    {solos.join("\n")}
    move {beats} to Shape
    {@shape.text}
    {if @has_pin { "pin T1 at 0,10" } else { "" }}
    """
  plan(script.read(text)).moves[0]
}

fn squared_trips(origins: [Point], spots: [Point]) -> List<Int> {
  List.filled_by(
    origins.size,
    i => (origins[i].x - spots[i].x).pow(2) + (origins[i].y - spots[i].y).pow(2),
  )
}

test "a section shares out its spots with no overlong stride if it can, and the least walking" (
  gathering: Gathering,
) {
  // In one beat, hardly anyone can reach a spot, and in 40 everyone can reach any.
  unhurried = gathering.move(40).routes
  sections = [
    (Int(gathering.has_pin), gathering.trumpets, gathering.stride),
    (gathering.trumpets, unhurried.size, gathering.drum_stride else gathering.stride),
  ]
  for beats in 1..=20 {
    move = gathering.move(beats)
    for (first, end, limit) in sections {
      origins = unhurried[first..end].map(route => route.from)
      usual = unhurried[first..end].map(route => route.to)
      chosen = move.places()[first..end]
      ways = all_orders(usual)
      expect ways.has(chosen)

      // Five yards is 800 hundredths of a step, and the limit is in tenths.
      marchable = ways.filter(
        way => squared_trips(origins, way)
          .all(trip => trip * limit.pow(2) <= (800 * 10 * beats).pow(2))
      )
      if marchable.is_empty() {
        expect chosen == usual
        continue
      }

      expect not move.long_strides.any(long => first <= long.marcher < end)
      expect squared_trips(origins, chosen).sum()
        == marchable.map(way => squared_trips(origins, way).sum()).min()
      if marchable.has(usual) { expect chosen == usual }
    }
  }
}

test "in any show, just the legs beyond a marcher's own limit are listed, and none is a detour" (
  design: Design,
) {
  planned = plan(script.read(each(design.texts())))
  for move in planned.moves {
    for marcher, route in move.routes {
      limit = design.section_strides[planned.band.marchers[marcher].section] else design.stride
      overlong = route.legs().filter(leg => leg.to_five() is some(tenths) and tenths < limit)
      expect move.long_strides.filter(long => long.marcher == marcher).flat_map(long => long.legs)
        == overlong
      expect overlong.is_empty() or (route.delay == 0 and route.bend is none)
    }
  }
}

test "someone at their section's limit leaves the dodging to the other, or else they collide" {
  (sections, bent) = each(("D", [true, false]), ("T", [false, true]), ("T D", [false, false]))
  show = """
    section T 1 Trumpet
    section D 1 Drum
    stride 8 to 5 for {sections}
    start A
      solo T1 at 0,10
      solo D1 at 8,10
    move 8 to B
      solo T1 at 8,10
      solo D1 at 0,10
    """
  move = plan(script.read(show)).moves[0]
  expect move.routes.map(route => route.bend is not none) == bent
  expect move.long_strides.is_empty() and move.collisions.is_empty() == bent.has(true)
}

test "however hurried a show is, everyone stands on their own shapes" (design: Design) {
  drawn = script.read(design.text())
  for i, move in plan(drawn).moves {
    formation = drawn.cues[i].to else continue
    for pool in formation.pools {
      expect pool.marchers.all(marcher => pool.chain.spots.has(move.routes[marcher].to))
    }
  }
}

test "in any show, people in a maneuver keep their checkpoints, and only they have any" (
  design: Design,
) {
  drawn = script.read(design.text(has_maneuvers: true))
  for i, move in plan(drawn).moves {
    formation = drawn.cues[i].to else continue
    from = move.routes.map(route => route.from)
    alone =
      formation.squads.flat_map(squad => maneuvers.routes([squad], from, move.beats, drawn.band))
    expect move.routes.count(route => route.course is not none) == alone.size
    for (marcher, route) in alone {
      track = move.routes[marcher].track()
      expect route.course is some(course)
        and course.checkpoints.all(each => track[each.beat] == each.at)
    }

    for pool in formation.pools {
      expect pool.marchers.all(marcher => pool.chain.spots.has(move.routes[marcher].to))
    }
  }
}
