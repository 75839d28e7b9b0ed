import ./hazards
import ./samples { Design, read_beats }
import ./script

// Reads "2.5 inside" or "on" as hundredths of a step, counting the `negative` direction down.
fn paces(words: Str, negative: Str) -> Int {
  if words == "on" { return 0 }
  (number, some(direction)) = words.cut(' ') else panic("no direction")
  length =
    ((number.to_float() else panic("no distance")) * 100.0).round().to_int() else panic("too far")
  if direction == negative { -length } else { length }
}

// Finds a row's place as a marcher would, from its words alone.
fn pace_out(row: Row, hashes: Hashes) -> (Int, Int) {
  (back, some(landmark)) = row.back.cut_text(" the ") else panic("no landmark")
  landmark_steps = match landmark {
    "front sideline" => 0
    "front hash" => if hashes == :college { 32 } else { 28 }
    "back hash" => if hashes == :college { 52 } else { 56 }
    "back sideline" => 84
    else => panic("no such landmark")
  }

  y = landmark_steps * 100 + paces(back, "in front of")
  if row.across == "On the 50" { return (0, y) }

  (side, some(rest)) = row.across.cut_text(": ") else panic("no side")
  (across, some(line)) = rest.cut_text(" the ") else panic("no yard line")
  yards = if line == "goal line" { 0 } else { line.to_int() else panic("no such line") }
  from_the_50 = (50 - yards) * 160 + paces(across, "inside")
  (if side == "Side 1" { -from_the_50 } else { from_the_50 }, y)
}

test "the words for any place lead back to it" (place: Point, hashes: Hashes) {
  expect pace_out(row_at(place, hashes), hashes) == (place.x, place.y)
}

test "following a card puts each marcher where the plan has them, on every row's last beat" {
  planned = drill.plan(script.read(samples.harvest))
  for marcher in 0..planned.band.marchers.size {
    card = rows(planned, marcher)
    start = planned.moves[0].routes[marcher].from
    expect pace_out(card[0], :high_school) == (start.x, start.y)

    var move = -1
    for row in card[1..] {
      if row.set != "" {
        move += 1
        expect row.set == "{move + 2} {planned.moves[move].name}"
      }

      beat = read_beats(row.beats).last() else panic("no beat")
      place = planned.moves[move].routes[marcher].at(beat)
      expect pace_out(row, :high_school) == (place.x, place.y)
    }

    expect move == planned.moves.size - 1
  }
}

test "a card measures from the hashes that the show names" {
  (hashes, front, back) = each(
    ("college", "on the front hash", "on the back hash"),
    ("high school", "4 behind the front hash", "4 in front of the back hash"),
  )
  show =
    "hashes {hashes}\nsection T 1 Tuba\nstart A\nsolo T1 at 0,32\nmove 20 to B\nsolo T1 at 0,52"
  expect rows(drill.plan(script.read(show)), 0).map(row => row.back) == [front, back]
}

// Where a marcher is on each beat of each move, if they take even strides from each row to the
// next.
fn march(card: [Row], hashes: Hashes) -> List<List<(F64, F64)>> {
  var (x, y) = pace_out(card[0], hashes)
  var moves = List<List<(F64, F64)>>()
  for row in card[1..] {
    if row.set != "" { moves.push([(F64(x), F64(y))]) }
    beats = read_beats(row.beats).size
    (to_x, to_y) = pace_out(row, hashes)
    for beat in 1..=beats {
      done = F64(beat) / F64(beats)
      moves[moves.size - 1].push((F64(x) + F64(to_x - x) * done, F64(y) + F64(to_y - y) * done))
    }

    (x, y) = (to_x, to_y)
  }

  moves
}

test "in any show, following a card keeps its marcher on their track" (design: Design) {
  planned = drill.plan(script.read(each(design.texts())))
  for marcher in 0..planned.band.marchers.size {
    marched = march(rows(planned, marcher), design.hashes)
    expect marched.map(places => places.size - 1) == design.cues().map(cue => Int(cue.beats))
    for i, move in planned.moves {
      for beat, place in move.routes[marcher].track() {
        (x, y) = marched[i][beat]
        expect (x - F64(place.x)).abs() < 1.0 and (y - F64(place.y)).abs() < 1.0
      }
    }
  }
}

test "in any show, each card has its marcher's section and names every set" (design: Design) {
  planned = drill.plan(script.read(each(design.texts())))
  printed = write(planned).split_text("\n\n").list()[1..]
  var owners = List<Text>()
  for i, (letter, name) in [("T", "Trumpets"), ("D", "Drums"), ("S", "Sousas")] {
    for number in 1..=design.sections[i] { owners.push("{letter}{number}, {name}") }
  }

  expect printed.map(card => copy card.lines()[0]) == owners

  var sets: List<Text> = ["1 Opening"]
  for i, cue in design.cues() {
    sets.push(if cue.to is none { "{i + 2} Hold" } else { "{i + 2} Picture {i}" })
  }

  for card in printed {
    expect card.lines()[2..].map(line => copy line.cut_text("  ").0).filter(set => set != "")
      == sets
  }
}

// The warnings on a card, with a collision given once for each beat, as in "set 2, beat 3: T1".
fn warnings(card: [Row]) -> List<Text> {
  var found = List<Text>(), set = 1
  for row in card[1..] {
    if row.set != "" { set += 1 }
    for note in row.note.split_text("; ") {
      if note == "OVERLONG STRIDE" { found.push("set {set}, beats {row.beats}: overlong") }
      (other, some(ranges)) =
        (note.strip_prefix("COLLISION with ") else "").cut_text(" on ") else continue
      for beat in read_beats(ranges) { found.push("set {set}, beat {beat}: {other}") }
    }
  }

  found
}

test "in any show, a card warns of its marcher's hazards, and nobody else's" (design: Design) {
  planned = drill.plan(script.read(each(design.texts())))
  labels = planned.band.marchers.map(marcher => marcher.label)
  var expected = List.filled(labels.size, List<Text>())
  for i, move in planned.moves {
    for long in move.long_strides {
      for leg in long.legs {
        beats = route.beat_range(leg.start + 1, leg.end)
        expected[long.marcher].push("set {i + 2}, beats {beats}: overlong")
      }
    }

    for collision in move.collisions {
      for beat in collision.beats {
        expected[collision.first].push("set {i + 2}, beat {beat}: {labels[collision.second]}")
        expected[collision.second].push("set {i + 2}, beat {beat}: {labels[collision.first]}")
      }
    }
  }

  for marcher in 0..labels.size {
    expect warnings(rows(planned, marcher)).sorted() == expected[marcher].sorted()
  }
}

test "a collision that spans a turn is shared out between the two rows" {
  planned = drill.plan(script.read("section T 2 Tubas\nstart A\nline 0,0 to 4,0\nhold 8"))
  bent = route.Route {
    ..planned.moves[0].routes[0],
    bend: route.Bend { at: samples.at(2, 2), beat: 4 },
  }

  collisions = [hazards.Collision { first: 0, second: 1, beats: [4, 5, 6] }]
  move = Move { ..planned.moves[0], collisions }
  expect bent.legs().map(leg => notes(planned, move, 0, leg).join("; "))
    == ["turn here; COLLISION with T2 on beat 4", "COLLISION with T2 on beats 5-6"]
}

test "a card gives the turns and the warnings" {
  show = """
    section T 2 Trumpets
    marcher T1 Ada
    start Line
      line 0,28 to 8,28
    move 8 to Swap
      solo T1 at 8,28
      solo T2 at 0,28
    move 8 to Cross
      solo T1 at 0,32
      solo T2 at 8,32
    move 2 to Crash
      solo T1 at 8,32
      solo T2 at 0,32
    """
  expect write(drill.plan(script.read(show))) == """
    Drill
    Distances are in 8 to 5 steps. Side 1 is the audience's left, and inside is toward the 50.

    T1 (Ada), Trumpets
    Set      Beats  Stride    Side to side              Front to back               Note
    1 Line                    On the 50                 on the front hash
    2 Swap   1-4    7.1 to 5  Side 2: 4 outside the 50  2 behind the front hash     turn here
             5-8    7.1 to 5  Side 2: on the 45         on the front hash
    3 Cross  1-4    6.3 to 5  Side 2: 3 outside the 50  0.25 behind the front hash  turn here
             5-8    6.6 to 5  On the 50                 4 behind the front hash
    4 Crash  1-2    2 to 5    Side 2: on the 45         4 behind the front hash     OVERLONG STRIDE; COLLISION with T2 on beats 1-2

    T2, Trumpets
    Set      Beats  Stride    Side to side       Front to back            Note
    1 Line                    Side 2: on the 45  on the front hash
    2 Swap   1-8    8 to 5    On the 50          on the front hash
    3 Cross  1-8    7.1 to 5  Side 2: on the 45  4 behind the front hash
    4 Crash  1-2    2 to 5    On the 50          4 behind the front hash  OVERLONG STRIDE; COLLISION with T1 on beats 1-2

    """
}

test "a delayed marcher is told to mark time, and then to take longer strides" {
  show = "section T 2 Tubas\nstart A\nsolo T1 at 0,4\nsolo T2 at 4,0\nmove 8 to B\nsolo T1 at 8,4\nsolo T2 at 4,8"
  card = rows(drill.plan(script.read(show)), 0)
  expect card[1..].map(row => (row.beats, row.stride, row.note))
    == [("1-3", "mark time", "wait"), ("4-8", "5 to 5", "")]
}

test "a maneuver is named on its first row, and its checkpoints have no note" {
  show = """
    section T 3 Tubas
    marcher T3 Ada
    start A
      line 0,20 to 8,20
    move 4 to Still
      slide 0,0
    move 4 to Nudge
      rotate 2 about 0,20 every 1
    move 4 to Snake
      follow T3 to 16,20.25
    """
  planned = drill.plan(script.read(show))
  expect rows(planned, 1)[1..].map(row => (row.beats, row.stride, row.note)) == [
    ("1-4", "mark time", "slide"),
    ("1-3", "mark time", "rotate"),
    ("4", "32 to 5", ""),
    ("1-2", "4 to 5", "follow T3; OVERLONG STRIDE"),
    ("3-4", "4 to 5", "OVERLONG STRIDE"),
  ]
  expect rows(planned, 2).map(row => row.note).has("lead; OVERLONG STRIDE")
}
