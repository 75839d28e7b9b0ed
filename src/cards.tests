import ./samples
import ./script

// Reads "2.5 inside" or "on" as hundredths of a step, counting the `negative` direction down.
fn paces(words: Str, negative: Str) -> Int {
  if words == "on" { return 0 }
  (number, some(direction)) = words.cut(' ') else panic("no direction")
  length =
    ((number.to_float() else panic("no distance")) * 100.0).round().to_int() else panic("too far")
  if direction == negative { -length } else { length }
}

// Finds a row's place as a marcher would, from its words alone.
fn pace_out(row: Row, hashes: Hashes) -> (Int, Int) {
  (back, some(landmark)) = row.back.cut_text(" the ") else panic("no landmark")
  landmark_steps = match landmark {
    "front sideline" => 0
    "front hash" => if hashes == :college { 32 } else { 28 }
    "back hash" => if hashes == :college { 52 } else { 56 }
    "back sideline" => 84
    else => panic("no such landmark")
  }

  y = landmark_steps * 100 + paces(back, "in front of")
  if row.across == "On the 50" { return (0, y) }

  (side, some(rest)) = row.across.cut_text(": ") else panic("no side")
  (across, some(line)) = rest.cut_text(" the ") else panic("no yard line")
  yards = if line == "goal line" { 0 } else { line.to_int() else panic("no such line") }
  from_the_50 = (50 - yards) * 160 + paces(across, "inside")
  (if side == "Side 1" { -from_the_50 } else { from_the_50 }, y)
}

test "the words for any place lead back to it" (place: Point, hashes: Hashes) {
  expect pace_out(row_at(place, hashes), hashes) == (place.x, place.y)
}

test "following a card puts each marcher where the plan has them, on every row's last beat" {
  planned = drill.plan(script.read(samples.harvest))
  for marcher in 0..planned.band.marchers.size {
    card = rows(planned, marcher)
    start = planned.moves[0].routes[marcher].from
    expect pace_out(card[0], :high_school) == (start.x, start.y)

    var move = -1
    for row in card[1..] {
      if row.set != "" { move += 1 }
      beat = row.beats.split('-').last()?.to_int() else panic("no beat")
      place = planned.moves[move].routes[marcher].at(beat)
      expect pace_out(row, :high_school) == (place.x, place.y)
    }

    expect move == planned.moves.size - 1
  }
}

test "a card gives the turns and the warnings" {
  show = """
    section T 2 Trumpets
    marcher T1 Ada
    start Line
      line 0,28 to 8,28
    move 8 to Swap
      solo T1 at 8,28
      solo T2 at 0,28
    move 8 to Cross
      solo T1 at 0,32
      solo T2 at 8,32
    move 2 to Crash
      solo T1 at 8,32
      solo T2 at 0,32
    """
  expect write(drill.plan(script.read(show))) == """
    Drill
    Distances are in 8 to 5 steps. Side 1 is the audience's left, and inside is toward the 50.

    T1 (Ada), Trumpets
    Set      Beats  Stride    Side to side              Front to back               Note
    1 Line                    On the 50                 on the front hash
    2 Swap   1-4    7.1 to 5  Side 2: 4 outside the 50  2 behind the front hash     turn here
             5-8    7.1 to 5  Side 2: on the 45         on the front hash
    3 Cross  1-4    6.3 to 5  Side 2: 3 outside the 50  0.25 behind the front hash  turn here
             5-8    6.6 to 5  On the 50                 4 behind the front hash
    4 Crash  1-2    2 to 5    Side 2: on the 45         4 behind the front hash     OVERLONG STRIDE; COLLISION with T2 on beats 1-2

    T2, Trumpets
    Set      Beats  Stride    Side to side       Front to back            Note
    1 Line                    Side 2: on the 45  on the front hash
    2 Swap   1-8    8 to 5    On the 50          on the front hash
    3 Cross  1-8    7.1 to 5  Side 2: on the 45  4 behind the front hash
    4 Crash  1-2    2 to 5    On the 50          4 behind the front hash  OVERLONG STRIDE; COLLISION with T1 on beats 1-2

    """
}

test "a delayed marcher is told to mark time, and then to take longer strides" {
  show = "section T 2 Tubas\nstart A\nsolo T1 at 0,4\nsolo T2 at 4,0\nmove 8 to B\nsolo T1 at 8,4\nsolo T2 at 4,8"
  card = rows(drill.plan(script.read(show)), 0)
  expect card[1..].map(row => (row.beats, row.stride, row.note))
    == [("1-3", "mark time", "wait"), ("4-8", "5 to 5", "")]
}
