import ./drill { Drill }
import ./samples { at }
import ./script

// T1 to T3 stand at 0,20, 4,20 and 8,20, and D1 and D2 at 0,40 and 4,40. The move is on line 6.
const opening = """
  section T 3 Trumpets
  section D 2 Drums
  start A
  line 0,20 to 8,20 for T
  line 0,40 to 4,40 for D

  """

fn planned(move: Str, beats: Int = 8) -> Drill {
  drill.plan(script.read("{opening}move {beats} to B\n{move}"))
}

fn ends(show: Drill) -> Text {
  show.moves[show.moves.size - 1].places().map(place => place.coordinates()).join(" ")
}

fn mistake(move: Str, beats: Int = 8) -> Text {
  _ = planned(move, beats) catch e { return "{e.line}: {e.message}" }
  "accepted"
}

test "a slide moves everyone alike, and the next move starts from there" {
  expect ends(planned("slide 8,-4")) == "8,16 12,16 16,16 8,36 12,36"
  expect ends(planned("slide 0,0")) == "0,20 4,20 8,20 0,40 4,40"
  expect ends(planned("slide 8,-4\nhold 2\nmove 4 to C\nslide -1,0"))
    == "7,16 11,16 15,16 7,36 11,36"
}

test "a slide's distances are rounded first, so that the picture keeps its shape" {
  expect ends(planned("slide -4.125,0.1")) == "-4.25,20 -0.25,20 3.75,20 -4.25,40 -0.25,40"
}

test "a maneuver gets its sections or everyone else, but no soloist" {
  expect ends(planned("slide 0,1\nslide 0,2 for D")) == "0,21 4,21 8,21 0,42 4,42"
  expect ends(planned("slide 0,1\nline 0,44 to 6,44 for D")) == "0,21 4,21 8,21 0,44 6,44"
  expect ends(planned("line 0,24 to 6,24\nslide 0,2 for D")) == "0,24 3,24 6,24 0,42 4,42"
  expect ends(planned("slide 0,1 for D T\nsolo T2 at 4,14")) == "0,21 4,14 8,21 0,41 4,41"
}

test "nobody in a slide is swapped to avoid an overlong stride" {
  // Swapping would leave two of the three where they are.
  show = planned("slide 4,0 for T\nslide 0,0", beats: 2)
  expect ends(show) == "4,20 8,20 12,20 0,40 4,40"
  expect show.moves[0].long_strides.map(long => long.marcher) == [0, 1, 2]
}

test "a soloist dodges a maneuver" {
  move = planned("slide 0,4\nsolo T1 at 12,24", beats: 16).moves[0]
  expect move.collisions == []
  expect move.routes[0].delay > 0 or move.routes[0].bend is not none
}

test "a slide that's malformed or out of place is refused" {
  expect mistake(each("slide", "slide 1,1 2,2", "slide 1,1 for", "slide 1,1 every 2"))
    == "7: write this as in: slide 8,-4 for T M"
  expect mistake("slide 8") == "7: '8' isn't a pair of distances such as 8,-4"
  expect mistake("slide 8,x") == "7: 'x' isn't a number of steps"
  expect mistake("slide 1,1 for X") == "7: there's no section X"
  expect mistake("slide 1,1\nhold 4\nslide 1,1").starts_with("9: a hold can't be drawn on")
  expect script.read("{opening}slide 1,1 for T\nhold 4") fails Mistake {
    line: 6,
    message: "a maneuver can't be in the start; begin a 'move' first",
  }
}

test "a maneuver that gets nobody is refused" {
  expect mistake("slide 1,1 for T D\nslide 2,2") == "8: this maneuver gets nobody"
  expect mistake("slide 1,1\nslide 2,2 for D\nsolo D1 at 0,0\nsolo D2 at 4,0")
    == "8: this maneuver gets nobody"
  expect mistake("slide 1,1 for T") == "6: this formation has no shape for Drums"
}

test "a section with a maneuver can't have another, or shapes" {
  (first, second) = each(
    ("slide 1,1", "slide 1,1"),
    ("slide 1,1", "line 0,0 to 8,0"),
    ("line 0,0 to 8,0", "slide 1,1"),
  )
  (firsts, seconds) = each(("", ""), ("for T", "for T"), ("for T D", "for D"))
  expect mistake("{first} {firsts}\n{second} {seconds}")
    == "8: this is for the same people as line 7, but a section in a maneuver can't have another, or shapes"
}

test "the first marcher in the band who would leave the field is named" {
  expect mistake("slide 88,-20") == "accepted"
  expect mistake("slide 92,0") == "7: T3 would leave the field"
  expect mistake("slide 0,50 for D\nslide 92.25,0 for T") == "8: T2 would leave the field"
  expect mistake("slide {each("1e300", "-1e18", "193")},0") == "7: T1 would leave the field"
}

test "two people can't end at one place" {
  others = each("line 4,40 to 4,44", "solo D1 at 0,0\nsolo D2 at 4,40")
  expect mistake("slide 4,20 for T\n{others}") == "6: T1 and someone else would both end at 4,40"
  expect mistake("slide 4,20 for T\nslide 0,0") == "6: D2 and someone else would both end at 4,40"
}

test "a pin has to name the place where the maneuver ends" {
  expect planned("slide 0,8\npin T2 at 4,28").moves[0].places()[1] == at(4, 28)
  expect mistake("slide 0,8\npin T2 at {each("0,28", "4,20", "50,50")}")
    == "8: T2 ends this move at 4,28"
}

// The sections that are split after the last move, each with its number of groups.
fn splits(moves: Str) -> List<(Text, Int)> {
  show = planned(moves)
  show.moves[show.moves.size - 1].census.splits.map(
    split => (show.band.sections[split.section].letters, split.groups)
  )
}

test "a section in a maneuver keeps the hop of the shapes that it last stood on" {
  wide = "line -20,20 to 20,20 for T\nslide 0,0\nhold 2\nmove 8 to C\nslide 0,2"
  expect splits("{wide}\nmove 8 to D\nslide 0,2") == []

  // The trumpets may be 20.5 steps apart, but the drums in the same maneuver may not.
  expect splits("{wide}\nsolo T3 at 20.5,22\nsolo D2 at 12,42\nmove 8 to D\nslide 0,0")
    == [("D", 2)]
  expect splits("{wide}\nsolo T3 at 20.75,22\nmove 8 to D\nslide 0,0") == [("T", 2)]

  // Soloists stand on no shapes, so they leave the hop as it was. Narrower shapes replace it.
  apart = "move 8 to D\nslide 0,0 for D\nsolo T1 at 0,0\nsolo T2 at 20,0\nsolo T3 at 40,0"
  narrow = "move 8 to N\nline 0,20 to 8,20 for T\nslide 0,0"
  expect splits("{wide}\n{apart}\nmove 8 to E\nslide 0,0") == []
  expect splits("{wide}\n{narrow}\n{apart}\nmove 8 to E\nslide 0,0") == [("T", 3)]
}

test "a section that has never stood on shapes has a hop of five yards" {
  (x, count) = each(("8", 0), ("8.25", 1))
  text = "section T 2 Tubas\nstart A\nsolo T1 at 0,0\nsolo T2 at {x},0\nmove 4 to B\nslide 0,4"
  expect drill.plan(script.read(text)).moves[0].census.splits.size == count
}

test "splits are listed in the order written, and a soloist doesn't count" {
  stray = "slide 0,0\nsolo D2 at 30,40"
  expect splits(stray) == []
  expect splits("{stray}\nsolo T1 at 0,0\nmove 8 to C\nslide 0,0 for D\nslide 0,0 for T")
    == [("D", 2), ("T", 2)]
  expect splits("{stray}\nsolo T1 at 0,0\nmove 8 to C\nslide 0,0\nslide 0,0 for D")
    == [("D", 2), ("T", 2)]
}

// One marcher's checkpoints in the first move, such as "4:2,20 8:4,20".
fn checkpoints(show: Drill, marcher: Size) -> Text {
  course = show.moves[0].routes[marcher].course else panic("the marcher has no course")
  course.checkpoints.map(each => "{each.beat}:{each.at.coordinates()}").join(" ")
}

fn rotated(rotation: Str, beats: Int, marcher: Size = 2) -> Text {
  checkpoints(planned("rotate {rotation} for T\nslide 0,0", beats), marcher)
}

test "a rotation has a checkpoint on every fourth beat, or as it says, and on the last" {
  expect rotated("90 about 4,20", 8) == "4:6.75,22.75 8:4,24"
  expect rotated("-90 about 4,20", 9) == "4:7,17.5 8:4.75,16 9:4,16"
  expect rotated("90 about 4,20 every 3", 9) == "3:7.5,22 6:6,23.5 9:4,24"
  expect rotated("360 about 4,20 every 1", 8)
    == "1:6.75,22.75 2:4,24 3:1.25,22.75 4:0,20 5:1.25,17.25 6:4,16 7:6.75,17.25 8:8,20"
}

test "a checkpoint is dropped if the next is at the same place" {
  expect rotated("90 about 4,20", 16, marcher: 1) == "16:4,20"

  // The first is kept although it's where the marcher already stands.
  expect rotated("4 about 4,20 every 1", 8) == "3:8,20 8:8,20.25"
}

test "a place that's exactly halfway between quarter steps is rounded away from 0" {
  // These end at 0.375, -0.375 and -0.125 across, though a float's cosine of 120 degrees isn't
  // quite -0.5.
  expect rotated("120 about 0.25,20", 12, marcher: 0).ends_with("12:0.5,19.75")
  expect rotated("240 about -0.25,20", 24, marcher: 0).ends_with("24:-0.5,19.75")
  expect rotated("300 about -0.25,20", 28, marcher: 0).ends_with("28:-0.25,19.75")
}

test "a rotation may turn 45 degrees between checkpoint beats, and no more" {
  (most, spacing, beats) = each((90, "", 8), (45, "", 3), (45, "every 99", 16), (135, "every 3", 9))
  sign = each("", "-")
  expect mistake("rotate {sign}{most} about 4,30 {spacing}", beats) == "accepted"
  expect mistake("rotate {sign}{most + 1} about 4,30 {spacing}", beats)
    .starts_with("7: this turns more than 45 degrees between checkpoints")
}

test "a rotation that's malformed is refused" {
  expect mistake("rotate {each("90", "90 0,0", "90 about 0,0 every", "90 every 2 about 0,0")}")
    .starts_with("7: write this as in: rotate")
  degrees = each("0", "361", "-361", "22.5")
  expect mistake("rotate {degrees} about 0,20").starts_with("7: '{degrees}' isn't a whole number")
  expect mistake("rotate 9 about 0,20 every 0") == "7: '0' isn't a whole number from 1 to 65535"
  expect mistake("rotate 9 about 0,20 for T every 2") == "7: there's no section every"
  expect mistake("rotate 9 about 0,-1").starts_with("7: 0,-1 is off the field")
}

test "a rotation that ends on the field is refused if it leaves on the way" {
  expect mistake("rotate 360 about 0,20 every 1", beats: 64) == "7: D2 would leave the field"

  // D2's circle only crosses the sideline between these checkpoints, where the legs cut inside it.
  expect mistake("rotate 360 about 0,20", beats: 64) == "accepted"
}

fn followed(path: Str, beats: Int = 8) -> Drill { planned("follow {path} for T\nslide 0,0", beats) }

test "followers march as far as the leader, through the old places and then along the path" {
  show = followed("T3 to 8,26 to 10,26")
  expect checkpoints(show, 2) == "2:8,22 4:8,24 6:8,26 8:10,26"
  expect checkpoints(show, 1) == "2:6,20 4:8,20 6:8,22 8:8,24"
  expect checkpoints(show, 0) == "2:2,20 4:4,20 6:6,20 8:8,20"
  expect checkpoints(followed("T3 to 8,26 to 10,26 every 5"), 1) == "5:8,21 8:8,24"
}

test "a leader's path may begin with an arc, and is paced along the curve" {
  show = followed("T3 through 12,24 to 8,28 every 4", beats: 16)
  expect checkpoints(show, 2) == "4:10.75,21.25 8:12,24 12:10.75,26.75 16:8,28"
  expect checkpoints(show, 0) == "4:3.25,20 8:6.25,20 12:9.5,20.25 16:11.75,22.25"
}

test "next in the file is the nearest to the last one chosen, and a tie goes to the first" {
  // T1 and T3 are as near to T2, and D2 is nearer than D1 to T3.
  roles = planned("follow T2 to 4,10").moves[0].routes.filter_map(route => route.course?.role)
  expect roles == [:follow(1), :lead, :follow(0), :follow(4), :follow(2)]
}

test "a leader may be alone, or come back to where they began" {
  show = followed("T3 to 11,20 to 8,20")
  expect checkpoints(show, 2) == "2:9.5,20 4:11,20 6:9.5,20 8:8,20"
  expect ends(planned("follow D2 to 4,44 for D\nsolo D1 at 0,40\nslide 0,0"))
    == "0,20 4,20 8,20 0,40 4,44"
}

test "a follow that's malformed is refused" {
  expect mistake("follow T1 {each("", "to", "4,4", "through 4,4", "to 4,4 8,8", "every 2")}")
    .starts_with("7: write this as in: follow")
  expect mistake("follow T9 to 4,4") == "7: there's no marcher T9"
  expect mistake("follow T1 to 4,4 to 4,4") == "7: the line to 4,4 has no length"
  expect mistake("follow T1 to 0,20").starts_with("7: the line to 0,20 has no length")
  expect mistake("follow T1 through 0,10 to 0,4").ends_with("aren't in a straight line")
}

test "a leader has to be one of the maneuver's people" {
  move = each("follow T1 to 0,4 for D\nslide 0,0", "follow T1 to 0,4\nsolo T1 at 0,8")
  expect mistake(move) == "7: T1 isn't one of this maneuver's people, so can't lead it"
}

test "a follow can't swing off the field, or end two people at one place" {
  expect mistake("follow T1 through 10,0 to 0,2", beats: 64) == "7: T1 would leave the field"
  expect mistake("follow T3 to 12,20 to 10,20 for T\nslide 0,0")
    == "6: T3 and someone else would both end at 10,20"
}

const parade: Str = embed "../examples/parade.drill"

test "the example of maneuvers is clean" { expect drill.plan(script.read(parade)).is_clean() }
