// These tests run the real main on a simulated machine.
import server/scenarios { CommandResult, read_file, run_command, write_file }
import ./samples

// Runs a scene on a machine that has this text in the file "show".
fn with_show(show: Str, scene: fn()) {
  files: List<(Str, [u8])> = [("show", show)]
  scenarios.run(main, autostart: false, files: files, scene)
}

// Expects the whole report of a show, and its exit code. `sets` is what it says of the sets.
fn expect_report(
  show: Str,
  totals: Str,
  sets: Str,
  collisions: Int = 0,
  overlong: Int = 0,
  title: Str = "Drill",
) {
  pairs = collisions.with_noun("collision", "collisions")
  strides = overlong.with_noun("overlong stride", "overlong strides")
  with_show(show, () => {
    expect run_command("show") == CommandResult {
      exit_code: if collisions + overlong == 0 { 0 } else { 1 },
      stdout: "{title}: {totals}\n\n{sets}\n\n{pairs} and {strides} remain.\n",
    }
  })
}

// Expects a mistake, which exits with 2 and saves nothing.
fn expect_refusal(show: Str, message: Str) {
  with_show(show, () => {
    refusal = CommandResult { exit_code: 2, stderr: "drill: {message}\n" }
    expect run_command("show") == refusal
    expect run_command("show -o plans") == refusal
    for output in Output.all { expect read_file("plans/{output.file}") is none }
  })
}

const clean = """
  title Forward
  section T 2 Trumpets
  marcher T1 Ada
  start Front
    line -10,28 to 0,28
  move 8 to Back
    line -10,36 to 0,36
  hold 1
  """

// The two swap places too fast to go around each other, and then end up on spots that are too
// close.
const troubled = """
  section T 2 Trumpets
  marcher T1 Ada
  start Line
    line 0,10 to 9,10
  move 3 to Swap
    line 0,10 to 9,10
    pin T1 at 9,10
  move 8 to Huddle
    line 0,10 to 0.75,10
  """

test "a clean drill exits with 0" with scenarios {
  sets = "Set 1, Front\nSet 2, Back: 8 beats\nSet 3, Hold: 1 beat"
  expect_report(clean, "2 marchers, 3 sets, 9 beats", sets, title: "Forward")
}

test "what remains is listed with its people and beats, and exits with 1" with scenarios {
  sets = """
    Set 1, Line
    Set 2, Swap: 3 beats
      Collision: T1 (Ada) and T2 on beat 2
      Overlong stride: T1 (Ada) on beats 1-3, at 2.6 to 5
      Overlong stride: T2 on beats 1-3, at 2.6 to 5
    Set 3, Huddle: 8 beats
      Collision: T1 (Ada) and T2 on beat 8
    """
  expect_report(troubled, "2 marchers, 3 sets, 11 beats", sets, collisions: 2, overlong: 2)
}

test "a collision alone, or an overlong stride alone, exits with 1" with scenarios {
  (trouble, remaining) = each(
    ("move 8 to Huddle\nline 0,10 to 0.75,10", "1 collision and 0 overlong strides"),
    ("move 4 to Dash\nline 0,10 to 16,10", "0 collisions and 1 overlong stride"),
  )
  before = each("", "hold 4")
  with_show("section T 2 Tubas\nstart A\nline 0,10 to 9,10\n{before}\n{trouble}", () => {
    result = run_command("show")
    expect result.exit_code == 1
    expect result.stdout.ends_with("\n{remaining} remain.\n")
  })
}

test "a split section is listed, but isn't a failure" with scenarios {
  show = "section T 4 Tubas\nstart Pairs\nline 0,0 to 2,0\nline 20,0 to 22,0\nhold 4"
  sets = "Set 1, Pairs\n  Split section: Tubas, in 2 groups\nSet 2, Hold: 4 beats"
  expect_report(show, "4 marchers, 2 sets, 4 beats", sets)
}

test "nobody moves when a block is written again as files, or back to front" with scenarios {
  ranks: List<Text> = List.filled_by(5, i => "line -30,{20 + 4 * i} to 30,{20 + 4 * i}")
  files: List<Text> = List.filled_by(16, i => "line {4 * i - 30},20 to {4 * i - 30},36")
  (name, shapes) = each(("Files", files), ("Reversed", ranks.reversed()))
  show = """
    section F 12 Flutes
    section C 12 Clarinets
    section A 8 Saxes
    section T 16 Trumpets
    section M 8 Mellos
    section B 8 Bones
    section S 4 Sousas
    section D 12 Drums
    start Ranks
    {ranks.join("\n")}
    move 8 to {name}
    {shapes.join("\n")}
    """
  expect_report(show, "80 marchers, 2 sets, 8 beats", "Set 1, Ranks\nSet 2, {name}: 8 beats")
}

test "a block slides forward with its pin, while the drums slide sideways" with scenarios {
  show = """
    stride 8 to 5
    section F 4 Flutes
    section C 4 Clarinets
    section T 4 Trumpets
    section D 2 Drums
    start Ranks
      line -6,20 to 6,20
      line -6,24 to 6,24
      line -6,28 to 6,28
      line -2,40 to 2,40 for D
    move 8 to Forward
      line 2,12 to 2,20
      line -6,12 to -6,20
      line 6,12 to 6,20
      line -2,12 to -2,20
      line 6,40 to 10,40 for D
      pin F1 at -6,12
    """
  expect_report(show, "14 marchers, 2 sets, 8 beats", "Set 1, Ranks\nSet 2, Forward: 8 beats")
}

test "a picture that stays is rearranged if that brings a section together" with scenarios {
  show = """
    section F 2 Flutes
    section T 1 Trumpets
    start Apart
      line -8,20 to 0,28 to 8,20
      pin T1 at 0,28
    move 16 to Same
      line -8,20 to 0,28 to 8,20
    """
  sets = """
    Set 1, Apart
      Split section: Flutes, in 2 groups
    Set 2, Same: 16 beats, 1 bent and 0 delayed
    """
  expect_report(show, "3 marchers, 2 sets, 16 beats", sets)
}

fn two_tubas(beats: Int) -> Text {
  "section T 2 Tubas\nstart A\nline 0,10 to 10,10\nmove {beats} to B\nline 0,10 to 1,20\n"
}

test "two tubas swap spots to spare one an overlong stride" with scenarios {
  expect_report(two_tubas(8), "2 marchers, 2 sets, 8 beats", "Set 1, A\nSet 2, B: 8 beats")
}

test "a pin wins over a stride" with scenarios {
  sets = "Set 1, A\nSet 2, B: 8 beats\n  Overlong stride: T2 on beats 1-8, at 4.7 to 5"
  expect_report(two_tubas(8) + "pin T1 at 0,10", "2 marchers, 2 sets, 8 beats", sets, overlong: 1)
}

test "nobody swaps if there would still be an overlong stride" with scenarios {
  sets = "Set 1, A\nSet 2, B: 6 beats\n  Overlong stride: T2 on beats 1-6, at 3.5 to 5"
  expect_report(two_tubas(6), "2 marchers, 2 sets, 6 beats", sets, overlong: 1)
}

test "a show that can't be read exits with 2" with scenarios {
  expect_refusal("tempo fast", "show:1: 'fast' isn't a whole number from 1 to 65535")
}

test "a show that's missing exits with 2" with scenarios {
  with_show(clean, () => {
    expect run_command("missing")
      == CommandResult { exit_code: 2, stderr: "drill: missing: no such file or folder\n" }
  })
}

test "a second name or a second tempo exits with 2, and saves nothing" with scenarios {
  (setup, message) = each(
    ("section T 2 Tubas\nmarcher T1 Ada\nmarcher T1 Ben", "T1 already has a name, on line 2"),
    ("tempo 120\nsection T 2 Tubas\ntempo 120", "tempo is already set, on line 1"),
  )
  expect_refusal("{setup}\nstart A\nline 0,10 to 4,10\nhold 4\n", "show:3: {message}")
}

test "the files are saved, even if problems remain" with scenarios {
  with_show(troubled, () => {
    result = run_command("show -o plans/new")
    expect result.exit_code == 1
    expect read_file("plans/new/report.txt") == result.stdout
    expect read_file("plans/new/cards.txt")?.contains("T1 (Ada), Trumpets") == true
  })
}

test "each file holds the whole of what it's named for" with scenarios {
  planned = drill.plan(script.read(troubled))
  with_show(troubled, () => {
    _ = run_command("show -o plans")
    expect read_file("plans/cards.txt") == cards.write(planned)
    expect read_file("plans/cards.html") == printable.write(planned)
    expect read_file("plans/drill.svg") == animation.write(planned)
  })
}

test "the show is never overwritten" with scenarios {
  with_show(clean, () => {
    write_file("cards.txt", clean)
    expect run_command("cards.txt -o .") == CommandResult {
      exit_code: 2,
      stderr: "drill: saving in that folder would overwrite the show\n",
    }

    expect read_file("cards.txt") == clean
  })
}

test "a folder that can't be made exits with 3" with scenarios {
  with_show(clean, () => {
    write_file("taken", "a file")
    expect run_command("show -o taken").exit_code == 3
  })
}

test "a slide goes straight through people who mark time" with scenarios {
  show = """
    section T 2 Trumpets
    section D 2 Drums
    start A
      line 0,20 to 4,20 for T
      line 0,24.5 to 8,24.5 for D
    move 8 to Through
      slide 0,8 for T
      slide 0,0
    """
  sets = "Set 1, A\nSet 2, Through: 8 beats\n  Collision: T1 and D1 on beats 4-6"
  expect_report(show, "4 marchers, 2 sets, 8 beats", sets, collisions: 1)
}

test "a pin that a slide doesn't keep exits with 2, and saves nothing" with scenarios {
  show = "section T 2 Tubas\nstart A\nline 0,10 to 4,10\nmove 8 to B\nslide 0,8\npin T1 at 4,18\n"
  expect_refusal(show, "show:6: T1 ends this move at 0,18")
}

test "a soloist who joins a slide from afar splits their section" with scenarios {
  show = """
    section T 3 Trumpets
    section D 3 Drums
    start Wide
      line -12,20 to 12,20 for T
      line 0,40 to 4,40 for D
    move 16 to Solo
      slide 0,-8
      solo D3 at 20,40
    move 8 to On
      slide 4,0
    hold 4
    """
  sets = """
    Set 1, Wide
    Set 2, Solo: 16 beats
    Set 3, On: 8 beats
      Split section: Drums, in 2 groups
    Set 4, Hold: 4 beats
    """
  expect_report(show, "6 marchers, 4 sets, 28 beats", sets)
}

test "a company front turns a quarter round in order, and then slides" with scenarios {
  show = """
    section F 10 Flutes
    section C 10 Clarinets
    section T 12 Trumpets
    section B 8 Trombones
    start Front
      line -39,42 to 39,42
    move 64 to Gate
      rotate 90 about 0,42
      pin F1 at 0,3
      pin C10 at 0,41
      pin B8 at 0,81
    move 8 to Over
      slide -8,0
      pin F1 at -8,3
    """
  sets = "Set 1, Front\nSet 2, Gate: 64 beats\nSet 3, Over: 8 beats"
  expect_report(show, "40 marchers, 3 sets, 72 beats", sets)
}

test "the outside of a gate has one overlong stride, over both its legs" with scenarios {
  show = """
    section T 4 Trumpets
    start A
      line 0,20 to 12,20
    move 8 to Gate
      rotate 90 about 0,20
    move 48 to Round
      rotate -360 about 0,20
      pin T4 at 0,32
    """
  sets = """
    Set 1, A
    Set 2, Gate: 8 beats
      Overlong stride: T4 on beats 1-8, at 3.4 to 5
    Set 3, Round: 48 beats
    """
  expect_report(show, "4 marchers, 3 sets, 56 beats", sets, overlong: 1)
}

test "a rotation that leaves the field exits with 2, and saves nothing" with scenarios {
  show = "section T 3 Trumpets\nstart A\nline -8,6 to 8,6\nmove 32 to Wheel\nrotate 180 about 0,6\n"
  expect_refusal(show, "show:5: T1 would leave the field")
}

test "one section follows a leader, while another rotates and a third takes a line" with scenarios {
  show = """
    section T 5 Trumpets
    section D 3 Drums
    section S 2 Sousaphones
    start A
      line 8,20 to 0,20 for T
      line -4,40 to 4,40 for D
      line 20,40 to 24,40 for S
    move 24 to B
      follow T1 to 12,20 to 12,12 through 16,8 to 20,12 for T
      rotate -180 about 0,40 every 2
      line 22,44 to 30,44 for S
      pin T1 at 20,12
      pin T2 at 19.5,10
      pin D1 at 4,40
    """
  expect_report(show, "10 marchers, 2 sets, 24 beats", "Set 1, A\nSet 2, B: 24 beats")
}

test "a file turns a corner, and then follows its other end back" with scenarios {
  show = """
    section T 4 Trumpets
    start A
      line 6,20 to 0,20
    move 8 to Corner
      follow T1 to 10,20 to 10,24
      pin T2 at 10,22
      pin T4 at 8,20
    move 4 to Back
      follow T4 to 4,20
      pin T1 at 10,20
      pin T3 at 6,20
    """
  sets = "Set 1, A\nSet 2, Corner: 8 beats\nSet 3, Back: 4 beats"
  expect_report(show, "4 marchers, 3 sets, 12 beats", sets)
}

test "sections may stride further than the band, or exactly at their own limit" with scenarios {
  show = """
    section T 2 Trumpets
    section G 2 Guard
    section D 2 Drums
    stride 4 to 5 for G
    stride 6.4 to 5 for D
    start A
      line 0,20 to 4,20 for T
      line 0,30 to 4,30 for G
      line 0,40 to 4,40 for D
    move 8 to B
      slide 12,0 for T
      line 16,30 to 20,30 for G
      slide 10,0
    hold 4
    """
  sets = "Set 1, A\nSet 2, B: 8 beats\nSet 3, Hold: 4 beats"
  expect_report(show, "6 marchers, 3 sets, 12 beats", sets)
}

test "a mistake in a stride line exits with 2, and saves nothing" with scenarios {
  (setup, message) = each(
    (
      "section T 2 Trumpets\nsection D 2 Drums\nstride 7 to 5 for D\nstride 7 to 5 for T D",
      "show:4: section D already has its own stride limit, on line 3",
    ),
    (
      "section T 2 Trumpets\nstride 6 to 5 for T\nstride 7 to 5 for D\nsection D 2 Drums",
      "show:3: there's no section D",
    ),
    (
      "section T 2 Trumpets\nsection D 2 Drums\nstride 7 to 5 for D\nstride 6 to 5 for",
      "show:4: 'for' needs a section, as in: stride 7 to 5 for D S",
    ),
    (
      "section T 2 Trumpets\nsection D 2 Drums\nstride 6 to 5\nstride 7 to 5 for D\nstride 6 to 5",
      "show:5: stride is already set, on line 3",
    ),
  )
  expect_refusal("{setup}\nstart A\nline 0,20 to 6,20\nhold 4\n", message)
}

test "two tubas swap spots by their own limit, and not the band's" with scenarios {
  show = two_tubas(8).replace("start", "stride 1 to 5\nstride 5 to 5 for T\nstart")
  expect cards.write(drill.plan(script.read(show)))
    == cards.write(drill.plan(script.read(two_tubas(8))))
  expect_report(show, "2 marchers, 2 sets, 8 beats", "Set 1, A\nSet 2, B: 8 beats")
}

test "drums are listed by their own limit, and trumpets with the same stride aren't"
    with scenarios {
  show = """
    section T 3 Trumpets
    section D 2 Drums
    section S 2 Sousaphones
    stride 7 to 5 for D S
    marcher D2 Ada Okafor
    start A
      line -4,20 to 4,20 for T
      line -2,30 to 2,30 for D
      line -2,40 to 2,40 for S
    move 8 to B
      line 6,20 to 14,20 for T
      line 8,30 to 12,30 for D
      line 6,40 to 10,40 for S
    """
  sets = """
    Set 1, A
    Set 2, B: 8 beats
      Overlong stride: D1 on beats 1-8, at 6.4 to 5 (limit 7 to 5)
      Overlong stride: D2 (Ada Okafor) on beats 1-8, at 6.4 to 5 (limit 7 to 5)
    """
  expect_report(show, "7 marchers, 2 sets, 8 beats", sets, overlong: 2)
}

test "a section's own limit is given even if it's the band's, and the band's never is"
    with scenarios {
  show = """
    section T 2 Trumpets
    section G 2 Guard
    section D 2 Drums
    stride 4.5 to 5 for G
    stride 6 to 5
    stride 6.0 to 5 for D
    start A
      line 0,20 to 4,20 for T
      line 0,30 to 4,30 for G
      line 0,40 to 4,40 for D
    move 8 to B
      slide 12,0
    move 8 to C
      slide -16,0 for G
      slide -8,0
    """
  sets = """
    Set 1, A
    Set 2, B: 8 beats
      Overlong stride: T1 on beats 1-8, at 5.3 to 5
      Overlong stride: T2 on beats 1-8, at 5.3 to 5
      Overlong stride: D1 on beats 1-8, at 5.3 to 5 (limit 6 to 5)
      Overlong stride: D2 on beats 1-8, at 5.3 to 5 (limit 6 to 5)
    Set 3, C: 8 beats
      Overlong stride: G1 on beats 1-8, at 4 to 5 (limit 4.5 to 5)
      Overlong stride: G2 on beats 1-8, at 4 to 5 (limit 4.5 to 5)
    """
  expect_report(show, "6 marchers, 3 sets, 16 beats", sets, overlong: 6)
}

test "a section's limit holds for its soloist, and in its maneuver" with scenarios {
  show = """
    section T 3 Trumpets
    section D 4 Drums
    stride 8 to 5 for D
    start A
      line -40,30 to -32,30 for T
      line 4,40 to 12,40 for D
      solo D4 at 30,10
    move 16 to B
      line -20,30 to -12,30 for T
      pin T1 at -20,30
      rotate 90 about 0,40 for D
      solo D4 at 50,10
    """
  sets = """
    Set 1, A
    Set 2, B: 16 beats
      Overlong stride: D3 on beats 1-16, at 6.7 to 5 (limit 8 to 5)
      Overlong stride: D4 on beats 1-16, at 6.4 to 5 (limit 8 to 5)
    """
  expect_report(show, "7 marchers, 2 sets, 16 beats", sets, overlong: 2)
}

test "the report, the cards and the rings go by a pinned marcher's own limit" with scenarios {
  show = """
    section T 2 Trumpets
    section D 2 Drums
    stride 7.0 to 5 for D
    start A
      line 0,20 to 12,20
    move 2 to B
      line 0,22.5 to 12,22.5
      pin T1 at 0,22.5
      pin D2 at 12,22.5
    """
  with_show(show, () => {
    result = run_command("show -o plans")
    expect result.exit_code == 1
    expect samples.pieces(result.stdout, "Overlong stride: ", "\n") == [
      "D1 on beats 1-2, at 6.4 to 5 (limit 7 to 5)",
      "D2 on beats 1-2, at 6.4 to 5 (limit 7 to 5)",
    ]

    printed = read_file("plans/cards.txt") else panic("no cards")
    expect printed.split_text("\n\n").list()[1..].map(card => card.contains("OVERLONG STRIDE"))
      == [false, false, true, true]

    film = read_file("plans/drill.svg") else panic("no film")
    ringed = samples.pieces(film, "<g transform=\"translate(", "</g>")
      .filter(figure => figure.contains("orange"))
    expect ringed.flat_map(figure => samples.pieces(figure, "<title>", "<")).sorted()
      == ["D1", "D2"]
  })
}

// The slide's pins say where people stood: F F D D T T T from the left.
test "a pin doesn't mingle two sections, in the opening or after a move" with scenarios {
  band = "section T 3 Trumpets\nsection D 2 Drums\nsection F 2 Flutes"
  opening = """
    {band}
    start A
      line 0,10 to 12,10
      pin D1 at 4,10
    move 4 to B
      slide 0,4
      pin F1 at 0,14
      pin D2 at 6,14
      pin T1 at 8,14
    """
  expect_report(opening, "7 marchers, 2 sets, 4 beats", "Set 1, A\nSet 2, B: 4 beats")

  moved = """
    {band}
    start A
      line -4,18 to 0,18 for T
      line 0,26 to 2,26 for D
      line 6,34 to 8,34 for F
    move 16 to B
      line 0,22 to 12,22
      pin D1 at 4,22
    move 4 to C
      slide 0,4
      pin F1 at 0,26
      pin D2 at 6,26
      pin T1 at 8,26
    """
  sets = "Set 1, A\nSet 2, B: 16 beats\nSet 3, C: 4 beats"
  expect_report(moved, "7 marchers, 3 sets, 20 beats", sets)
}

test "the same arcs get the same spots further back" with scenarios {
  show = """
    section T 6 Trumpets
    start A
      arc 8,20 through 12,26 to 16,20 through 20,14 to 24,20
    move 8 to B
      arc 8,32 through 12,38 to 16,32 through 20,26 to 24,32
    move 8 to C
      arc 8,24 through 12,30 to 16,24 through 20,18 to 24,24
      pin T2 at 9.25,29
      pin T5 at 20,18
    """
  sets = "Set 1, A\nSet 2, B: 8 beats\nSet 3, C: 8 beats"
  expect_report(show, "6 marchers, 3 sets, 16 beats", sets)
}

test "a spot halfway between quarter steps goes away from 0, on a line or a circle" with scenarios {
  lines = """
    section T 25 Trumpets
    section C 25 Clarinets
    start A
      line 0,10 to 33,10 for T
      line -16.5,20 to 16.5,20 for C
      pin T14 at 18,10
      pin C8 at -7,20
      pin C18 at 7,20
      pin C12 at -1.5,20
      pin C14 at 1.5,20
    hold 4
    """
  circle = """
    section T 12 Trumpets
    start A
      circle 0,20 radius 4.25
      pin T2 at 2.25,16.25
      pin T6 at 2.25,23.75
      pin T8 at -2.25,23.75
      pin T12 at -2.25,16.25
      pin T3 at 3.75,18
      pin T5 at 3.75,22.25
      pin T9 at -3.75,22.25
      pin T11 at -3.75,18
    hold 4
    """
  (show, marchers) = each((lines, 50), (circle, 12))
  expect_report(show, "{marchers} marchers, 2 sets, 4 beats", "Set 1, A\nSet 2, Hold: 4 beats")
}

test "an even line that rotates, holds and slides isn't split" with scenarios {
  show = """
    section G 6 Guard
    start A
      line -27,42 to 27,42
    move 32 to B
      rotate 45 about 0,42
      pin G3 at -4,38
      pin G4 at 4,46
    hold 4
    move 8 to C
      slide 8,0
    """
  sets = "Set 1, A\nSet 2, B: 32 beats\nSet 3, Hold: 4 beats\nSet 4, C: 8 beats"
  expect_report(show, "6 marchers, 4 sets, 44 beats", sets)
}

test "a split section that rotates stays split, until soloists leave it" with scenarios {
  show = """
    section D 4 Drums
    start A
      line -2,40 to 0,40
      line 8,41 to 10,41
    move 16 to B
      rotate 25 about 0,40
    move 8 to C
      slide 0,0
      solo D3 at 10.75,44.25
      solo D4 at 12.75,45.25
    """
  sets = """
    Set 1, A
      Split section: Drums, in 2 groups
    Set 2, B: 16 beats
      Split section: Drums, in 2 groups
    Set 3, C: 8 beats
    """
  expect_report(show, "4 marchers, 3 sets, 24 beats", sets)
}

// test/print.py prints this show's cards.
test "a file follows its leader through two long moves, cleanly" with scenarios {
  show = """
    section T 3 Trumpets
    marcher T1 Ada Okafor
    start A
      line 8,10 to 0,10
    move 48 to B
      follow T1 to 50,10
    move 32 to C
      follow T1 to 50,40
    """
  sets = "Set 1, A\nSet 2, B: 48 beats\nSet 3, C: 32 beats"
  expect_report(show, "3 marchers, 3 sets, 80 beats", sets)
}
