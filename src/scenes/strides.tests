// Whole shows that try overlong strides, and sections with limits of their own.
import server/scenarios { read_file, run_command }
import /src/cards
import /src/drill
import /src/main { expect_report, with_show }
import /src/samples
import /src/script

fn two_tubas(beats: Int) -> Text {
  "section T 2 Tubas\nstart A\nline 0,10 to 10,10\nmove {beats} to B\nline 0,10 to 1,20\n"
}

test "two tubas swap spots to spare one an overlong stride" with scenarios {
  expect_report(two_tubas(8), "2 marchers, 2 sets, 8 beats", "Set 1, A\nSet 2, B: 8 beats")
}

test "a pin wins over a stride" with scenarios {
  sets = "Set 1, A\nSet 2, B: 8 beats\n  Overlong stride: T2 on beats 1-8, at 4.7 to 5"
  expect_report(two_tubas(8) + "pin T1 at 0,10", "2 marchers, 2 sets, 8 beats", sets, overlong: 1)
}

test "nobody swaps if there would still be an overlong stride" with scenarios {
  sets = "Set 1, A\nSet 2, B: 6 beats\n  Overlong stride: T2 on beats 1-6, at 3.5 to 5"
  expect_report(two_tubas(6), "2 marchers, 2 sets, 6 beats", sets, overlong: 1)
}

test "two tubas swap spots by their own limit, and not the band's" with scenarios {
  show = two_tubas(8).replace("start", "stride 1 to 5\nstride 5 to 5 for T\nstart")
  expect cards.write(drill.plan(script.read(show)))
    == cards.write(drill.plan(script.read(two_tubas(8))))
  expect_report(show, "2 marchers, 2 sets, 8 beats", "Set 1, A\nSet 2, B: 8 beats")
}

test "sections may stride further than the band, or exactly at their own limit" with scenarios {
  show = """
    section T 2 Trumpets
    section G 2 Guard
    section D 2 Drums
    stride 4 to 5 for G
    stride 6.4 to 5 for D
    start A
      line 0,20 to 4,20 for T
      line 0,30 to 4,30 for G
      line 0,40 to 4,40 for D
    move 8 to B
      slide 12,0 for T
      line 16,30 to 20,30 for G
      slide 10,0
    hold 4
    """
  sets = "Set 1, A\nSet 2, B: 8 beats\nSet 3, Hold: 4 beats"
  expect_report(show, "6 marchers, 3 sets, 12 beats", sets)
}

test "drums are listed by their own limit, and trumpets with the same stride aren't"
    with scenarios {
  show = """
    section T 3 Trumpets
    section D 2 Drums
    section S 2 Sousaphones
    stride 7 to 5 for D S
    marcher D2 Ada Okafor
    start A
      line -4,20 to 4,20 for T
      line -2,30 to 2,30 for D
      line -2,40 to 2,40 for S
    move 8 to B
      line 6,20 to 14,20 for T
      line 8,30 to 12,30 for D
      line 6,40 to 10,40 for S
    """
  sets = """
    Set 1, A
    Set 2, B: 8 beats
      Overlong stride: D1 on beats 1-8, at 6.4 to 5 (limit 7 to 5)
      Overlong stride: D2 (Ada Okafor) on beats 1-8, at 6.4 to 5 (limit 7 to 5)
    """
  expect_report(show, "7 marchers, 2 sets, 8 beats", sets, overlong: 2)
}

test "a section's own limit is given even if it's the band's, and the band's never is"
    with scenarios {
  show = """
    section T 2 Trumpets
    section G 2 Guard
    section D 2 Drums
    stride 4.5 to 5 for G
    stride 6 to 5
    stride 6.0 to 5 for D
    start A
      line 0,20 to 4,20 for T
      line 0,30 to 4,30 for G
      line 0,40 to 4,40 for D
    move 8 to B
      slide 12,0
    move 8 to C
      slide -16,0 for G
      slide -8,0
    """
  sets = """
    Set 1, A
    Set 2, B: 8 beats
      Overlong stride: T1 on beats 1-8, at 5.3 to 5
      Overlong stride: T2 on beats 1-8, at 5.3 to 5
      Overlong stride: D1 on beats 1-8, at 5.3 to 5 (limit 6 to 5)
      Overlong stride: D2 on beats 1-8, at 5.3 to 5 (limit 6 to 5)
    Set 3, C: 8 beats
      Overlong stride: G1 on beats 1-8, at 4 to 5 (limit 4.5 to 5)
      Overlong stride: G2 on beats 1-8, at 4 to 5 (limit 4.5 to 5)
    """
  expect_report(show, "6 marchers, 3 sets, 16 beats", sets, overlong: 6)
}

test "a section's limit holds for its soloist, and in its maneuver" with scenarios {
  show = """
    section T 3 Trumpets
    section D 4 Drums
    stride 8 to 5 for D
    start A
      line -40,30 to -32,30 for T
      line 4,40 to 12,40 for D
      solo D4 at 30,10
    move 16 to B
      line -20,30 to -12,30 for T
      pin T1 at -20,30
      rotate 90 about 0,40 for D
      solo D4 at 50,10
    """
  sets = """
    Set 1, A
    Set 2, B: 16 beats
      Overlong stride: D3 on beats 1-16, at 6.7 to 5 (limit 8 to 5)
      Overlong stride: D4 on beats 1-16, at 6.4 to 5 (limit 8 to 5)
    """
  expect_report(show, "7 marchers, 2 sets, 16 beats", sets, overlong: 2)
}

test "the report, the cards and the rings go by a pinned marcher's own limit" with scenarios {
  show = """
    section T 2 Trumpets
    section D 2 Drums
    stride 7.0 to 5 for D
    start A
      line 0,20 to 12,20
    move 2 to B
      line 0,22.5 to 12,22.5
      pin T1 at 0,22.5
      pin D2 at 12,22.5
    """
  with_show(show, () => {
    result = run_command("show -o plans")
    expect result.exit_code == 1
    expect samples.pieces(result.stdout, "Overlong stride: ", "\n") == [
      "D1 on beats 1-2, at 6.4 to 5 (limit 7 to 5)",
      "D2 on beats 1-2, at 6.4 to 5 (limit 7 to 5)",
    ]

    printed = read_file("plans/cards.txt") else panic("no cards")
    expect printed.split_text("\n\n").list()[1..].map(card => card.contains("OVERLONG STRIDE"))
      == [false, false, true, true]

    film = read_file("plans/drill.svg") else panic("no film")
    ringed = samples.pieces(film, "<g transform=\"translate(", "</g>")
      .filter(figure => figure.contains("orange"))
    expect ringed.flat_map(figure => samples.pieces(figure, "<title>", "<")).sorted()
      == ["D1", "D2"]
  })
}
