// Whole shows that try which sections are listed as split.
import server/scenarios
import /src/main { expect_report }

test "a split section is listed, but isn't a failure" with scenarios {
  show = "section T 4 Tubas\nstart Pairs\nline 0,0 to 2,0\nline 20,0 to 22,0\nhold 4"
  sets = "Set 1, Pairs\n  Split section: Tubas, in 2 groups\nSet 2, Hold: 4 beats"
  expect_report(show, "4 marchers, 2 sets, 4 beats", sets)
}

test "an even line that rotates, holds and slides isn't split" with scenarios {
  show = """
    section G 6 Guard
    start A
      line -27,42 to 27,42
    move 32 to B
      rotate 45 about 0,42
      pin G3 at -4,38
      pin G4 at 4,46
    hold 4
    move 8 to C
      slide 8,0
    """
  sets = "Set 1, A\nSet 2, B: 32 beats\nSet 3, Hold: 4 beats\nSet 4, C: 8 beats"
  expect_report(show, "6 marchers, 4 sets, 44 beats", sets)
}

test "a split section that rotates stays split, until soloists leave it" with scenarios {
  show = """
    section D 4 Drums
    start A
      line -2,40 to 0,40
      line 8,41 to 10,41
    move 16 to B
      rotate 25 about 0,40
    move 8 to C
      slide 0,0
      solo D3 at 10.75,44.25
      solo D4 at 12.75,45.25
    """
  sets = """
    Set 1, A
      Split section: Drums, in 2 groups
    Set 2, B: 16 beats
      Split section: Drums, in 2 groups
    Set 3, C: 8 beats
    """
  expect_report(show, "4 marchers, 3 sets, 24 beats", sets)
}

test "a soloist who joins a slide from afar splits their section" with scenarios {
  show = """
    section T 3 Trumpets
    section D 3 Drums
    start Wide
      line -12,20 to 12,20 for T
      line 0,40 to 4,40 for D
    move 16 to Solo
      slide 0,-8
      solo D3 at 20,40
    move 8 to On
      slide 4,0
    hold 4
    """
  sets = """
    Set 1, Wide
    Set 2, Solo: 16 beats
    Set 3, On: 8 beats
      Split section: Drums, in 2 groups
    Set 4, Hold: 4 beats
    """
  expect_report(show, "6 marchers, 4 sets, 28 beats", sets)
}
