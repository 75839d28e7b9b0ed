// Whole shows that try which sections are listed as split.
import server/scenarios
import /src/main { expect_report }

test "a split section is listed, but isn't a failure" with scenarios {
  show = "section T 4 Tubas\nstart Pairs\nline 0,0 to 2,0\nline 20,0 to 22,0\nhold 4"
  sets = "Set 1, Pairs\n  Split section: Tubas, in 2 groups\nSet 2, Hold: 4 beats"
  expect_report(show, "4 marchers, 2 sets, 4 beats", sets)
}

test "an even line that rotates, holds and slides isn't split" with scenarios {
  show = """
    section G 6 Guard
    start A
      line -27,42 to 27,42
    move 32 to B
      rotate 45 about 0,42
      pin G3 at -4,38
      pin G4 at 4,46
    hold 4
    move 8 to C
      slide 8,0
    """
  sets = "Set 1, A\nSet 2, B: 32 beats\nSet 3, Hold: 4 beats\nSet 4, C: 8 beats"
  expect_report(show, "6 marchers, 4 sets, 44 beats", sets)
}

test "a split section that rotates stays split, until soloists leave it" with scenarios {
  show = """
    section D 4 Drums
    start A
      line -2,40 to 0,40
      line 8,41 to 10,41
    move 16 to B
      rotate 25 about 0,40
    move 8 to C
      slide 0,0
      solo D3 at 10.75,44.25
      solo D4 at 12.75,45.25
    """
  sets = """
    Set 1, A
      Split section: Drums, in 2 groups
    Set 2, B: 16 beats
      Split section: Drums, in 2 groups
    Set 3, C: 8 beats
    """
  expect_report(show, "4 marchers, 3 sets, 24 beats", sets)
}

test "a soloist who joins a slide from afar splits their section" with scenarios {
  show = """
    section T 3 Trumpets
    section D 3 Drums
    start Wide
      line -12,20 to 12,20 for T
      line 0,40 to 4,40 for D
    move 16 to Solo
      slide 0,-8
      solo D3 at 20,40
    move 8 to On
      slide 4,0
    hold 4
    """
  sets = """
    Set 1, Wide
    Set 2, Solo: 16 beats
    Set 3, On: 8 beats
      Split section: Drums, in 2 groups
    Set 4, Hold: 4 beats
    """
  expect_report(show, "6 marchers, 4 sets, 28 beats", sets)
}

test "a section of soloists keeps its hop, and its split lasts through holds and slides"
    with scenarios {
  show = """
    section T 3 Trumpets
    section D 2 Drums
    start Wide
      line -20,20 to 20,20 for T
      line 0,40 to 4,40 for D
    move 8 to Solos
      solo T1 at -20,24
      solo T2 at 0,24
      solo T3 at 20,24
      solo D1 at -4,40
      solo D2 at 8,40
    hold 4
    move 8 to Back
      slide 0,4
    hold 4
    move 8 to Again
      slide 0,4
    """
  sets = """
    Set 1, Wide
    Set 2, Solos: 8 beats
    Set 3, Hold: 4 beats
    Set 4, Back: 8 beats
      Split section: Drums, in 2 groups
    Set 5, Hold: 4 beats
    Set 6, Again: 8 beats
      Split section: Drums, in 2 groups
    """
  expect_report(show, "5 marchers, 6 sets, 32 beats", sets)
}

test "splits are listed in the order written, and those with no 'for' come last" with scenarios {
  show = """
    section T 2 Trumpets
    section S 2 Sousaphones
    section D 4 Drums
    start A
      solo T1 at 0,10
      solo T2 at 12,10
      solo S1 at 0,30
      solo S2 at 12,30
      line 0,50 to 2,50
      line 20,50 to 22,50
    move 8 to B
      slide 0,4
      line 0,54 to 2,54 for D
      slide 0,-4 for S
      line 20,54 to 22,54 for D
    """
  sets = """
    Set 1, A
      Split section: Drums, in 2 groups
    Set 2, B: 8 beats
      Split section: Drums, in 2 groups
      Split section: Sousaphones, in 2 groups
      Split section: Trumpets, in 2 groups
    """
  expect_report(show, "8 marchers, 2 sets, 8 beats", sets)
}
