// Whole shows that try who stands where.
import server/scenarios
import /src/main { expect_report }

test "nobody moves when a block is written again as files, or back to front" with scenarios {
  ranks: List<Text> = List.filled_by(5, i => "line -30,{20 + 4 * i} to 30,{20 + 4 * i}")
  files: List<Text> = List.filled_by(16, i => "line {4 * i - 30},20 to {4 * i - 30},36")
  (name, shapes) = each(("Files", files), ("Reversed", ranks.reversed()))
  show = """
    section F 12 Flutes
    section C 12 Clarinets
    section A 8 Saxes
    section T 16 Trumpets
    section M 8 Mellos
    section B 8 Bones
    section S 4 Sousas
    section D 12 Drums
    start Ranks
    {ranks.join("\n")}
    move 8 to {name}
    {shapes.join("\n")}
    """
  expect_report(show, "80 marchers, 2 sets, 8 beats", "Set 1, Ranks\nSet 2, {name}: 8 beats")
}

test "a block slides forward with its pin, while the drums slide sideways" with scenarios {
  show = """
    stride 8 to 5
    section F 4 Flutes
    section C 4 Clarinets
    section T 4 Trumpets
    section D 2 Drums
    start Ranks
      line -6,20 to 6,20
      line -6,24 to 6,24
      line -6,28 to 6,28
      line -2,40 to 2,40 for D
    move 8 to Forward
      line 2,12 to 2,20
      line -6,12 to -6,20
      line 6,12 to 6,20
      line -2,12 to -2,20
      line 6,40 to 10,40 for D
      pin F1 at -6,12
    """
  expect_report(show, "14 marchers, 2 sets, 8 beats", "Set 1, Ranks\nSet 2, Forward: 8 beats")
}

test "a picture that stays is rearranged if that brings a section together" with scenarios {
  show = """
    section F 2 Flutes
    section T 1 Trumpets
    start Apart
      line -8,20 to 0,28 to 8,20
      pin T1 at 0,28
    move 16 to Same
      line -8,20 to 0,28 to 8,20
    """
  sets = """
    Set 1, Apart
      Split section: Flutes, in 2 groups
    Set 2, Same: 16 beats, 1 bent and 0 delayed
    """
  expect_report(show, "3 marchers, 2 sets, 16 beats", sets)
}

// The slide's pins say where people stood: F F D D T T T from the left.
test "a pin doesn't mingle two sections, in the opening or after a move" with scenarios {
  band = "section T 3 Trumpets\nsection D 2 Drums\nsection F 2 Flutes"
  opening = """
    {band}
    start A
      line 0,10 to 12,10
      pin D1 at 4,10
    move 4 to B
      slide 0,4
      pin F1 at 0,14
      pin D2 at 6,14
      pin T1 at 8,14
    """
  expect_report(opening, "7 marchers, 2 sets, 4 beats", "Set 1, A\nSet 2, B: 4 beats")

  moved = """
    {band}
    start A
      line -4,18 to 0,18 for T
      line 0,26 to 2,26 for D
      line 6,34 to 8,34 for F
    move 16 to B
      line 0,22 to 12,22
      pin D1 at 4,22
    move 4 to C
      slide 0,4
      pin F1 at 0,26
      pin D2 at 6,26
      pin T1 at 8,26
    """
  sets = "Set 1, A\nSet 2, B: 16 beats\nSet 3, C: 4 beats"
  expect_report(moved, "7 marchers, 3 sets, 20 beats", sets)
}

// The slide's pins say where people stood.
test "a run wraps around a ring to take in its pins" with scenarios {
  show = """
    section T 3 Trumpets
    section D 3 Drums
    section F 2 Flutes
    start Ring
      circle 0,20 radius 8
      pin T1 at -5.75,14.25
      pin T3 at 5.75,14.25
      pin F1 at 8,20
    move 4 to Back
      slide 0,4
      pin T2 at 0,16
      pin F2 at 5.75,29.75
    """
  sets = "Set 1, Ring\nSet 2, Back: 4 beats"
  expect_report(show, "8 marchers, 2 sets, 4 beats", sets)
}

// The slide's pins say where people stood: T D D T T F F from the left.
test "a wholly pinned section stands inside another, if no order mends them all" with scenarios {
  show = """
    section T 3 Trumpets
    section D 2 Drums
    section F 2 Flutes
    start A
      line 0,10 to 12,10
      pin D1 at 2,10
      pin D2 at 4,10
    move 4 to B
      slide 0,4
      pin T1 at 0,14
      pin T2 at 6,14
      pin F2 at 12,14
    """
  sets = "Set 1, A\nSet 2, B: 4 beats"
  expect_report(show, "7 marchers, 2 sets, 4 beats", sets)
}
