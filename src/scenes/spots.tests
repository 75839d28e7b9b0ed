// Whole shows that try where the spots lie. Their pins are refused if a spot is anywhere else.
import server/scenarios
import /src/main { expect_report }

test "the same arcs get the same spots further back" with scenarios {
  show = """
    section T 6 Trumpets
    start A
      arc 8,20 through 12,26 to 16,20 through 20,14 to 24,20
    move 8 to B
      arc 8,32 through 12,38 to 16,32 through 20,26 to 24,32
    move 8 to C
      arc 8,24 through 12,30 to 16,24 through 20,18 to 24,24
      pin T2 at 9.25,29
      pin T5 at 20,18
    """
  sets = "Set 1, A\nSet 2, B: 8 beats\nSet 3, C: 8 beats"
  expect_report(show, "6 marchers, 3 sets, 16 beats", sets)
}

test "a spot halfway between quarter steps goes away from 0, on a line or a circle" with scenarios {
  lines = """
    section T 25 Trumpets
    section C 25 Clarinets
    start A
      line 0,10 to 33,10 for T
      line -16.5,20 to 16.5,20 for C
      pin T14 at 18,10
      pin C8 at -7,20
      pin C18 at 7,20
      pin C12 at -1.5,20
      pin C14 at 1.5,20
    hold 4
    """
  circle = """
    section T 12 Trumpets
    start A
      circle 0,20 radius 4.25
      pin T2 at 2.25,16.25
      pin T6 at 2.25,23.75
      pin T8 at -2.25,23.75
      pin T12 at -2.25,16.25
      pin T3 at 3.75,18
      pin T5 at 3.75,22.25
      pin T9 at -3.75,22.25
      pin T11 at -3.75,18
    hold 4
    """
  (show, marchers) = each((lines, 50), (circle, 12))
  expect_report(show, "{marchers} marchers, 2 sets, 4 beats", "Set 1, A\nSet 2, Hold: 4 beats")
}
