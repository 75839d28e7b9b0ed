// Whole shows that try dodging, and the collisions that remain.
import server/scenarios
import /src/main { expect_report }

test "one of two people whose paths cross waits for the other" with scenarios {
  show = """
    section T 2 Tubas
    start A
      solo T1 at 0,4
      solo T2 at 4,0
    move 8 to Cross
      solo T1 at 8,4
      solo T2 at 4,8
    """
  sets = "Set 1, A\nSet 2, Cross: 8 beats, 0 bent and 1 delayed"
  expect_report(show, "2 marchers, 2 sets, 8 beats", sets)
}

test "people who start too close collide in a hold, and until they've opened out" with scenarios {
  show = """
    # The tubas start too close, and open out.
    title Suite #2  # A working title
    tempo 144
    hashes college
    clearance 2.45
    section T 3 Tubas
    marcher T3 Ada Okafor
    start Tight
      line 0,32 to 4,32
    hold 2
    move 8 to Open
      line -1,32 to 5,32
    """
  sets = """
    Set 1, Tight
    Set 2, Hold: 2 beats
      Collision: T1 and T2 on beats 1-2
      Collision: T2 and T3 (Ada Okafor) on beats 1-2
    Set 3, Open: 8 beats
      Collision: T1 and T2 on beats 1-4
      Collision: T2 and T3 (Ada Okafor) on beats 1-4
    """
  expect_report(show, "3 marchers, 3 sets, 10 beats", sets, collisions: 4, title: "Suite #2")
}
