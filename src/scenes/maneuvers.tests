// Whole shows with slides, rotations and leaders to follow.
import server/scenarios
import /src/main { expect_refusal, expect_report }

test "a slide goes straight through people who mark time" with scenarios {
  show = """
    section T 2 Trumpets
    section D 2 Drums
    start A
      line 0,20 to 4,20 for T
      line 0,24.5 to 8,24.5 for D
    move 8 to Through
      slide 0,8 for T
      slide 0,0
    """
  sets = "Set 1, A\nSet 2, Through: 8 beats\n  Collision: T1 and D1 on beats 4-6"
  expect_report(show, "4 marchers, 2 sets, 8 beats", sets, collisions: 1)
}

test "a company front turns a quarter round in order, and then slides" with scenarios {
  show = """
    section F 10 Flutes
    section C 10 Clarinets
    section T 12 Trumpets
    section B 8 Trombones
    start Front
      line -39,42 to 39,42
    move 64 to Gate
      rotate 90 about 0,42
      pin F1 at 0,3
      pin C10 at 0,41
      pin B8 at 0,81
    move 8 to Over
      slide -8,0
      pin F1 at -8,3
    """
  sets = "Set 1, Front\nSet 2, Gate: 64 beats\nSet 3, Over: 8 beats"
  expect_report(show, "40 marchers, 3 sets, 72 beats", sets)
}

test "the outside of a gate has one overlong stride, over both its legs" with scenarios {
  show = """
    section T 4 Trumpets
    start A
      line 0,20 to 12,20
    move 8 to Gate
      rotate 90 about 0,20
    move 48 to Round
      rotate -360 about 0,20
      pin T4 at 0,32
    """
  sets = """
    Set 1, A
    Set 2, Gate: 8 beats
      Overlong stride: T4 on beats 1-8, at 3.4 to 5
    Set 3, Round: 48 beats
    """
  expect_report(show, "4 marchers, 3 sets, 56 beats", sets, overlong: 1)
}

test "a file turns a corner, and then follows its other end back" with scenarios {
  show = """
    section T 4 Trumpets
    start A
      line 6,20 to 0,20
    move 8 to Corner
      follow T1 to 10,20 to 10,24
      pin T2 at 10,22
      pin T4 at 8,20
    move 4 to Back
      follow T4 to 4,20
      pin T1 at 10,20
      pin T3 at 6,20
    """
  sets = "Set 1, A\nSet 2, Corner: 8 beats\nSet 3, Back: 4 beats"
  expect_report(show, "4 marchers, 3 sets, 12 beats", sets)
}

// test/print.py prints this show's cards.
test "a file follows its leader through two long moves, cleanly" with scenarios {
  show = """
    section T 3 Trumpets
    marcher T1 Ada Okafor
    start A
      line 8,10 to 0,10
    move 48 to B
      follow T1 to 50,10
    move 32 to C
      follow T1 to 50,40
    """
  sets = "Set 1, A\nSet 2, B: 48 beats\nSet 3, C: 32 beats"
  expect_report(show, "3 marchers, 3 sets, 80 beats", sets)
}

test "one section follows a leader, while another rotates and a third takes a line" with scenarios {
  show = """
    section T 5 Trumpets
    section D 3 Drums
    section S 2 Sousaphones
    start A
      line 8,20 to 0,20 for T
      line -4,40 to 4,40 for D
      line 20,40 to 24,40 for S
    move 24 to B
      follow T1 to 12,20 to 12,12 through 16,8 to 20,12 for T
      rotate -180 about 0,40 every 2
      line 22,44 to 30,44 for S
      pin T1 at 20,12
      pin T2 at 19.5,10
      pin D1 at 4,40
    """
  expect_report(show, "10 marchers, 2 sets, 24 beats", "Set 1, A\nSet 2, B: 24 beats")
}

test "a pin that a slide doesn't keep exits with 2, and saves nothing" with scenarios {
  show = "section T 2 Tubas\nstart A\nline 0,10 to 4,10\nmove 8 to B\nslide 0,8\npin T1 at 4,18\n"
  expect_refusal(show, "show:6: T1 ends this move at 0,18")
}

test "a rotation that leaves the field exits with 2, and saves nothing" with scenarios {
  show = "section T 3 Trumpets\nstart A\nline -8,6 to 8,6\nmove 32 to Wheel\nrotate 180 about 0,6\n"
  expect_refusal(show, "show:5: T1 would leave the field")
}

test "a section can't have both a maneuver and shapes" with scenarios {
  show = """
    section T 3 Trumpets
    section D 2 Drums
    start A
      line 0,20 to 8,20 for T
      line 0,40 to 4,40 for D
    move 16 to B
      slide 0,4 for T D
      line 0,44 to 6,44 for D
    """
  expect_refusal(
    show,
    "show:8: this is for the same people as line 7, but a section in a maneuver can't have another, or shapes",
  )
}

test "a slide can't end on someone else's spot" with scenarios {
  show = """
    section T 3 Trumpets
    section D 2 Drums
    start A
      line 0,20 to 8,20 for T
      line 0,40 to 4,40 for D
    move 16 to B
      slide 4,20 for T
      line 4,40 to 4,44 for D
    """
  expect_refusal(show, "show:6: T1 and someone else would both end at 4,40")
}
