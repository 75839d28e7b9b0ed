// Whole shows that try the lines before `start`.
import server/scenarios
import /src/main { expect_refusal }

test "a second name or a second tempo exits with 2, and saves nothing" with scenarios {
  (setup, message) = each(
    ("section T 2 Tubas\nmarcher T1 Ada\nmarcher T1 Ben", "T1 already has a name, on line 2"),
    ("tempo 120\nsection T 2 Tubas\ntempo 120", "tempo is already set, on line 1"),
  )
  expect_refusal("{setup}\nstart A\nline 0,10 to 4,10\nhold 4\n", "show:3: {message}")
}

test "a mistake in a stride line exits with 2, and saves nothing" with scenarios {
  (setup, message) = each(
    (
      "section T 2 Trumpets\nsection D 2 Drums\nstride 7 to 5 for D\nstride 7 to 5 for T D",
      "show:4: section D already has its own stride limit, on line 3",
    ),
    (
      "section T 2 Trumpets\nstride 6 to 5 for T\nstride 7 to 5 for D\nsection D 2 Drums",
      "show:3: there's no section D",
    ),
    (
      "section T 2 Trumpets\nsection D 2 Drums\nstride 7 to 5 for D\nstride 6 to 5 for",
      "show:4: 'for' needs a section, as in: stride 7 to 5 for D S",
    ),
    (
      "section T 2 Trumpets\nsection D 2 Drums\nstride 6 to 5\nstride 7 to 5 for D\nstride 6 to 5",
      "show:5: stride is already set, on line 3",
    ),
  )
  expect_refusal("{setup}\nstart A\nline 0,20 to 6,20\nhold 4\n", message)
}
