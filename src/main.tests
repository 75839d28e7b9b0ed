// These tests run the real main on a simulated machine.
import server/scenarios { CommandResult, read_file, run_command, write_file }

const clean = """
  title Forward
  section T 2 Trumpets
  marcher T1 Ada
  start Front
    line -10,28 to 0,28
  move 8 to Back
    line -10,36 to 0,36
  hold 1
  """

// The two swap places too fast to go around each other, and then end up on spots that are too
// close.
const troubled = """
  section T 2 Trumpets
  marcher T1 Ada
  start Line
    line 0,10 to 9,10
  move 3 to Swap
    line 0,10 to 9,10
    pin T1 at 9,10
  move 8 to Huddle
    line 0,10 to 0.75,10
  """

const divided = "section T 4 Tubas\nstart Pairs\nline 0,0 to 2,0\nline 20,0 to 22,0\nhold 4"

fn with_tool(scene: fn()) {
  files: List<(Str, [u8])> = [
    ("clean", clean),
    ("troubled", troubled),
    ("divided", divided),
    ("wrong", "tempo fast"),
  ]
  scenarios.run(main, autostart: false, files: files, scene)
}

test "a clean drill exits with 0" with scenarios {
  stdout = """
    Forward: 2 marchers, 3 sets, 9 beats

    Set 1, Front
    Set 2, Back: 8 beats
    Set 3, Hold: 1 beat

    0 collisions and 0 overlong strides remain.

    """
  with_tool(() => { expect run_command("clean") == CommandResult { stdout } })
}

test "what remains is listed with its people and beats, and exits with 1" with scenarios {
  stdout = """
    Drill: 2 marchers, 3 sets, 11 beats

    Set 1, Line
    Set 2, Swap: 3 beats
      Collision: T1 (Ada) and T2 on beat 2
      Overlong stride: T1 (Ada) on beats 1-3, at 2.6 to 5
      Overlong stride: T2 on beats 1-3, at 2.6 to 5
    Set 3, Huddle: 8 beats
      Collision: T1 (Ada) and T2 on beat 8

    2 collisions and 2 overlong strides remain.

    """
  with_tool(() => {
    expect run_command("troubled") == CommandResult { exit_code: 1, stdout }
  })
}

test "a collision alone, or an overlong stride alone, exits with 1" with scenarios {
  (trouble, remaining) = each(
    ("move 8 to Huddle\nline 0,10 to 0.75,10", "1 collision and 0 overlong strides"),
    ("move 4 to Dash\nline 0,10 to 16,10", "0 collisions and 1 overlong stride"),
  )
  before = each("", "hold 4")
  with_tool(() => {
    write_file("show", "section T 2 Tubas\nstart A\nline 0,10 to 9,10\n{before}\n{trouble}")
    result = run_command("show")
    expect result.exit_code == 1
    expect result.stdout.ends_with("\n{remaining} remain.\n")
  })
}

test "a split section is listed, but isn't a failure" with scenarios {
  with_tool(() => {
    result = run_command("divided")
    expect result.exit_code == 0
    expect result.stdout.contains("Set 1, Pairs\n  Split section: Tubas, in 2 groups\n")
  })
}

test "a show that can't be read exits with 2" with scenarios {
  with_tool(() => {
    expect run_command("missing")
      == CommandResult { exit_code: 2, stderr: "drill: missing: no such file or folder\n" }
    expect run_command("wrong") == CommandResult {
      exit_code: 2,
      stderr: "drill: wrong:1: 'fast' isn't a whole number from 1 to 65535\n",
    }
  })
}

test "a second name or a second tempo exits with 2, and saves nothing" with scenarios {
  (setup, message) = each(
    ("section T 2 Tubas\nmarcher T1 Ada\nmarcher T1 Ben", "T1 already has a name, on line 2"),
    ("tempo 120\nsection T 2 Tubas\ntempo 120", "tempo is already set, on line 1"),
  )
  with_tool(() => {
    write_file("show", "{setup}\nstart A\nline 0,10 to 4,10\nhold 4\n")
    expect run_command("show -o plans")
      == CommandResult { exit_code: 2, stderr: "drill: show:3: {message}\n" }
    for output in Output.all { expect read_file("plans/{output.file}") is none }
  })
}

test "the files are saved, even if problems remain" with scenarios {
  with_tool(() => {
    result = run_command("troubled -o plans/new")
    expect result.exit_code == 1
    expect read_file("plans/new/report.txt") == result.stdout
    expect read_file("plans/new/cards.txt")?.contains("T1 (Ada), Trumpets") == true
  })
}

test "each file holds the whole of what it's named for" with scenarios {
  planned = drill.plan(script.read(troubled))
  with_tool(() => {
    _ = run_command("troubled -o plans")
    expect read_file("plans/cards.txt") == cards.write(planned)
    expect read_file("plans/cards.html") == printable.write(planned)
    expect read_file("plans/drill.svg") == animation.write(planned)
  })
}

test "the show is never overwritten" with scenarios {
  with_tool(() => {
    write_file("cards.txt", clean)
    expect run_command("cards.txt -o .") == CommandResult {
      exit_code: 2,
      stderr: "drill: saving in that folder would overwrite the show\n",
    }

    expect read_file("cards.txt") == clean
  })
}

test "a folder that can't be made exits with 3" with scenarios {
  with_tool(() => { expect run_command("clean -o wrong").exit_code == 3 })
}
