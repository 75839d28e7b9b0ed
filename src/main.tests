// These tests run the real main on a simulated machine, and check its exit codes and its files.
// Those in scenes/ use the same helpers to try whole shows, with a file for each subject.
import server/scenarios { CommandResult, read_file, run_command, write_file }

// Runs a scene on a machine that has this text in the file "show".
pub fn with_show(show: Str, scene: fn()) {
  files: List<(Str, [u8])> = [("show", show)]
  scenarios.run(main, autostart: false, files: files, scene)
}

// Expects the whole report of a show, and its exit code. `sets` is what it says of the sets.
pub fn expect_report(
  show: Str,
  totals: Str,
  sets: Str,
  collisions: Int = 0,
  overlong: Int = 0,
  title: Str = "Drill",
) {
  pairs = collisions.with_noun("collision", "collisions")
  strides = overlong.with_noun("overlong stride", "overlong strides")
  with_show(show, () => {
    expect run_command("show") == CommandResult {
      exit_code: if collisions + overlong == 0 { 0 } else { 1 },
      stdout: "{title}: {totals}\n\n{sets}\n\n{pairs} and {strides} remain.\n",
    }
  })
}

// Expects a mistake, which exits with 2 and saves nothing.
pub fn expect_refusal(show: Str, message: Str) {
  with_show(show, () => {
    refusal = CommandResult { exit_code: 2, stderr: "drill: {message}\n" }
    expect run_command("show") == refusal
    expect run_command("show -o plans") == refusal
    for output in Output.all { expect read_file("plans/{output.file}") is none }
  })
}

const clean = """
  title Forward
  section T 2 Trumpets
  marcher T1 Ada
  start Front
    line -10,28 to 0,28
  move 8 to Back
    line -10,36 to 0,36
  hold 1
  """

// The two swap places too fast to go around each other, and then end up on spots that are too
// close.
const troubled = """
  section T 2 Trumpets
  marcher T1 Ada
  start Line
    line 0,10 to 9,10
  move 3 to Swap
    line 0,10 to 9,10
    pin T1 at 9,10
  move 8 to Huddle
    line 0,10 to 0.75,10
  """

test "a clean drill exits with 0" with scenarios {
  sets = "Set 1, Front\nSet 2, Back: 8 beats\nSet 3, Hold: 1 beat"
  expect_report(clean, "2 marchers, 3 sets, 9 beats", sets, title: "Forward")
}

test "what remains is listed with its people and beats, and exits with 1" with scenarios {
  sets = """
    Set 1, Line
    Set 2, Swap: 3 beats
      Collision: T1 (Ada) and T2 on beat 2
      Overlong stride: T1 (Ada) on beats 1-3, at 2.6 to 5
      Overlong stride: T2 on beats 1-3, at 2.6 to 5
    Set 3, Huddle: 8 beats
      Collision: T1 (Ada) and T2 on beat 8
    """
  expect_report(troubled, "2 marchers, 3 sets, 11 beats", sets, collisions: 2, overlong: 2)
}

test "a collision alone, or an overlong stride alone, exits with 1" with scenarios {
  (trouble, remaining) = each(
    ("move 8 to Huddle\nline 0,10 to 0.75,10", "1 collision and 0 overlong strides"),
    ("move 4 to Dash\nline 0,10 to 16,10", "0 collisions and 1 overlong stride"),
  )
  before = each("", "hold 4")
  with_show("section T 2 Tubas\nstart A\nline 0,10 to 9,10\n{before}\n{trouble}", () => {
    result = run_command("show")
    expect result.exit_code == 1
    expect result.stdout.ends_with("\n{remaining} remain.\n")
  })
}

test "a show that can't be read exits with 2" with scenarios {
  expect_refusal("tempo fast", "show:1: 'fast' isn't a whole number from 1 to 65535")
}

test "a show that's missing exits with 2" with scenarios {
  with_show(clean, () => {
    expect run_command("missing")
      == CommandResult { exit_code: 2, stderr: "drill: missing: no such file or folder\n" }
  })
}

test "the files are saved, even if problems remain" with scenarios {
  with_show(troubled, () => {
    result = run_command("show -o plans/new")
    expect result.exit_code == 1
    expect read_file("plans/new/report.txt") == result.stdout
    expect read_file("plans/new/cards.txt")?.contains("T1 (Ada), Trumpets") == true
  })
}

test "each file holds the whole of what it's named for" with scenarios {
  planned = drill.plan(script.read(troubled))
  with_show(troubled, () => {
    _ = run_command("show -o plans")
    expect read_file("plans/cards.txt") == cards.write(planned)
    expect read_file("plans/cards.html") == printable.write(planned)
    expect read_file("plans/drill.svg") == animation.write(planned)
  })
}

test "the show is never overwritten" with scenarios {
  with_show(clean, () => {
    write_file("cards.txt", clean)
    expect run_command("cards.txt -o .") == CommandResult {
      exit_code: 2,
      stderr: "drill: saving in that folder would overwrite the show\n",
    }

    expect read_file("cards.txt") == clean
  })
}

test "a folder that can't be made exits with 3" with scenarios {
  with_show(clean, () => {
    write_file("taken", "a file")
    expect run_command("show -o taken").exit_code == 3
  })
}
