// The first show in README.md has to run as it's shown there.
import server/scenarios { CommandResult, read_file, run_command }
import /src/main { with_show }

const readme: Str = embed "../../README.md"

test "the README's show gives its report and its card" with scenarios {
  [_, show, _, report, _, card, _] =
    readme.split_text("```\n").list() else panic("the README doesn't have three fenced blocks")
  with_show(show, () => {
    expect run_command("show -o plans") == CommandResult { stdout: report }
    expect read_file("plans/cards.txt")?.contains("\n\n{card}\n") == true
  })
}
