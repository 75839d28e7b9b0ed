import ./hazards
import ./samples { Design, at, read_beats }
import ./script

// The problems under each set's heading, with any beats spelled out.
fn read_problems(report: Str) -> List<List<Text>> {
  var sets = List<List<Text>>()
  for line in report.lines() {
    if line.starts_with("Set {sets.size + 1}, ") { sets.push([]) }
    problem = line.strip_prefix("  ") else continue
    sets[sets.size - 1].push(spell_out(problem))
  }

  sets
}

fn spell_out(problem: Str) -> Text {
  (who, some(rest)) = problem.cut_text(" on ") else return problem
  (beats, stride) = rest.cut_text(", at ")
  "{who} {read_beats(beats)}{stride else ""}"
}

fn expected_splits(splits: [Split]) -> List<Text> {
  names = ["Trumpets", "Drums", "Sousas"]
  splits.map(split => "Split section: {names[split.section]}, in {split.groups} groups")
}

test "every problem of any show is listed under its own set, and nothing else is" (design: Design) {
  planned = drill.plan(script.read(each(design.texts())))
  labels = planned.band.marchers.map(marcher => marcher.label)
  var expected: List<List<Text>> = [expected_splits(planned.opening.census.splits)]
  for move in planned.moves {
    collisions: List<Text> = move.collisions.map(
      each => "Collision: {labels[each.first]} and {labels[each.second]} {each.beats}"
    )
    strides: List<Text> = move.long_strides.map(long => {
      beats = List
        .filled_by(move.beats + 1, beat => beat)
        .filter(beat => long.legs.any(leg => leg.start < beat <= leg.end))
      longest = long.legs.max_by(leg => leg.from.distance(leg.to) / F64(leg.end - leg.start))
        else panic("no leg")
      ending: Text = match design.section_strides[planned.band.marchers[long.marcher].section] {
        some(limit) if limit % 10 == 0 => " (limit {limit / 10} to 5)"
        some(limit) => " (limit {limit / 10}.{limit % 10} to 5)"
        none => ""
      }

      "Overlong stride: {labels[long.marcher]} {beats}{longest.stride()}{ending}"
    })

    expected.push(collisions + strides + expected_splits(move.census.splits))
  }

  report = write(planned)
  expect read_problems(report) == expected

  totals = report.lines().last()?.words().filter_map(word => word.to_int())
  expect totals == [report.count("  Collision: "), report.count("  Overlong stride: ")]
}

test "each set lists its own splits, and counts its detours" {
  show = """
    section T 4 Tubas
    section D 3 Drums
    start Rows
      line 0,10 to 6,10 for T
      line 0,40 to 4,40
    move 32 to Pairs
      line -10,10 to -8,10 for T
      line 8,10 to 10,10 for T
      line 0,40 to 4,40
      pin D1 at 4,40
      pin D3 at 0,40
    hold 2
    move 32 to Scatter
      line -12,10 to 12,10 for T
      line -12,40 to 12,40
      solo T1 at 0,0
    move 32 to Mingle
      line -18,25 to 18,25
      pin D1 at -18,25
      pin D2 at 0,25
      pin D3 at 18,25
    """
  expect write(drill.plan(script.read(show))) == """
    Drill: 7 marchers, 5 sets, 98 beats

    Set 1, Rows
    Set 2, Pairs: 32 beats, 2 bent and 0 delayed
      Split section: Tubas, in 2 groups
    Set 3, Hold: 2 beats
    Set 4, Scatter: 32 beats
    Set 5, Mingle: 32 beats, 0 bent and 2 delayed
      Split section: Tubas, in 2 groups
      Split section: Drums, in 3 groups

    0 collisions and 0 overlong strides remain.

    """
}

test "nothing is left out of a long list" {
  show =
    "clearance 100\nsection T 60 Tubas\nstart A\nline 0,0 to 59,0\nmove 1 to B\nline 0,9 to 59,9"
  report = write(drill.plan(script.read(show)))
  expect read_problems(report)[1].size == 1770 + 60
  expect report.ends_with("\n1,770 collisions and 60 overlong strides remain.\n")
}

test "a marcher's overlong legs are listed and counted as one, with the longest stride" {
  var planned = drill.plan(script.read("section T 1 Tuba\nstart A\nsolo T1 at 0,0\nhold 8"))
  bend = route.Bend { at: at(8, 0), beat: 4 }
  bent = route.Route { from: at(0, 0), to: at(8, 10), beats: 8, bend }
  planned.moves[0].long_strides = hazards.find_long_strides([bent], [50])
  expect write(planned).ends_with(
    "  Overlong stride: T1 on beats 1-8, at 3.2 to 5\n\n0 collisions and 1 overlong stride remain.\n"
  )
}

test "a maneuver's overlong legs needn't be consecutive, and its checkpoints aren't bends" {
  show = "section T 1 Tuba\nstart A\nsolo T1 at 0,0\nmove 12 to B\nfollow T1 to 12,0 to 12,2 to 2,2 every 4"
  expect write(drill.plan(script.read(show)))
    .contains("Set 2, B: 12 beats\n  Overlong stride: T1 on beats 1-4, 9-12, at 4 to 5\n\n")
}
