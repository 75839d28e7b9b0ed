import random
import ./drill
import ./matching { front, octet, place, second_places, second_set }
import ./samples { Design, at }
import ./script
import ./shapes { Chain }

// The splits of a formation, if it were the opening.
pub fn splits_in(formation: Formation, band: Band, places: [Point]) -> List<Split> {
  Census.of_opening(formation, places, band).splits
}

test "a split that can't be helped is found, and a solo isn't one" {
  pinned = octet(front, "line 0,20 to 28,20\npin S1 at 0,20\npin S2 at 28,20")
  expect splits_in(second_set(pinned), pinned.band, second_places(pinned))
    == [Split { section: 2, groups: 2 }]
  solo = octet(front, "{front}\nsolo T2 at 60,60")
  expect second_places(solo)[1] == at(60, 60)
  expect splits_in(second_set(solo), solo.band, second_places(solo)) == []
}

// The groups of four tubas, who stand in two pairs.
fn tuba_groups(first: Str, second: Str) -> Int {
  drawn = script.read("section T 4 Tubas\nstart A\nline {first}\nline {second}\nhold 1")
  splits = splits_in(drawn.opening, drawn.band, place(drawn.opening, drawn.band, none))
  splits.first()?.groups else 1
}

// Five yards is eight steps, in any direction.
test tuba_groups {
  "0,0 to 2,0", "10,0 to 12,0"        => 1
  "0,0 to 2,0", "10.25,0 to 12,0"     => 2
  "0,0 to 2,0", "0,8 to 2,8"          => 1
  "0,0 to 2,0", "0,8.25 to 2,8.25"    => 2
  "0,0 to 2,0", "7.5,5.75 to 9,5.75"  => 1
  "0,0 to 2,0", "7.75,5.75 to 9,5.75" => 2
}

test "on shapes that are spaced wider than five yards, a hop is their interval and half a step" {
  expect tuba_groups("0,0 to 12,0", "24.5,0 to 26,0") == 1
  expect tuba_groups("0,0 to 12,0", "24.75,0 to 26,0") == 2
  expect tuba_groups("0,0 to 2,0", "14.5,0 to 26.5,0") == 1
}

// Gives everyone the lowest number of anyone they can hop to, until that must have spread.
fn slow_groups(points: [Point], hop: F64) -> Int {
  var numbers = List.filled_by(points.size, i => i)
  for _ in points {
    for i, a in points {
      for j, b in points {
        if F64(a.x - b.x).hypot(F64(a.y - b.y)) <= hop { numbers[i] = min(numbers[i], numbers[j]) }
      }
    }
  }

  Set.of(numbers).size
}

// How many groups the sections stand in, in all, given the section on each of the chain's spots.
pub fn slow_total_groups(seating: [Size], chain: Chain) -> Int {
  sections = List.filled_by(seating.size, i => i).group_by(i => seating[i]).values()
  hop = max(800.0, chain.interval + 50.0)
  sections.sum(positions => slow_groups(positions.map(i => chain.spots[i]), hop))
}

test "however people are shuffled, the splits are those that a slow count finds" (
  design: Design,
  seed: u16,
) {
  drawn = script.read(design.text())
  var rng = random.new(seed), places = drawn.opening.spots()
  rng.shuffle(edit places)

  var expected = List<Split>()
  for section in 0..drawn.band.sections.size {
    members = List.filled_by(places.size, i => Size(i)).filter(marcher => {
      drawn.band.marchers[marcher].section == section
        and not drawn.opening.pins.any(pin => pin.is_solo and pin.marcher == marcher)
    })

    pool =
      drawn.opening.pools.first_where(each => each.marchers.has(members[0])) else panic("no pool")
    groups =
      slow_groups(members.map(marcher => places[marcher]), max(800.0, pool.chain.interval + 50.0))
    if groups > 1 { expected.push(Split { section, groups }) }
  }

  expect splits_in(drawn.opening, drawn.band, places).sorted_by(split => split.section) == expected
}

type Step = slide | rotate | hold | follow | solo_one | solo_two | rejoin | redraw

// Two sections whose gaps are near their hops, so that rounding often tips a count. The seed picks
// the sizes and the angles. A soloist stays out until another takes their place, or they rejoin.
fn parade(steps: [Step], seed: u16) -> Text {
  var rng = random.new(seed), solo = 0
  (half, gap) = (F64(80 + rng.below(20)) / 4.0, F64(30 + rng.below(5)) / 4.0)
  shapes = """
    line {-half},42 to {half},42 for G
    line -2,38 to 0,38 for D
    line {gap},39 to {gap + 2.0},39 for D
    """
  var text = "clearance 0.01\nsection G 6 Guard\nsection D 4 Drums\nstart A\n{shapes}\n"
  for i, kind in steps {
    solo = match kind {
      :solo_one => 1
      :solo_two => 2
      :rejoin => 0
      else => solo
    }

    lines: Text = match kind {
      :hold => ""
      :redraw => shapes
      :slide => "slide {rng.below(3) - 1},0"
      :follow => "follow G6 to {i},{66 + i} for G\nrotate 10 about 0,42"
      else => "rotate {1 + rng.below(45)} about 0,42"
    }

    text.add(if kind is :hold { "hold 1\n" } else { "move 1 to Next\n{lines}\n" })
    if solo > 0 and kind is not :hold { text.add("solo G{solo} at {i},{60 + solo}\n") }
  }

  text
}

test "slides and rotations keep a section's groups, and after anything else they're counted" (
  steps: [Step; 8],
  seed: u16,
) {
  drawn = script.read(parade(steps, seed))
  planned = drill.plan(drawn) catch mistake {
    expect mistake.message.contains("would both end at") or mistake.message.contains("no length")
    return
  }

  var groups = [0, 1].map(section => groups_of(section, planned.opening.census.splits))
  var soloist: Size? = none, last_shapes = copy drawn.opening.pools
  for i, move in planned.moves {
    formation = drawn.cues[i].to else continue
    had_soloist = replace(edit soloist, formation.pins.first()?.marcher)
    if steps[i] is :redraw { last_shapes = formation.pools }
    for cohort in formation.cohorts {
      is_disturbed = cohort.section == 0 and (steps[i] is :follow or soloist != had_soloist)
      if steps[i] is :redraw or is_disturbed {
        places = cohort.marchers.map(marcher => move.routes[marcher].to)
        never_solo = cohort.marchers[cohort.marchers.size - 1]
        pool = last_shapes.first_where(each => each.marchers.has(never_solo)) else panic("no pool")
        groups[cohort.section] = slow_groups(places, max(800.0, pool.chain.interval + 50.0))
      }
    }

    expect [0, 1].map(section => groups_of(section, move.census.splits)) == groups
  }
}

fn groups_of(section: Size, splits: [Split]) -> Int {
  splits.first_where(split => split.section == section)?.groups else 1
}
