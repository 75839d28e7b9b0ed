// The director's report: each set, and whatever is still wrong with it.
import ./band { Band }
import ./drill { Drill, Move }
import ./route
import ./show { Limits }
import ./splits { Split }

pub fn write(planned: Drill) -> Text {
  marchers = planned.band.marchers.size.with_noun("marcher", "marchers")
  var out = "{planned.settings.title}: {marchers}, {planned.moves.size + 1} sets, {count_beats(planned.beats())}\n\n"
  out.add("Set 1, {planned.opening.name}\n")
  out.add(split_lines(planned.opening.census.splits, planned.band))
  for i, move in planned.moves {
    out.add(
      "Set {drill.set_number(i)}, {move.name}: {count_beats(move.beats)}{count_detours(move)}\n"
    )
    out.add(hazard_lines(move, planned.band, planned.settings.limits))
    out.add(split_lines(move.census.splits, planned.band))
  }

  collisions = planned.moves.sum(move => move.collisions.size).with_noun("collision", "collisions")
  strides = planned.moves
    .sum(move => move.long_strides.size)
    .with_noun("overlong stride", "overlong strides")
  out + "\n{collisions} and {strides} remain.\n"
}

fn count_beats(beats: Int) -> Text { beats.with_noun("beat", "beats") }

fn count_detours(move: Move) -> Text {
  bent = move.routes.count(route => route.bend is not none)
  delayed = move.routes.count(route => route.delay > 0)
  if bent + delayed == 0 { "" } else { ", {bent} bent and {delayed} delayed" }
}

fn hazard_lines(move: Move, band: Band, limits: Limits) -> Text {
  var out = ""
  for collision in move.collisions {
    (first, second) = (band.marchers[collision.first], band.marchers[collision.second])
    out.add("  Collision: {first.title()} and {second.title()} on {name_beats(collision.beats)}\n")
  }

  for long in move.long_strides {
    who = band.marchers[long.marcher]
    ending = name_own_limit(who.section, limits)
    out.add(
      "  Overlong stride: {who.title()} on {name_beats(long.beats())}, at {long.longest().stride()}{ending}\n"
    )
  }

  out
}

// Such as " (limit 7 to 5)", or nothing for a section that keeps the band's limit.
fn name_own_limit(section: Size, limits: Limits) -> Text {
  limit = limits.section_strides.get(section) else return ""
  " (limit {route.stride_text(limit)})"
}

fn split_lines(splits: [Split], band: Band) -> Text {
  splits
    .map(
      split => "  Split section: {band.sections[split.section].name}, in {split.groups} groups\n"
    )
    .join("")
}

// Such as "beats 2, 5-7". The beats are in order.
pub fn name_beats(beats: [Int]) -> Text {
  var ranges = List<Text>(), first = 0
  for i, beat in beats {
    if beats.get(i + 1) == beat + 1 { continue }
    ranges.push(route.beat_range(beats[first], beat))
    first = i + 1
  }

  "{if beats.size == 1 { "beat" } else { "beats" }} {ranges.join(", ")}"
}

expect name_beats([3]) == "beat 3"
expect name_beats([2, 5, 6, 7, 9, 10]) == "beats 2, 5-7, 9-10"
