// Counts the groups that each section stands in, to find those that are split.
import ./field { Point, five_yards, step }
import ./formation { Formation }

// A section whose members stand in several groups.
pub data Split { section: Size, groups: Int }

// Lists the sections that don't stand together. A soloist doesn't count. `before` holds the last
// formation's splits, which a rigid cohort keeps, since only rounding could change its count.
pub fn find_splits(formation: Formation, places: [Point], before: [Split] = []) -> List<Split> {
  var splits = List<Split>()
  for cohort in formation.cohorts {
    if cohort.is_rigid {
      splits.extend(before.filter(split => split.section == cohort.section))
      continue
    }

    groups = count_groups(cohort.marchers.map(marcher => places[marcher]), hop_for(cohort.interval))
    if groups > 1 { splits.push(Split { section: cohort.section, groups }) }
  }

  splits
}

// People this close stand together. The half step allows for spots being rounded to the grid.
pub fn hop_for(interval: F64) -> F64 { max(F64(five_yards), interval + F64(step / 2)) }

pub fn count_groups(points: [Point], hop: F64) -> Int {
  var unvisited = copy points, groups = 0
  while unvisited.pop() is some(seed) {
    groups += 1
    var frontier: List<Point> = [seed]
    while frontier.pop() is some(point) {
      for i in reverse 0..unvisited.size {
        if point.distance(unvisited[i]) <= hop { frontier.push(unvisited.swap_remove(i)) }
      }
    }
  }

  groups
}
