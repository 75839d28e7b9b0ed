// Counts the groups that each section stands in, to find those that are split. All that a section
// carries from one set to the next is in its Standing.
import ./band { Band }
import ./field { Point, five_yards, step }
import ./formation { Cohort, Formation }

// A section whose members stand in several groups.
pub data Split { section: Size, groups: Int }

// How one section stands in a set.
data Standing {
  members: List<Size>,  // Those who aren't soloists.
  hop: F64,             // That of the last shapes that any of them stood on.
  groups: Int,
}

// How every section stands in a set, and the splits that are listed for it. The standings are
// frozen so that a hold can share them.
pub type Census { standings: Frozen<List<Standing>>, pub readonly splits: List<Split> }

// The opening follows a census in which nobody has stood anywhere.
pub fn Census.of_opening(opening: Formation, places: [Point], band: Band) -> Census {
  unplaced = Standing { members: [], hop: F64(five_yards), groups: 0 }
  blank = Census { standings: Frozen.of(List.filled(band.sections.size, unplaced)), splits: [] }
  blank.after_move(opening, places)
}

pub fn Census.after_move(self, formation: Formation, places: [Point]) -> Census {
  // A section whose members are all soloists has no cohort, and keeps only its hop.
  var standings = @standings.map(last => Standing { members: [], hop: last.hop, groups: 0 })
  var splits = List<Split>()
  for cohort in formation.cohorts {
    standing = @standings[cohort.section].after_move(cohort, places)
    if standing.groups > 1 {
      splits.push(Split { section: cohort.section, groups: standing.groups })
    }

    standings[cohort.section] = standing
  }

  Census { standings: Frozen.of(standings), splits }
}

// Everyone stands as they did, and no split is listed again.
pub fn Census.after_hold(self) -> Census { Census { standings: @standings, splits: [] } }

fn Standing.after_move(self, cohort: Cohort, places: [Point]) -> Standing {
  hop = match cohort.footing {
    // If no soloist has left or rejoined them, only rounding could change the count.
    :rigid if cohort.marchers == @members => return self
    :rigid | :following => @hop
    :on_shapes(interval) => hop_for(interval)
  }

  groups = count_groups(cohort.marchers.map(marcher => places[marcher]), hop)
  Standing { members: cohort.marchers, hop, groups }
}

// People this close stand together. The half step allows for spots being rounded to the grid.
pub fn hop_for(interval: F64) -> F64 { max(F64(five_yards), interval + F64(step / 2)) }

pub fn count_groups(points: [Point], hop: F64) -> Int {
  var unvisited = copy points, groups = 0
  while unvisited.pop() is some(seed) {
    groups += 1
    var frontier: List<Point> = [seed]
    while frontier.pop() is some(point) {
      for i in reverse 0..unvisited.size {
        if point.distance(unvisited[i]) <= hop { frontier.push(unvisited.swap_remove(i)) }
      }
    }
  }

  groups
}
