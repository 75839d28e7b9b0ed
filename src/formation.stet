// Turns what a director drew for one formation into spots, and says who may stand on which.
import ./band { Band }
import ./field { Point }
import ./maneuvers { Maneuver, Squad, members_of }
import ./mistake { Mistake }
import ./route { Route }
import ./shapes { Chain, Figure }

// What a line of a formation tells some sections to do. With no sections, it's for every section
// that no other instruction names.
pub data Instruction { line: Int, sections: Set<Size>, task: Task }

pub type Task = shapes(figures: List<Figure>) | maneuver(Maneuver)

// A plain pin names a spot on a shape, and a solo makes a spot of its own.
pub data Pin { line: Int, marcher: Size, at: Point, is_solo: Bool }

pub data Sketch {
  line: Int,
  name: Text,
  instructions: List<Instruction> = [],
  pins: List<Pin> = [],
}

// The marchers who share some shapes, in the band's order, and just as many spots for them. A
// soloist is a pool of one.
pub data Pool { marchers: List<Size>, chain: Chain }

// The members of a section who should stand together, which leaves out its soloists.
pub data Cohort { section: Size, marchers: List<Size>, footing: Footing }

// How a cohort comes to its places: on shapes, by a slide or a rotation, or behind a leader.
pub type Footing = on_shapes(interval: F64) | rigid | following

// Those in squads have no spots yet, since where they end depends on where they set off from.
pub data Formation {
  line: Int,
  name: Text,
  pins: List<Pin>,
  pools: List<Pool> = [],
  squads: List<Squad> = [],
  cohorts: List<Cohort> = [],
}

pub spec fn spots_of(pools: [Pool]) -> [Point] { pools.flat_map(pool => pool.chain.spots) }

pub fn Formation.spots(self) -> List<Point> {
  claim result == spots_of(@pools)

  @pools.flat_map(pool => pool.chain.spots)
}

// How many people there's a spot or a maneuver for.
pub spec fn Formation.headcount(self) -> Int { spots_of(@pools).size + members_of(@squads).size }

// Everyone in its pools and squads is one of this many marchers.
spec fn Formation.is_within(self, marchers: Int) -> Bool {
  every each in members_of(@squads) { each < marchers } and every pool in @pools {
    every each in pool.marchers { each < marchers }
  }
}

// There's a spot or a maneuver for everyone, no two spots are at one place, nobody is in two
// squads, and all the pins can be kept at once.
pub spec fn Formation.can_seat(self, marchers: Int) -> Bool {
  @headcount() == marchers
    and spots_of(@pools).all_distinct(spot => spot)
    and members_of(@squads).all_distinct(member => member)
    and every member in members_of(@squads) { member < marchers }
    and every pin in @pins {
      pin.marcher < marchers
        and (spots_of(@pools).has(pin.at) or members_of(@squads).has(pin.marcher))
    }
    and pins_differ(@pins)
}

pub spec fn ends_of(fixed: [(Size, Route)]) -> [Point] { fixed.map(each => each.1.to) }

// The spots and the ends of the squads' routes make a place for everyone. All the routes and all
// the pins can be kept at once.
pub spec fn Formation.can_seat_with(self, fixed: [(Size, Route)], marchers: Int) -> Bool {
  places = spots_of(@pools) + ends_of(fixed)
  places.size == marchers
    and places.all_distinct(place => place)
    and fixed.all_distinct(each => each.0)
    and every each in fixed { each.0 < marchers }
    and pins_differ(@pins)
    and every pin in @pins {
      pin.marcher < marchers
        and places.has(pin.at)
        and every each in fixed { (pin.marcher == each.0) == (pin.at == each.1.to) }
    }
}

pub spec fn pins_differ(pins: [Pin]) -> Bool {
  every i in 0..pins.size {
    every j in 0..i {
      pins[j].marcher != pins[i].marcher and pins[j].at != pins[i].at
    }
  }
}

spec fn has_no_maneuver(instructions: [Instruction]) -> Bool {
  every instruction in instructions { not instruction.is_maneuver() }
}

// Nobody has anywhere to set off from in the opening, so it can't have a maneuver.
pub fn lay_out_opening(sketch: Sketch, band: Band) -> Formation {
  claim if succeeds {
    result.can_seat(band.marchers.size) and result.squads.is_empty()
  }

  if sketch.instructions.first_where(instruction => instruction.is_maneuver()) is some(early) {
    fail Mistake {
      line: early.line,
      message: "a maneuver can't be in the start; begin a 'move' first",
    }
  }

  lay_out(sketch, band)
}

pub fn lay_out(sketch: Sketch, band: Band) -> Formation {
  claim if succeeds {
    result.can_seat(band.marchers.size) and result.pins == sketch.pins
  }

  claim if succeeds and has_no_maneuver(sketch.instructions) { result.squads.is_empty() }

  check_pins_differ(sketch.pins, band)
  var formation = Formation { line: sketch.line, name: sketch.name, pins: sketch.pins }
  var waiting = formation.seat_soloists(band)
  for instruction in merge_by_sections(sketch.instructions) {
    invariant formation.headcount() + waiting.size == band.marchers.size
    invariant (members_of(formation.squads) + waiting).all_distinct(each => each)

    // Calling people up only reorders them, so nobody gets into a second squad.
    spec unseated = members_of(formation.squads) + waiting
    called = call_up(edit waiting, instruction, band)
    prove is_permutation(members_of(formation.squads) + called + waiting, unseated)
    prove (members_of(formation.squads) + called + waiting).all_distinct(each => each)
    formation.add(instruction, called, band)
  }

  if waiting.first() is some(marcher) {
    section = band.sections[band.marchers[marcher].section]
    fail Mistake { line: sketch.line, message: "this formation has no shape for {section.name}" }
  }

  check_spots_differ(formation)
  check_pins_are_on_spots(formation, band)
  formation
}

// Gives each soloist a pool of their own, and returns everyone else.
fn Formation.seat_soloists(edit self, band: Band) -> List<Size> {
  claim result.all_distinct(each => each)

  var waiting = List<Size>()
  for marcher in 0..band.marchers.size {
    // Everyone so far has a spot, or is waiting for one.
    invariant @headcount() + waiting.size == (old self).headcount() + marcher
    invariant every each in waiting { each < marcher }

    if @pins.first_where(pin => pin.is_solo and pin.marcher == marcher) is some(solo) {
      chain = Chain { spots: [solo.at], is_ring: false, interval: 0.0 }
      @pools.push(Pool { marchers: [marcher], chain })
    } else {
      waiting.push(marcher)
    }
  }

  waiting
}

// Takes the people that an instruction is for out of those who are waiting.
fn call_up(edit waiting: List<Size>, instruction: Instruction, band: Band) -> List<Size> {
  claim is_permutation(result + waiting, old waiting)

  called = waiting.filter(marcher => instruction.is_for(band.marchers[marcher].section))
  waiting.retain(marcher => not instruction.is_for(band.marchers[marcher].section))
  called
}

// Makes a pool or a squad of an instruction's people, and a cohort of each section among them.
fn Formation.add(edit self, instruction: Instruction, marchers: [Size], band: Band) {
  claim if succeeds {
    members_of(@squads)
      == members_of(old @squads) + if instruction.is_maneuver() { marchers } else { [] }
  }

  footing: Footing = match instruction.task {
    :shapes(figures) => {
      chain = space(figures, marchers.size, instruction.line)
      @pools.push(Pool { marchers, chain })
      :on_shapes(chain.interval)
    }
    :maneuver(maneuver) => {
      @squads.push(Squad(instruction.line, maneuver, marchers, band))
      if maneuver.is_rigid() { :rigid } else { :following }
    }
  }

  for section, members in marchers.group_by(marcher => band.marchers[marcher].section) {
    @cohorts.push(Cohort { section, marchers: members, footing })
  }
}

// Refuses the squads' routes if one ends where someone else does, or anywhere but on its marcher's
// pin.
pub fn Formation.check_ends(self, fixed: [(Size, Route)], band: Band) {
  proved require @can_seat(band.marchers.size)
  proved require fixed.map(each => each.0) == members_of(@squads)

  claim if succeeds { @can_seat_with(fixed, band.marchers.size) }
  claim if @squads.is_empty() { succeeds }

  if @squads.is_empty() { return }
  var taken = Set.of(@spots())
  for done, (marcher, route) in fixed {
    invariant every spot in spots_of(@pools) { taken.has(spot) }
    invariant every i in 0..done { taken.has(fixed[i].1.to) }
    invariant (spots_of(@pools) + ends_of(fixed[..done])).all_distinct(spot => spot)

    if not taken.add(route.to) {
      label = band.marchers[marcher].label
      message = "{label} and someone else would both end at {route.to.coordinates()}"
      fail Mistake { line: @line, message }
    }
  }

  for pin in @pins {
    if fixed.first_where(each => each.0 == pin.marcher) is some((_, route)) and route.to != pin.at {
      message = "{band.marchers[pin.marcher].label} ends this move at {route.to.coordinates()}"
      fail Mistake { line: pin.line, message }
    }
  }
}

fn Instruction.is_for(self, section: Size) -> Bool {
  @sections.is_empty() or @sections.has(section)
}

fn Instruction.is_maneuver(self) -> Bool { @task is :maneuver(_) }

// A maneuver has its sections to itself.
fn Instruction.excludes(self, other: Instruction) -> Bool {
  (@is_maneuver() or other.is_maneuver())
    and (@sections == other.sections or @sections.has_any(other.sections))
}

fn space(figures: [Figure], count: Int, line: Int) -> Chain {
  claim if succeeds { result.spots.size == count }

  shapes.space(figures, count) catch e {
    message: Text = match e {
      :too_few(needed) => "the ends and corners need {needed.with_noun("marcher", "marchers")}, but these shapes get {count}"
      :off_field => "this shape, or a later one for the same sections, leaves the field"
    }

    fail Mistake { line, message }
  }
}

// Shapes for the same sections are spaced as one. Those that name no section come last.
fn merge_by_sections(written: [Instruction]) -> List<Instruction> {
  claim if succeeds and has_no_maneuver(written) { has_no_maneuver(result) }

  var merged = List<Instruction>()
  for next in written {
    if next.task is :shapes(more)
        and merged.find_where(other => other.sections == next.sections) is some(same)
        and edit merged[same].task is :shapes(figures) {
      figures.extend(more)
    } else {
      check_sections_are_free(next, merged)
      merged.push(next)
    }
  }

  merged.sorted_by(instruction => instruction.sections.is_empty())
}

fn check_sections_are_free(next: Instruction, earlier: [Instruction]) {
  if earlier.first_where(other => other.excludes(next)) is some(other) {
    fail Mistake {
      line: next.line,
      message: "this is for the same people as line {other.line}, but a section in a maneuver can't have another, or shapes",
    }
  }

  if earlier.first_where(other => other.sections.has_any(next.sections)) is some(other) {
    fail Mistake {
      line: next.line,
      message: "this shares a section with line {other.line}, so both must list the same sections",
    }
  }
}

fn check_pins_differ(pins: [Pin], band: Band) {
  claim succeeds == pins_differ(pins)

  for i, pin in pins {
    for earlier in pins[..i] {
      label = band.marchers[earlier.marcher].label
      if earlier.marcher == pin.marcher or earlier.at == pin.at {
        message = "{label} is already pinned to {earlier.at.coordinates()}, on line {earlier.line}"
        fail Mistake { line: pin.line, message }
      }
    }
  }
}

fn check_spots_differ(formation: Formation) {
  claim succeeds == spots_of(formation.pools).all_distinct(spot => spot)

  var seen = Set<Point>()
  for spot in formation.spots() {
    if not seen.add(spot) {
      message = "this formation has two spots at {spot.coordinates()}; move a shape, or if shapes for the same sections cross there, end them there"
      fail Mistake { line: formation.line, message }
    }
  }
}

// A pin on someone in a squad has to wait until it's known where they end.
fn check_pins_are_on_spots(formation: Formation, band: Band) {
  proved require formation.is_within(band.marchers.size)

  claim if succeeds {
    every pin in formation.pins {
      pin.marcher < band.marchers.size
        and (spots_of(formation.pools).has(pin.at) or members_of(formation.squads).has(pin.marcher))
    }
  }

  for pin in formation.pins {
    if not formation.squads.any(squad => squad.marchers.has(pin.marcher)) {
      check_pin_is_on_a_spot(pin, formation.pools, band)
    }
  }
}

fn check_pin_is_on_a_spot(pin: Pin, pools: [Pool], band: Band) {
  claim if succeeds {
    any pool in pools {
      pool.marchers.has(pin.marcher) and pool.chain.spots.has(pin.at)
    }
  }

  pool =
    pools.first_where(each => each.marchers.has(pin.marcher)) else panic("a marcher has no pool")
  nearest =
    pool.chain.spots.min_by(spot => spot.squared_distance(pin.at)) else panic("a pool has no spots")
  if nearest != pin.at {
    label = band.marchers[pin.marcher].label
    message = "{label}'s shapes have no spot at {pin.at.coordinates()}; the nearest is {nearest.coordinates()}"
    fail Mistake { line: pin.line, message }
  }
}
