import random
import ./formation { Formation }
import ./matching {
  Departure, fills, front, octet, place, second_places, second_set, sections_on, unhurried,
}
import ./samples { Design, all_orders, at }
import ./script
import ./show { Limits, Show }
import ./splits { slow_total_groups, splits_in }

// Lists who stands on each spot, in the order of the spots.
fn roll(formation: Formation, band: Band, places: [Point]) -> Text {
  formation.spots()
    .filter_map(spot => places.find(spot))
    .map(marcher => band.marchers[marcher].label)
    .join(" ")
}

fn roll_after(start: Str, to: Str) -> Text {
  drawn = octet(start, to)
  roll(second_set(drawn), drawn.band, second_places(drawn))
}

test "the band opens in the order that it's listed" {
  drawn = octet(each(front, "circle 0,20 radius 6", "line 0,0 to 6,0\nline 0,2 to 6,2"), front)
  expect roll(drawn.opening, drawn.band, place(drawn.opening, drawn.band, none))
    == "T1 T2 T3 D1 D2 D3 S1 S2"
}

test "people take the nearest spots, whichever way a shape was drawn" {
  expect roll_after(front, "line 0,20 to 14,20") == "T1 T2 T3 D1 D2 D3 S1 S2"
  expect roll_after(front, "line 14,20 to 0,20") == "S2 S1 D3 D2 D1 T3 T2 T1"
}

test "a section stays together even where mixing would be shorter" {
  rows = "line 0,2 to 12,2 for T\nline 2,4 to 14,4 for D\nline 20,4 to 22,4"
  expect roll_after(rows, front) == "T1 T2 T3 D1 D2 D3 S1 S2"
}

test "a section may lie across the start of a ring" {
  drawn = octet(
    "line 0,10 to 7,17 to 0,24 to -7,17 to 0,10",
    "line 7,17 to 0,24 to -7,17 to 0,10 to 7,17",
  )
  expect second_places(drawn) == place(drawn.opening, drawn.band, none)
}

test "thirteen sections keep their order when their formation only moves over" {
  var text = ""
  for i, size in [2, 12, 12, 6, 7, 6, 3, 6, 5, 2, 7, 11, 10] {
    text.add("section {"ABCDEFGHIJKLM"[i..i + 1]} {size} Winds\n")
  }

  drawn = script.read("""
    {text}
    start A
      circle 0,42 radius 30
      circle 0,42 radius 20
    move 16 to B
      circle -16,42 radius 30
      circle -16,42 radius 20
    """)
  expect roll(second_set(drawn), drawn.band, second_places(drawn))
    == roll(drawn.opening, drawn.band, place(drawn.opening, drawn.band, none))
}

test "a section gathers around its pinned member" {
  expect roll_after(front, "line 0,20 to 14,20\npin S2 at 0,20") == "S2 S1 T1 T2 T3 D1 D2 D3"
}

test "a section comes to its pin, even from near enough not to be split" {
  expect roll_after(front, "line 0,20 to 14,20\npin D1 at 0,20") == "D1 D2 D3 T1 T2 T3 S1 S2"
}

test "a pin at the end of a row, on someone who's already there, moves nobody" {
  rows = "line 0,10 to 6,10\nline 0,16 to 6,16"
  expect roll_after(rows, rows) == "T1 T2 T3 D1 D2 D3 S1 S2"
  expect roll_after(rows, "{rows}\npin D1 at 6,10") == "T1 T2 T3 D1 D2 D3 S1 S2"
}

test "sections are reordered so that none is split between two shapes" {
  drawn = octet(front, "line 0,20 to 2,20\nline 30,20 to 40,20")
  expect roll(second_set(drawn), drawn.band, second_places(drawn)) == "S1 S2 T1 T2 T3 D1 D2 D3"
  expect splits_in(second_set(drawn), drawn.band, second_places(drawn)) == []
}

test "on one unbroken shape with no pins, no section is split" (
  design: Design,
  origins: [Point; 12],
) {
  if design.opening.layout is :two_rows { return }
  drawn = script.read(design.text())
  formation = Formation { ..drawn.opening, pins: drawn.opening.pins.filter(pin => pin.is_solo) }
  places = place(formation, drawn.band, unhurried(origins[..drawn.band.marchers.size]))
  expect splits_in(formation, drawn.band, places) == []
}

type Scattered { origins: [Point; 8], pinned: u8, spot: u8, is_ring: Bool }

test "from anywhere, each section's unpinned members take consecutive spots" (from: Scattered) {
  drawn = octet(front, if from.is_ring { "circle 0,20 radius 6" } else { front })
  spots = second_set(drawn).spots()
  pin = Pin { line: 1, marcher: from.pinned % 8, at: spots[from.spot % 8], is_solo: false }
  places =
    place(Formation { ..second_set(drawn), pins: [pin] }, drawn.band, unhurried(from.origins))
  expect fills(places, spots, [pin])

  var sections = sections_on(spots.filter(spot => spot != pin.at), drawn.band, places)
  sections.dedup()
  wraps = from.is_ring and sections.first() == sections.last()
  expect sections.size == if wraps { 4 } else { 3 }
}

// Every way to give three sections a run each of the unpinned spots, as the section on each spot.
fn all_seatings(sizes: [Int], is_ring: Bool) -> List<List<Int>> {
  var seatings = List<List<Int>>()
  for order in all_orders([0, 1, 2]) {
    row = order.flat_map(section => List.filled(sizes[section], section))
    for turn in 0..=if is_ring { row.size } else { 0 } { seatings.push(row[turn..] + row[..turn]) }
  }

  seatings
}

test "sections take unbroken runs, and no other order of them has fewer splits" (
  design: Design,
  origins: [Point; 12],
) {
  drawn = script.read(design.text())
  (formation, people) = (drawn.opening, drawn.band.marchers)
  places = place(formation, drawn.band, unhurried(origins[..people.size]))
  for pool in formation.pools {
    pins = formation.pins.filter(pin => pool.marchers.has(pin.marcher))
    spots = pool.chain.spots.filter(spot => not pins.any(pin => pin.at == spot))
    chosen =
      spots.filter_map(spot => places.find(spot)).map(marcher => Int(people[marcher].section))
    seatings = all_seatings(
      [0, 1, 2].map(section => chosen.count(each => each == section)),
      pool.chain.is_ring,
    )
    index = seatings.find(chosen)
    expect index is not none

    groups = seatings.map(seating => [0, 1, 2].sum(section => {
      var members = pins.filter(pin => people[pin.marcher].section == section).map(pin => pin.at)
      for i, spot in spots {
        if seating[i] == section { members.push(spot) }
      }

      count_groups(members, hop_for(pool.chain.interval))
    }))

    expect index.map(i => groups[i]) == groups.min()
  }
}

type Floor = line | ring | near_rows | far_rows

table Floor.shapes(self) -> Str {
  :line      => "line -12,42 to 12,42"
  :ring      => "circle 0,42 radius 6"
  :near_rows => "line -6,40 to 6,40\nline -6,43 to 6,43"
  :far_rows  => "line -6,30 to 6,30\nline -3,54 to 3,54"
}

// Sections of one to four people on some shapes. The seed picks their sizes.
fn crowd(sections: Int, floor: Floor, edit rng: random.Rng) -> Show {
  var text = ""
  for i in 1..=sections {
    text.add(
      "section {"A".repeat(i)} {if i <= 2 { 2 + rng.below(3) } else { 1 + rng.below(4) }} Winds\n"
    )
  }

  script.read("{text}start A\n{floor.shapes()}\nhold 1")
}

// The section on each spot once the band has taken its places with these pins, in the opening or
// after a move from anywhere. The move is so short that most strides are overlong.
fn Show.seating(self, pins: List<Pin>, edit rng: random.Rng) -> List<Size> {
  origins = @band.marchers.map(_ => at(rng.below(60) - 30, 20 + rng.below(40)))
  move = Departure { places: origins, beats: 8, limits: Limits {} }
  places = place(Formation { ..@opening, pins }, @band, if rng.below(3) == 0 { none } else { move })
  sections_on(@opening.spots(), @band, places)
}

// The section on each spot, if the sections stand in this order and are turned this far round.
fn Band.in_order(self, order: [Size], turn: Int) -> List<Size> {
  row = order.flat_map(
    section => @marchers.map(each => each.section).filter(each => each == section)
  )
  row[turn..] + row[..turn]
}

test "whatever the pins, sections are unbroken if an order keeps the pins and splits no more" (
  floor: Floor,
  seed: u16,
) {
  var rng = random.new(seed)
  drawn = crowd(2 + rng.below(4), floor, edit rng)
  (band, spots) = (drawn.band, drawn.opening.spots())
  var people = List.filled_by(spots.size, i => Size(i)), positions = copy people
  rng.shuffle(edit people)
  rng.shuffle(edit positions)
  pins = List.filled_by(1 + rng.below(3), i => Pin {
    line: 1,
    marcher: people[i],
    at: spots[positions[i]],
    is_solo: false,
  })

  var unbroken = List<List<Size>>()
  for order in all_orders(List.filled_by(band.sections.size, i => Size(i))) {
    for turn in 0..if floor is :ring { spots.size } else { 1 } {
      seating = band.in_order(order, turn)
      if (List.filled_by(pins.size, i => i)).all(
        i => seating[positions[i]] == band.marchers[people[i]].section
      ) {
        unbroken.push(seating)
      }
    }
  }

  chosen = drawn.seating(pins, edit rng)
  chain = drawn.opening.pools[0].chain
  groups = slow_total_groups(chosen, chain)
  expect unbroken.has(chosen) or unbroken.all(seating => slow_total_groups(seating, chain) > groups)
}

test "up to twelve sections are unbroken, if their pins were taken from an unbroken order" (
  is_ring: Bool,
  seed: u16,
) {
  var rng = random.new(seed)
  drawn = crowd(6 + rng.below(7), if is_ring { :ring } else { :line }, edit rng)
  (band, spots) = (drawn.band, drawn.opening.spots())
  var order = List.filled_by(band.sections.size, i => Size(i))
  rng.shuffle(edit order)
  planted = band.in_order(order, if is_ring { rng.below(spots.size) } else { 0 })

  var pins = List<Pin>(), waiting = List.filled_by(spots.size, i => Size(i))
  for i, section in planted {
    if rng.below(6) > 0 { continue }
    next =
      waiting.find_where(who => band.marchers[who].section == section) else panic("nobody is left")
    pins.push(Pin { line: 1, marcher: waiting.remove(next), at: spots[i], is_solo: false })
  }

  var runs = drawn.seating(pins, edit rng)
  runs.dedup()
  wraps = is_ring and runs.first() == runs.last()
  expect runs.size == band.sections.size + Int(wraps)
}

// The opening for T1 to T3, D1 and D2, and F1 and F2.
fn septet(shapes: Str) -> Text {
  drawn = script.read(
    "section T 3 Trumpets\nsection D 2 Drums\nsection F 2 Flutes\nstart A\n{shapes}\nhold 1"
  )
  roll(drawn.opening, drawn.band, place(drawn.opening, drawn.band, none))
}

test "a section that's wholly pinned doesn't stand inside another" {
  expect septet("line 0,10 to 12,10\npin D1 at 4,10\npin D2 at 6,10") == "F1 F2 D1 D2 T1 T2 T3"
}

test "sections stay mingled if no order would mend them all" {
  expect septet("line 0,10 to 12,10\npin D1 at 2,10\npin D2 at 4,10") == "T1 D1 D2 T2 T3 F1 F2"

  // With the flutes first, only the drums would be broken.
  expect septet("line 0,10 to 12,10\npin D1 at 4,10\npin D2 at 12,10") == "T1 T2 D1 T3 F1 F2 D2"
}

test "sections stay mingled if the unbroken order would split one" {
  expect septet("line 0,10 to 8,10\nline 30,10 to 32,10\npin D1 at 4,10") == "T1 T2 D1 T3 D2 F1 F2"
}
