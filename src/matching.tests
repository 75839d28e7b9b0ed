import random
import ./field { step }
import ./samples { Design, all_orders, at }
import ./script
import ./show { Show }
import ./splits { slow_total_groups, splits_in }

// A show of one move, for T1 to T3, D1 to D3, and S1 and S2.
pub fn octet(start: Str, to: Str) -> Show {
  script.read(
    "section T 3 Trumpets\nsection D 3 Drums\nsection S 2 Sousas\nstart A\n{start}\nmove 8 to B\n{to}"
  )
}

pub fn second_set(drawn: Show) -> Formation { drawn.cues[0].to else panic("the show has no move") }

// With this many beats, no stride is overlong.
fn unhurried(places: [Point]) -> Departure { Departure { places, beats: 1000, limits: Limits {} } }

// In these shows, a slide and the runs have to agree.
pub fn second_places(drawn: Show) -> List<Point> {
  before = place(drawn.opening, drawn.band, none)
  places = place(second_set(drawn), drawn.band, unhurried(before))
  expect places_in_runs(second_set(drawn), drawn.band, before) == places
  places
}

// Where the runs would put everyone, even if the picture only slides.
fn places_in_runs(formation: Formation, band: Band, origins: [Point]) -> List<Point> {
  var places = copy origins
  for pin in formation.pins { places[pin.marcher] = pin.at }
  for pool in formation.pools {
    for (marcher, spot) in take_runs(pool, formation.pins, band, origins) { places[marcher] = spot }
  }

  places
}

// Lists who stands on each spot, in the order of the spots.
fn roll(formation: Formation, band: Band, places: [Point]) -> Text {
  formation.spots()
    .filter_map(spot => places.find(spot))
    .map(marcher => band.marchers[marcher].label)
    .join(" ")
}

fn roll_after(start: Str, to: Str) -> Text {
  drawn = octet(start, to)
  roll(second_set(drawn), drawn.band, second_places(drawn))
}

pub const front = "line 0,10 to 14,10"

test "the band opens in the order that it's listed" {
  drawn = octet(each(front, "circle 0,20 radius 6", "line 0,0 to 6,0\nline 0,2 to 6,2"), front)
  expect roll(drawn.opening, drawn.band, place(drawn.opening, drawn.band, none))
    == "T1 T2 T3 D1 D2 D3 S1 S2"
}

test "people take the nearest spots, whichever way a shape was drawn" {
  expect roll_after(front, "line 0,20 to 14,20") == "T1 T2 T3 D1 D2 D3 S1 S2"
  expect roll_after(front, "line 14,20 to 0,20") == "S2 S1 D3 D2 D1 T3 T2 T1"
}

test "a section stays together even where mixing would be shorter" {
  rows = "line 0,2 to 12,2 for T\nline 2,4 to 14,4 for D\nline 20,4 to 22,4"
  expect roll_after(rows, front) == "T1 T2 T3 D1 D2 D3 S1 S2"
}

test "a section may lie across the start of a ring" {
  drawn = octet(
    "line 0,10 to 7,17 to 0,24 to -7,17 to 0,10",
    "line 7,17 to 0,24 to -7,17 to 0,10 to 7,17",
  )
  expect second_places(drawn) == place(drawn.opening, drawn.band, none)
}

test "thirteen sections keep their order when their formation only moves over" {
  var text = ""
  for i, size in [2, 12, 12, 6, 7, 6, 3, 6, 5, 2, 7, 11, 10] {
    text.add("section {"ABCDEFGHIJKLM"[i..i + 1]} {size} Winds\n")
  }

  drawn = script.read("""
    {text}
    start A
      circle 0,42 radius 30
      circle 0,42 radius 20
    move 16 to B
      circle -16,42 radius 30
      circle -16,42 radius 20
    """)
  expect roll(second_set(drawn), drawn.band, second_places(drawn))
    == roll(drawn.opening, drawn.band, place(drawn.opening, drawn.band, none))
}

test "a section gathers around its pinned member" {
  expect roll_after(front, "line 0,20 to 14,20\npin S2 at 0,20") == "S2 S1 T1 T2 T3 D1 D2 D3"
}

test "a section comes to its pin, even from near enough not to be split" {
  expect roll_after(front, "line 0,20 to 14,20\npin D1 at 0,20") == "D1 D2 D3 T1 T2 T3 S1 S2"
}

test "a pin at the end of a row, on someone who's already there, moves nobody" {
  rows = "line 0,10 to 6,10\nline 0,16 to 6,16"
  expect roll_after(rows, rows) == "T1 T2 T3 D1 D2 D3 S1 S2"
  expect roll_after(rows, "{rows}\npin D1 at 6,10") == "T1 T2 T3 D1 D2 D3 S1 S2"
}

test "sections are reordered so that none is split between two shapes" {
  drawn = octet(front, "line 0,20 to 2,20\nline 30,20 to 40,20")
  expect roll(second_set(drawn), drawn.band, second_places(drawn)) == "S1 S2 T1 T2 T3 D1 D2 D3"
  expect splits_in(second_set(drawn), drawn.band, second_places(drawn)) == []
}

// The section on each of these spots.
fn sections_on(spots: [Point], band: Band, places: [Point]) -> List<Size> {
  spots.map(spot => band.marchers[places.find(spot) else panic("a spot is empty")].section)
}

test "on one unbroken shape with no pins, no section is split" (
  design: Design,
  origins: [Point; 12],
) {
  if design.opening.layout is :two_rows { return }
  drawn = script.read(design.text())
  formation = Formation { ..drawn.opening, pins: drawn.opening.pins.filter(pin => pin.is_solo) }
  places = place(formation, drawn.band, unhurried(origins[..drawn.band.marchers.size]))
  expect splits_in(formation, drawn.band, places) == []
}

fn fills(places: [Point], spots: [Point], pins: [Pin]) -> Bool {
  places.all(taken => spots.has(taken))
    and spots.all(spot => places.count(taken => taken == spot) == 1)
    and pins.all(pin => places.get(pin.marcher) == pin.at)
}

test "the check rejects a shared spot, an empty spot, a stray marcher and a broken pin" {
  (a, b, c) = (at(0, 0), at(2, 0), at(4, 0))
  pins = [Pin { line: 1, marcher: 0, at: b, is_solo: false }]
  expect fills([b, a], [a, b], pins)
  expect not fills([b, a, a], [a, b], pins)
  expect not fills([b], [a, b], pins)
  expect not fills([b, a, c], [a, b], pins)
  expect not fills([a, b], [a, b], pins)
}

type Scattered { origins: [Point; 8], pinned: u8, spot: u8, is_ring: Bool }

test "from anywhere, each section's unpinned members take consecutive spots" (from: Scattered) {
  drawn = octet(front, if from.is_ring { "circle 0,20 radius 6" } else { front })
  spots = second_set(drawn).spots()
  pin = Pin { line: 1, marcher: from.pinned % 8, at: spots[from.spot % 8], is_solo: false }
  places =
    place(Formation { ..second_set(drawn), pins: [pin] }, drawn.band, unhurried(from.origins))
  expect fills(places, spots, [pin])

  var sections = sections_on(spots.filter(spot => spot != pin.at), drawn.band, places)
  sections.dedup()
  wraps = from.is_ring and sections.first() == sections.last()
  expect sections.size == if wraps { 4 } else { 3 }
}

// Trading would fill the spots even if the search chose badly, so its choices are checked here.
test "in any show, everyone ends up on their own shapes, where the search chose" (design: Design) {
  drawn = script.read(design.text())
  var before = in_band_order(drawn.opening, drawn.band)
  for formation in [drawn.opening] + drawn.cues.filter_map(cue => cue.to) {
    places = place(formation, drawn.band, unhurried(before))
    expect fills(places, formation.spots(), formation.pins)
    for pool in formation.pools {
      expect fills(pool.marchers.map(marcher => places[marcher]), pool.chain.spots, [])
      unpinned =
        pool.marchers.filter(marcher => not formation.pins.any(pin => pin.marcher == marcher))
      expect slide_or_take_runs(pool, formation.pins, drawn.band, before)
          .sorted_by(choice => choice.0)
        == unpinned.map(marcher => (marcher, places[marcher]))
    }

    before = places
  }
}

// Every way to give three sections a run each of the unpinned spots, as the section on each spot.
fn all_seatings(sizes: [Int], is_ring: Bool) -> List<List<Int>> {
  var seatings = List<List<Int>>()
  for order in all_orders([0, 1, 2]) {
    row = order.flat_map(section => List.filled(sizes[section], section))
    for turn in 0..=if is_ring { row.size } else { 0 } { seatings.push(row[turn..] + row[..turn]) }
  }

  seatings
}

test "sections take unbroken runs, and no other order of them has fewer splits" (
  design: Design,
  origins: [Point; 12],
) {
  drawn = script.read(design.text())
  (formation, people) = (drawn.opening, drawn.band.marchers)
  places = place(formation, drawn.band, unhurried(origins[..people.size]))
  for pool in formation.pools {
    pins = formation.pins.filter(pin => pool.marchers.has(pin.marcher))
    spots = pool.chain.spots.filter(spot => not pins.any(pin => pin.at == spot))
    chosen =
      spots.filter_map(spot => places.find(spot)).map(marcher => Int(people[marcher].section))
    seatings = all_seatings(
      [0, 1, 2].map(section => chosen.count(each => each == section)),
      pool.chain.is_ring,
    )
    index = seatings.find(chosen)
    expect index is not none

    groups = seatings.map(seating => [0, 1, 2].sum(section => {
      var members = pins.filter(pin => people[pin.marcher].section == section).map(pin => pin.at)
      for i, spot in spots {
        if seating[i] == section { members.push(spot) }
      }

      count_groups(members, hop_for(pool.chain.interval))
    }))

    expect index.map(i => groups[i]) == groups.min()
  }
}

type Pattern = line | ring | rows | rings

table Pattern.shapes(self) -> Str {
  :line  => "line -40,42 to 40,42"
  :ring  => "circle 0,42 radius 18"
  :rows  => "line -20,36 to 20,36\nline -20,42 to 20,42\nline -20,48 to 20,48"
  :rings => "circle 0,42 radius 18\ncircle 0,42 radius 13"
}

// A band that already stands in a pattern, but somewhere else and at another size. The seed picks
// the sizes of its sections, and their order. Each pin picks a marcher, to keep the spot they have.
data Repeat {
  sections: Int where 3 <= it <= 20,
  pattern: Pattern,
  across: Int where -30 <= it <= 30,
  back: Int where -16 <= it <= 16,
  fifths: Int where 3 <= it <= 7,
  pins: List<u8> where it.size <= 6,
  seed: u16,
}

test "a formation that's only moved or resized leaves everyone their spot in it" (repeat: Repeat) {
  var rng = random.new(repeat.seed), text = ""
  for i in 1..=repeat.sections {
    text.add("section {"A".repeat(i)} {2 + rng.below(4)} Winds\n")
  }

  drawn = script.read("{text}start A\n{repeat.pattern.shapes()}\nhold 1")
  (formation, people, spots) = (drawn.opening, drawn.band.marchers, drawn.opening.spots())

  var order = List.filled_by(repeat.sections, section => section)
  rng.shuffle(edit order)
  lineup = people.sorted_by(marcher => order[marcher.section])
  turn = if repeat.pattern is :ring { rng.below(spots.size) } else { 0 }
  places = people.map(
    marcher => spots[(turn + (lineup.find(marcher) else panic("not lined up"))) % spots.size]
  )
  if not splits_in(formation, drawn.band, places).is_empty() { return }

  origins = places.map(spot => Point {
    x: spot.x * repeat.fifths / 5 + repeat.across * step,
    y: (spot.y - 42 * step) * repeat.fifths / 5 + (42 + repeat.back) * step,
  })

  pinned = Set.of(repeat.pins.map(pick => Size(Int(pick) % people.size)))
  pins = pinned.map(marcher => Pin { line: 1, marcher, at: places[marcher], is_solo: false })
  for version in [formation, Formation { ..formation, pins }] {
    expect place(version, drawn.band, unhurried(origins)) == places
    expect places_in_runs(version, drawn.band, origins) == places
  }
}

// A block that three sections share, with the basses on a square of their own. The seed picks who
// stood where, and how the shapes are written. A pin picks a marcher in the block, and keeps them
// in their place unless it also picks a spot.
data Slide {
  files: Int where 3 <= it <= 5,
  ranks: Int where 2 <= it <= 4,
  interval: Int where 2 <= it <= 7,
  block: Shift,
  square: Shift,
  has_solo: Bool,
  pins: List<(u8, u8?)> where it.size <= 2,
  seed: u16,
}

// This is in quarter steps.
data Shift { across: Int where -60 <= it <= 60, back: Int where -24 <= it <= 24 }

fn Shift.undo(self, spot: Point) -> Point {
  Point { x: spot.x - 25 * @across, y: spot.y - 25 * @back }
}

// The lines come in any order, and each from either end.
fn write_lines(take lines: List<(Point, Point)>, suffix: Str, edit rng: random.Rng) -> Text {
  rng.shuffle(edit lines)
  var text = ""
  for (a, b) in lines {
    (from, to) = if rng.below(2) == 0 { (a, b) } else { (b, a) }
    text.add("line {from.coordinates()} to {to.coordinates()}{suffix}\n")
  }

  text
}

fn Slide.show(self, edit rng: random.Rng) -> Show {
  (right, top) = ((@files - 1) * @interval, 10 + (@ranks - 1) * @interval)
  block = if rng.below(2) == 0 {
    List.filled_by(@ranks, i => (at(0, 10 + i * @interval), at(right, 10 + i * @interval)))
  } else {
    List.filled_by(@files, i => (at(i * @interval, 10), at(i * @interval, top)))
  }

  corners = [at(0, 60), at(4, 60), at(4, 64), at(0, 64)]
  square = List.filled_by(4, i => (corners[i], corners[(i + 1) % 4]))
  size = @files * @ranks
  script.read("""
    section T {size / 3 + Int(@has_solo)} Trumpets
    section D {size / 3} Drums
    section S {size - 2 * (size / 3)} Sousas
    section B 8 Basses
    start A
    {write_lines(block, "", edit rng)}
    {write_lines(square, " for B", edit rng)}
    {if @has_solo { "solo T2 at 50,50" } else { "" }}
    hold 1
    """)
}

test "however a picture is written, a slide leaves everyone their place, but for a pin or a split" (
  slide: Slide,
) {
  var rng = random.new(slide.seed)
  drawn = slide.show(edit rng)
  [.., square, block] = drawn.opening.pools else panic("a pool is missing")

  // A soloist comes from somewhere else altogether.
  var slid = in_band_order(drawn.opening, drawn.band), origins = List.filled(slid.size, at(-50, 0))
  for (pool, shift) in [(block, slide.block), (square, slide.square)] {
    var spots = copy pool.chain.spots
    rng.shuffle(edit spots)
    for i, marcher in pool.marchers {
      slid[marcher] = spots[i]
      origins[marcher] = shift.undo(spots[i])
    }
  }

  var formation = copy drawn.opening
  for (who, which) in slide.pins {
    marcher = block.marchers[Int(who) % block.marchers.size]
    spot = which.map(i => block.chain.spots[Int(i) % block.marchers.size]) else slid[marcher]
    if formation.pins.all(pin => pin.marcher != marcher and pin.at != spot) {
      formation.pins.push(Pin { line: 1, marcher, at: spot, is_solo: false })
    }
  }

  // This is where everyone would be if only the block's sections took runs.
  var in_runs = copy slid
  for pin in formation.pins { in_runs[pin.marcher] = pin.at }
  for (marcher, spot) in take_runs(block, formation.pins, drawn.band, origins) {
    in_runs[marcher] = spot
  }

  slid_groups = slow_total_groups(sections_on(block.chain.spots, drawn.band, slid), block.chain)
  run_groups = slow_total_groups(sections_on(block.chain.spots, drawn.band, in_runs), block.chain)

  // A slide only gives way to a pin that it would break, or to runs with fewer groups. So it stands
  // even with a section split, if runs would be no better.
  gives_way = formation.pins.any(pin => pin.at != slid[pin.marcher]) or run_groups < slid_groups
  expect place(formation, drawn.band, unhurried(origins)) == if gives_way { in_runs } else { slid }
}

type Floor = line | ring | near_rows | far_rows

table Floor.shapes(self) -> Str {
  :line      => "line -12,42 to 12,42"
  :ring      => "circle 0,42 radius 6"
  :near_rows => "line -6,40 to 6,40\nline -6,43 to 6,43"
  :far_rows  => "line -6,30 to 6,30\nline -3,54 to 3,54"
}

// Sections of one to four people on some shapes. The seed picks their sizes.
fn crowd(sections: Int, floor: Floor, edit rng: random.Rng) -> Show {
  var text = ""
  for i in 1..=sections {
    text.add(
      "section {"A".repeat(i)} {if i <= 2 { 2 + rng.below(3) } else { 1 + rng.below(4) }} Winds\n"
    )
  }

  script.read("{text}start A\n{floor.shapes()}\nhold 1")
}

// The section on each spot once the band has taken its places with these pins, in the opening or
// after a move from anywhere. The move is so short that most strides are overlong.
fn Show.seating(self, pins: List<Pin>, edit rng: random.Rng) -> List<Size> {
  origins = @band.marchers.map(_ => at(rng.below(60) - 30, 20 + rng.below(40)))
  move = Departure { places: origins, beats: 8, limits: Limits {} }
  places = place(Formation { ..@opening, pins }, @band, if rng.below(3) == 0 { none } else { move })
  sections_on(@opening.spots(), @band, places)
}

// The section on each spot, if the sections stand in this order and are turned this far round.
fn Band.in_order(self, order: [Size], turn: Int) -> List<Size> {
  row = order.flat_map(
    section => @marchers.map(each => each.section).filter(each => each == section)
  )
  row[turn..] + row[..turn]
}

test "whatever the pins, sections are unbroken if an order keeps the pins and splits no more" (
  floor: Floor,
  seed: u16,
) {
  var rng = random.new(seed)
  drawn = crowd(2 + rng.below(4), floor, edit rng)
  (band, spots) = (drawn.band, drawn.opening.spots())
  var people = List.filled_by(spots.size, i => Size(i)), positions = copy people
  rng.shuffle(edit people)
  rng.shuffle(edit positions)
  pins = List.filled_by(1 + rng.below(3), i => Pin {
    line: 1,
    marcher: people[i],
    at: spots[positions[i]],
    is_solo: false,
  })

  var unbroken = List<List<Size>>()
  for order in all_orders(List.filled_by(band.sections.size, i => Size(i))) {
    for turn in 0..if floor is :ring { spots.size } else { 1 } {
      seating = band.in_order(order, turn)
      if (List.filled_by(pins.size, i => i)).all(
        i => seating[positions[i]] == band.marchers[people[i]].section
      ) {
        unbroken.push(seating)
      }
    }
  }

  chosen = drawn.seating(pins, edit rng)
  chain = drawn.opening.pools[0].chain
  groups = slow_total_groups(chosen, chain)
  expect unbroken.has(chosen) or unbroken.all(seating => slow_total_groups(seating, chain) > groups)
}

test "up to twelve sections are unbroken, if their pins were taken from an unbroken order" (
  is_ring: Bool,
  seed: u16,
) {
  var rng = random.new(seed)
  drawn = crowd(6 + rng.below(7), if is_ring { :ring } else { :line }, edit rng)
  (band, spots) = (drawn.band, drawn.opening.spots())
  var order = List.filled_by(band.sections.size, i => Size(i))
  rng.shuffle(edit order)
  planted = band.in_order(order, if is_ring { rng.below(spots.size) } else { 0 })

  var pins = List<Pin>(), waiting = List.filled_by(spots.size, i => Size(i))
  for i, section in planted {
    if rng.below(6) > 0 { continue }
    next =
      waiting.find_where(who => band.marchers[who].section == section) else panic("nobody is left")
    pins.push(Pin { line: 1, marcher: waiting.remove(next), at: spots[i], is_solo: false })
  }

  var runs = drawn.seating(pins, edit rng)
  runs.dedup()
  wraps = is_ring and runs.first() == runs.last()
  expect runs.size == band.sections.size + Int(wraps)
}

// The opening for T1 to T3, D1 and D2, and F1 and F2.
fn septet(shapes: Str) -> Text {
  drawn = script.read(
    "section T 3 Trumpets\nsection D 2 Drums\nsection F 2 Flutes\nstart A\n{shapes}\nhold 1"
  )
  roll(drawn.opening, drawn.band, place(drawn.opening, drawn.band, none))
}

test "a section that's wholly pinned doesn't stand inside another" {
  expect septet("line 0,10 to 12,10\npin D1 at 4,10\npin D2 at 6,10") == "F1 F2 D1 D2 T1 T2 T3"
}

test "sections stay mingled if no order would mend them all" {
  expect septet("line 0,10 to 12,10\npin D1 at 2,10\npin D2 at 4,10") == "T1 D1 D2 T2 T3 F1 F2"

  // With the flutes first, only the drums would be broken.
  expect septet("line 0,10 to 12,10\npin D1 at 4,10\npin D2 at 12,10") == "T1 T2 D1 T3 F1 F2 D2"
}

test "sections stay mingled if the unbroken order would split one" {
  expect septet("line 0,10 to 8,10\nline 30,10 to 32,10\npin D1 at 4,10") == "T1 T2 D1 T3 D2 F1 F2"
}
