import random
import ./field { step }
import ./samples { Design, at }
import ./script
import ./show { Show }
import ./splits { slow_total_groups, splits_in }

// A show of one move, for T1 to T3, D1 to D3, and S1 and S2.
pub fn octet(start: Str, to: Str) -> Show {
  script.read(
    "section T 3 Trumpets\nsection D 3 Drums\nsection S 2 Sousas\nstart A\n{start}\nmove 8 to B\n{to}"
  )
}

pub fn second_set(drawn: Show) -> Formation { drawn.cues[0].to else panic("the show has no move") }

// With this many beats, no stride is overlong.
pub fn unhurried(places: [Point]) -> Departure {
  Departure { places, beats: 1000, limits: Limits {} }
}

// In these shows, a slide and the runs have to agree.
pub fn second_places(drawn: Show) -> List<Point> {
  before = place(drawn.opening, drawn.band, none)
  places = place(second_set(drawn), drawn.band, unhurried(before))
  expect places_in_runs(second_set(drawn), drawn.band, before) == places
  places
}

// Where the runs would put everyone, even if the picture only slides.
fn places_in_runs(formation: Formation, band: Band, origins: [Point]) -> List<Point> {
  var places = copy origins
  for pin in formation.pins { places[pin.marcher] = pin.at }
  for pool in formation.pools {
    for (marcher, spot) in Roster(pool, formation.pins, band, origins).take_runs() {
      places[marcher] = spot
    }
  }

  places
}

pub const front = "line 0,10 to 14,10"

// The section on each of these spots.
pub fn sections_on(spots: [Point], band: Band, places: [Point]) -> List<Size> {
  spots.map(spot => band.marchers[places.find(spot) else panic("a spot is empty")].section)
}

pub fn fills(places: [Point], spots: [Point], pins: [Pin]) -> Bool {
  places.all(taken => spots.has(taken))
    and spots.all(spot => places.count(taken => taken == spot) == 1)
    and pins.all(pin => places.get(pin.marcher) == pin.at)
}

test "the check rejects a shared spot, an empty spot, a stray marcher and a broken pin" {
  (a, b, c) = (at(0, 0), at(2, 0), at(4, 0))
  pins = [Pin { line: 1, marcher: 0, at: b, is_solo: false }]
  expect fills([b, a], [a, b], pins)
  expect not fills([b, a, a], [a, b], pins)
  expect not fills([b], [a, b], pins)
  expect not fills([b, a, c], [a, b], pins)
  expect not fills([a, b], [a, b], pins)
}

// Trading would fill the spots even if the search chose badly, so its choices are checked here.
test "in any show, everyone ends up on their own shapes, where the search chose" (design: Design) {
  drawn = script.read(design.text())
  var before = in_band_order(drawn.opening, drawn.band)
  for formation in [drawn.opening] + drawn.cues.filter_map(cue => cue.to) {
    places = place(formation, drawn.band, unhurried(before))
    expect fills(places, formation.spots(), formation.pins)
    for pool in formation.pools {
      expect fills(pool.marchers.map(marcher => places[marcher]), pool.chain.spots, [])
      unpinned =
        pool.marchers.filter(marcher => not formation.pins.any(pin => pin.marcher == marcher))
      expect slide_or_take_runs(pool, formation.pins, drawn.band, before)
          .sorted_by(choice => choice.0)
        == unpinned.map(marcher => (marcher, places[marcher]))
    }

    before = places
  }
}

type Pattern = line | ring | rows | rings

table Pattern.shapes(self) -> Str {
  :line  => "line -40,42 to 40,42"
  :ring  => "circle 0,42 radius 18"
  :rows  => "line -20,36 to 20,36\nline -20,42 to 20,42\nline -20,48 to 20,48"
  :rings => "circle 0,42 radius 18\ncircle 0,42 radius 13"
}

// A band that already stands in a pattern, but somewhere else and at another size. The seed picks
// the sizes of its sections, and their order. Each pin picks a marcher, to keep the spot they have.
data Repeat {
  sections: Int where 3 <= it <= 20,
  pattern: Pattern,
  across: Int where -30 <= it <= 30,
  back: Int where -16 <= it <= 16,
  fifths: Int where 3 <= it <= 7,
  pins: List<u8> where it.size <= 6,
  seed: u16,
}

test "a formation that's only moved or resized leaves everyone their spot in it" (repeat: Repeat) {
  var rng = random.new(repeat.seed), text = ""
  for i in 1..=repeat.sections {
    text.add("section {"A".repeat(i)} {2 + rng.below(4)} Winds\n")
  }

  drawn = script.read("{text}start A\n{repeat.pattern.shapes()}\nhold 1")
  (formation, people, spots) = (drawn.opening, drawn.band.marchers, drawn.opening.spots())

  var order = List.filled_by(repeat.sections, section => section)
  rng.shuffle(edit order)
  lineup = people.sorted_by(marcher => order[marcher.section])
  turn = if repeat.pattern is :ring { rng.below(spots.size) } else { 0 }
  places = people.map(
    marcher => spots[(turn + (lineup.find(marcher) else panic("not lined up"))) % spots.size]
  )
  if not splits_in(formation, drawn.band, places).is_empty() { return }

  origins = places.map(spot => Point {
    x: spot.x * repeat.fifths / 5 + repeat.across * step,
    y: (spot.y - 42 * step) * repeat.fifths / 5 + (42 + repeat.back) * step,
  })

  pinned = Set.of(repeat.pins.map(pick => Size(Int(pick) % people.size)))
  pins = pinned.map(marcher => Pin { line: 1, marcher, at: places[marcher], is_solo: false })
  for version in [formation, Formation { ..formation, pins }] {
    expect place(version, drawn.band, unhurried(origins)) == places
    expect places_in_runs(version, drawn.band, origins) == places
  }
}

// A block that three sections share, with the basses on a square of their own. The seed picks who
// stood where, and how the shapes are written. A pin picks a marcher in the block, and keeps them
// in their place unless it also picks a spot.
data Slide {
  files: Int where 3 <= it <= 5,
  ranks: Int where 2 <= it <= 4,
  interval: Int where 2 <= it <= 7,
  block: Shift,
  square: Shift,
  has_solo: Bool,
  pins: List<(u8, u8?)> where it.size <= 2,
  seed: u16,
}

// This is in quarter steps.
data Shift { across: Int where -60 <= it <= 60, back: Int where -24 <= it <= 24 }

fn Shift.undo(self, spot: Point) -> Point {
  Point { x: spot.x - 25 * @across, y: spot.y - 25 * @back }
}

// The lines come in any order, and each from either end.
fn write_lines(take lines: List<(Point, Point)>, suffix: Str, edit rng: random.Rng) -> Text {
  rng.shuffle(edit lines)
  var text = ""
  for (a, b) in lines {
    (from, to) = if rng.below(2) == 0 { (a, b) } else { (b, a) }
    text.add("line {from.coordinates()} to {to.coordinates()}{suffix}\n")
  }

  text
}

fn Slide.show(self, edit rng: random.Rng) -> Show {
  (right, top) = ((@files - 1) * @interval, 10 + (@ranks - 1) * @interval)
  block = if rng.below(2) == 0 {
    List.filled_by(@ranks, i => (at(0, 10 + i * @interval), at(right, 10 + i * @interval)))
  } else {
    List.filled_by(@files, i => (at(i * @interval, 10), at(i * @interval, top)))
  }

  corners = [at(0, 60), at(4, 60), at(4, 64), at(0, 64)]
  square = List.filled_by(4, i => (corners[i], corners[(i + 1) % 4]))
  size = @files * @ranks
  script.read("""
    section T {size / 3 + Int(@has_solo)} Trumpets
    section D {size / 3} Drums
    section S {size - 2 * (size / 3)} Sousas
    section B 8 Basses
    start A
    {write_lines(block, "", edit rng)}
    {write_lines(square, " for B", edit rng)}
    {if @has_solo { "solo T2 at 50,50" } else { "" }}
    hold 1
    """)
}

test "however a picture is written, a slide leaves everyone their place, but for a pin or a split" (
  slide: Slide,
) {
  var rng = random.new(slide.seed)
  drawn = slide.show(edit rng)
  [.., square, block] = drawn.opening.pools else panic("a pool is missing")

  // A soloist comes from somewhere else altogether.
  var slid = in_band_order(drawn.opening, drawn.band), origins = List.filled(slid.size, at(-50, 0))
  for (pool, shift) in [(block, slide.block), (square, slide.square)] {
    var spots = copy pool.chain.spots
    rng.shuffle(edit spots)
    for i, marcher in pool.marchers {
      slid[marcher] = spots[i]
      origins[marcher] = shift.undo(spots[i])
    }
  }

  var formation = copy drawn.opening
  for (who, which) in slide.pins {
    marcher = block.marchers[Int(who) % block.marchers.size]
    spot = which.map(i => block.chain.spots[Int(i) % block.marchers.size]) else slid[marcher]
    if formation.pins.all(pin => pin.marcher != marcher and pin.at != spot) {
      formation.pins.push(Pin { line: 1, marcher, at: spot, is_solo: false })
    }
  }

  // This is where everyone would be if only the block's sections took runs.
  var in_runs = copy slid
  for pin in formation.pins { in_runs[pin.marcher] = pin.at }
  for (marcher, spot) in Roster(block, formation.pins, drawn.band, origins).take_runs() {
    in_runs[marcher] = spot
  }

  slid_groups = slow_total_groups(sections_on(block.chain.spots, drawn.band, slid), block.chain)
  run_groups = slow_total_groups(sections_on(block.chain.spots, drawn.band, in_runs), block.chain)

  // A slide only gives way to a pin that it would break, or to runs with fewer groups. So it stands
  // even with a section split, if runs would be no better.
  gives_way = formation.pins.any(pin => pin.at != slid[pin.marcher]) or run_groups < slid_groups
  expect place(formation, drawn.band, unhurried(origins)) == if gives_way { in_runs } else { slid }
}
