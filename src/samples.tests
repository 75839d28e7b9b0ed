// Helpers for the tests of several modules.
import ./drill
import ./field { Hashes, Point, step }
import ./route { Checkpoint, Course, Role, Route }
import ./script

// The point at whole steps from the 50 and from the front sideline.
pub fn at(x: Int, y: Int) -> Point { Point { x: x * step, y: y * step } }

pub const harvest: Str = embed "../examples/harvest.drill"

// Each piece of the text that lies between `before` and the next `after`.
pub fn pieces(text: Str, before: Str, after: Str) -> List<Text> {
  text.split_text(before).list()[1..].map(rest => rest.cut_text(after).0)
}

// Reads "3", "5-7", "beat 3" or "beats 2, 5-7" as a list of beats.
pub fn read_beats(words: Str) -> List<Int> {
  var beats = List<Int>()
  for range in words.trim_prefix("beats ").trim_prefix("beat ").split_text(", ") {
    ends = range.split('-').map(end => end.to_int() else panic("no beat"))
    for beat in ends[0]..=ends[ends.size - 1] { beats.push(beat) }
  }

  beats
}

// Every order of some items that all differ.
pub fn all_orders<T: Equal + Copy>(items: [T]) -> List<List<T>> {
  if items.is_empty() { return [[]] }
  items.flat_map(
    first => all_orders(items.filter(other => other != first)).map(rest => [first] + rest)
  )
}

// What the tests generate to get a small show. Every design makes one that's accepted.
pub data Design {
  sections: [SectionSize; 3],
  hashes: Hashes,
  tempo: Int where 40 <= it <= 240,
  clearance: Int where 25 <= it <= 150,
  stride: Stride,
  section_strides: [Stride?; 3],
  center: Int where -70 <= it <= 70,
  opening: Picture,
  first: Cue,
  later: List<Cue> where it.size <= 2,
}

pub type Stride = Int where 30 <= it <= 90
pub type SectionSize = Int where 2 <= it <= 4
pub data Cue { beats: Int where 1 <= it <= 12, to: Picture?, order: Order }

// A maneuver for the trumpets or for everyone, which `texts` may put in a move.
pub data Order {
  kind: Kind,
  x: Int where -12 <= it <= 12,
  y: Int where -12 <= it <= 12,
  degrees: Int where -360 <= it <= 360,
  spacing: Int where 1 <= it <= 4,
  is_for_all: Bool,
}

pub type Kind = slide | rotate | follow | follow_arc
pub type Layout = line | arc | ring | two_rows | drums_apart

// Each pin is two numbers, which pick a marcher and one of their spots.
pub data Picture {
  layout: Layout,
  x: Int where -8 <= it <= 8,
  y: Int where 20 <= it <= 36,
  radius: Int where 2 <= it <= 18,
  has_solo: Bool,
  pins: List<(u8, u8)> where it.size <= 3,
}

pub fn Design.cues(self) -> List<Cue> { [@first] + @later }

// The show with shapes alone, and the same show with its maneuvers.
pub fn Design.texts(self) -> List<Text> { [@text(), @text(has_maneuvers: true)] }

pub fn Design.text(self, has_maneuvers: Bool = false) -> Text {
  setup = """
    hashes {if @hashes == :college { "college" } else { "high school" }}
    tempo {@tempo}
    clearance {F64(@clearance) / 100.0}
    stride {F64(@stride) / 10.0} to 5
    section T {@sections[0]} Trumpets
    section D {@sections[1]} Drums
    section S {@sections[2]} Sousas

    """
  var text = setup
  for i, letter in ["T", "D", "S"] {
    limit = @section_strides[i] else continue
    text.add("stride {F64(limit) / 10.0} to 5 for {letter}\n")
  }

  text.add("start Opening\n{@opening.text(@center, setup)}")
  for i, cue in @cues() {
    picture = cue.to else {
      text.add("hold {cue.beats}\n")
      continue
    }

    text.add("move {cue.beats} to Picture {i}\n")
    if has_maneuvers {
      maneuver = cue.order.text(@center + picture.x, picture.y, cue.beats)
      others = Picture { ..picture, pins: [] }.text(@center, setup)
      lines: Text = if cue.order.is_for_all { "{maneuver}\n" } else { "{maneuver} for T\n{others}" }
      if is_accepted(text + lines) {
        text.add(lines)
        continue
      }
    }

    text.add(picture.text(@center, setup))
  }

  text
}

fn is_accepted(show: Str) -> Bool {
  _ = drill.plan(script.read(show)) catch _ { return false }
  true
}

fn Order.text(self, x: Int, y: Int, beats: Int) -> Text {
  most = 45 * beats / min(@spacing, beats)
  (near, far) = ("{x},{y}", "{x + @x},{y + @y}")
  match @kind {
    :slide => "slide {@x},{@y}"
    :rotate => "rotate {@degrees.clamp(-most, most)} about {near} every {@spacing}"
    :follow => "follow T1 to {near} to {far} every {@spacing}"
    :follow_arc => "follow T1 through {near} to {far} every {@spacing}"
  }
}

fn Picture.text(self, center: Int, setup: Str) -> Text {
  (x, y) = (center + @x, @y)
  (left, right, top) = (x - @radius, x + @radius, y + @radius)
  var text: Text = match @layout {
    :line => "line {left},{y} to {right},{y}\n"
    :arc => "arc {left},{y} through {x},{top} to {right},{y}\n"
    :ring => "circle {x},{y} radius {@radius}\n"
    :two_rows => "line {left},{y} to {right},{y}\nline {left},{top} to {right},{top}\n"
    :drums_apart =>
      "circle {x},{y} radius {@radius} for D\nline {left},{top + 2} to {right},{top + 2}\n"
  }

  if @has_solo { text.add("solo T2 at {x},1\n") }

  // A pin has to name a spot exactly, so the picture is laid out to find them.
  show = script.read("{setup}start Draft\n{text}hold 1")
  var pinned = Set.of(show.opening.pins.map(pin => pin.marcher)), taken = Set<Point>()
  for (who, which) in @pins {
    marcher = Size(Int(who) % show.band.marchers.size)
    pool = show.opening.pools.first_where(each => each.marchers.has(marcher)) else panic("no pool")
    spot = pool.chain.spots[Int(which) % pool.chain.spots.size]
    if pinned.add(marcher) and taken.add(spot) {
      text.add("pin {show.band.marchers[marcher].label} at {spot.coordinates()}\n")
    }
  }

  text
}

// A route through these checkpoints, each of which is a beat, x and y.
pub fn course_from(from: Point, stops: [(Int, Int, Int)], role: Role = :rotate) -> Route {
  checkpoints = stops.map(((beat, x, y)) => Checkpoint { at: at(x, y), beat })
  course = Course { role, checkpoints }
  Route { from, to: course.end().at, beats: course.end().beat, course }
}

// T2 goes once round T1, and ends where they began.
pub const orbit =
  "section T 2 Tubas\nstart A\nline 0,20 to 4,20\nmove 32 to Round\nrotate 360 about 0,20"
