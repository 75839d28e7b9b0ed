// Reads a show from its text, which has one command on each line. README.md lists the commands.
import printf
import vectors { Vec2 }
import ./band { Band, Section }
import ./field { Point, step }
import ./formation { Formation, Instruction, Pin, Sketch }
import ./maneuvers { Degrees, Lead, Maneuver }
import ./mistake { Mistake }
import ./shapes { Figure, Stroke }
import ./show { Clearance, Count, Cue, Settings, Show, ToFive }

table Command | usage: Str                               | is_setup: Bool {
  title       | "title Harvest Moon"                     | true
  tempo       | "tempo 132"                              | true
  hashes      | "hashes college, or hashes high school"  | true
  clearance   | "clearance 1.25"                         | true
  stride      | "stride 5 to 5"                          | true
  section     | "section T 12 Trumpets"                  | true
  marcher     | "marcher T1 Ada Okafor"                  | true
  start       | "start Opening block"                    | true
  move        | "move 16 to Big star"                    | false
  hold        | "hold 8"                                 | false
  line        | "line -20,8 to 0,24 to 20,8 for T M"     | false
  arc         | "arc -20,8 through 0,24 to 20,8 for T M" | false
  circle      | "circle 0,28 radius 12 for T M"          | false
  slide       | "slide 8,-4 for T M"                     | false
  rotate      | "rotate 90 about 0,42 every 4 for T M"   | false
  follow      | "follow T1 to 12,20 through 16,24 to 12,28 every 2 for T M" | false
  pin         | "pin T1 at -20,8"                        | false
  solo        | "solo T1 at 0,4"                         | false
}

type Tenths = Decimal(1)
type Hundredths = Decimal(2)

// Something wrong with the line that's being read.
type Slip { message: Text }

// A path's `to P` or `through P to P`. Its points are still words, which a message may quote.
data Segment { through: Str?, to: Str }

// Something that a show may only say once.
type Topic = setting(Command) | name(marcher: Size) | own_stride(section: Size)

type Reader {
  settings: Settings = Settings {},
  band: Band = Band.new(),
  opening: Sketch? = none,
  cues: List<(Count, Sketch?)> = [],
  first_lines: Map<Topic, Int> = Map(),
}

pub fn read(text: Str) -> Show {
  claim if succeeds { result.can_seat_band() }

  var reader = Reader {}
  lines = text.trim_prefix("\u{feff}").lines()
  for i, line in lines {
    reader.read_line(i + 1, words_before_comment(line)) catch slip {
      fail Mistake { line: i + 1, message: slip.message }
    }
  }

  reader.finish(max(lines.size, 1))
}

// A comment is a line that begins with #, or follows a # that stands alone, so "Suite #2" is a
// name.
fn words_before_comment(line: Str) -> List<Text> {
  if line.trim().starts_with("#") { return [] }
  words = line.words().map(word => printf.replace_control_chars(word))
  words.first_items(words.find("#") else words.size)
}

fn Reader.finish(self, last_line: Int) -> Show {
  claim if succeeds { result.can_seat_band() }

  if @opening is not some(first) or @cues.is_empty() {
    fail Mistake { line: last_line, message: "a show needs a start, and then a move or a hold" }
  }

  opening = formation.lay_out_opening(first, @band)
  var cues = List<Cue>()
  for (beats, sketch) in @cues {
    to: Formation? = if sketch is some(drawn) { formation.lay_out(drawn, @band) } else { none }
    cues.push(Cue { beats, to })
  }

  Show { settings: @settings, band: @band, opening, cues }
}

fn Reader.read_line(edit self, line: Int, words: [Text]) {
  [first, ..] = words else return
  command = Command.from_name(first) else fail Slip {
    message: "'{first}' isn't a command; those are {Command.all.map(each => each.name).join(", ")}",
  }

  if command.is_setup and @opening is not none {
    fail Slip { message: "the show has already started, so it's too late for '{first}'" }
  }

  if not command.is_setup and @opening is none {
    fail Slip { message: "'{first}' has to come after 'start'" }
  }

  match words {
    ["stride", strides, "to", "5", "for", ..] =>
      @limit_sections(line, read_stride(strides), words[5..])
    ["title" | "tempo" | "hashes" | "clearance" | "stride", ..] => {
      @read_setting(command, words[1..])
      @refuse_repeat(line, :setting(command))
    }
    ["section", letters, size, _, ..] =>
      @add_section(letters, read_count(size), words[3..].join(" "))
    ["marcher", label, _, ..] => @name_marcher(line, label, words[2..].join(" "))
    ["start", _, ..] => {
      if @band.marchers.is_empty() {
        fail Slip { message: "a show needs a section before it starts" }
      }

      @opening = Sketch { line, name: words[1..].join(" ") }
    }
    ["move", beats, "to", _, ..] =>
      @cues.push((read_count(beats), Sketch { line, name: words[3..].join(" ") }))
    ["hold", beats] => @cues.push((read_count(beats), none))
    ["line" | "arc" | "circle", ..] => {
      (shape, sections) = @cut_sections(command, words[1..])
      instruction = Instruction { line, sections, task: :shapes([read_figure(command, shape)]) }
      @sketch().instructions.push(instruction)
    }
    ["slide" | "rotate" | "follow", ..] => {
      (maneuver, sections) = @cut_sections(command, words[1..])
      instruction = Instruction {
        line,
        sections,
        task: :maneuver(@read_maneuver(command, maneuver)),
      }

      @sketch().instructions.push(instruction)
    }
    ["pin" | "solo", label, "at", place] => {
      pin = Pin { line, marcher: @marcher(label), at: read_point(place), is_solo: command == :solo }
      @sketch().pins.push(pin)
    }
    else => fail command.misused()
  }
}

fn Reader.read_setting(edit self, command: Command, words: [Text]) {
  match (command, words) {
    (:title, [_, ..]) => @settings.title = words.join(" ")
    (:tempo, [tempo]) => @settings.tempo = read_count(tempo)
    (:hashes, ["college"]) => @settings.hashes = :college
    (:hashes, ["high", "school"]) => @settings.hashes = :high_school
    (:clearance, [steps]) => @settings.limits.clearance = read_clearance(steps)
    (:stride, [strides, "to", "5"]) => @settings.limits.stride = read_stride(strides)
    else => fail command.misused()
  }
}

fn Reader.name_marcher(edit self, line: Int, label: Str, name: Str) {
  marcher = @marcher(label)
  @refuse_repeat(line, :name(marcher))
  @band.set_name(marcher, name)
}

fn Reader.limit_sections(edit self, line: Int, limit: ToFive, letters: [Text]) {
  if letters.is_empty() {
    fail Slip { message: "'for' needs a section, as in: stride 7 to 5 for D S" }
  }

  for section in @sections(letters) {
    @refuse_repeat(line, :own_stride(section))
    @settings.limits.section_strides[section] = limit
  }
}

// Notes that this line is about the topic, and fails if an earlier one was too.
fn Reader.refuse_repeat(edit self, line: Int, topic: Topic) {
  if @first_lines.get(topic) is some(earlier) {
    complaint: Text = match topic {
      :setting(command) => "{command.name} is already set"
      :name(marcher) => "{@band.marchers[marcher].label} already has a name"
      :own_stride(section) =>
        "section {@band.sections[section].letters} already has its own stride limit"
    }

    fail Slip { message: "{complaint}, on line {earlier}" }
  }

  @first_lines[topic] = line
}

fn Command.misused(self) -> Slip { Slip { message: "write this as in: {@usage}" } }

// The formation that's being drawn.
fn Reader.sketch(self) -> edit Sketch fails Slip {
  if @cues.is_empty() { return @opening else panic("the show hasn't started") }
  @cues[@cues.size - 1].1
    else fail Slip { message: "a hold can't be drawn on; begin a 'move' first" }
}

fn Reader.add_section(edit self, letters: Str, size: Count, name: Str) {
  if not letters.bytes.all(byte => byte.is_letter()) {
    fail Slip { message: "a section's label is made of the letters A to Z, and '{letters}' isn't" }
  }

  if @band.find_section(letters) is not none {
    fail Slip { message: "there's already a section {letters}" }
  }

  @band.add_section(Section { letters, name }, size)
}

fn Reader.marcher(self, label: Str) -> Size {
  @band.find_marcher(label) else fail Slip { message: "there's no marcher {label}" }
}

// The sections that these words name, after a `for`.
fn Reader.sections(self, words: [Text]) -> Set<Size> {
  var sections = Set<Size>()
  for letters in words {
    sections.add(@band.find_section(letters)
      else fail Slip { message: "there's no section {letters}" })
  }

  sections
}

// Returns the words before any `for`, and the sections that are named after it.
fn Reader.cut_sections(self, command: Command, words: [Text]) -> ([Text], Set<Size>) {
  end = words.find("for") else return (words, Set())
  if end + 1 == words.size { fail command.misused() }
  (words[..end], @sections(words[end + 1..]))
}

fn read_figure(command: Command, words: [Text]) -> Figure {
  match (command, words) {
    (:circle, [center, "radius", radius]) => [read_circle(center, radius)]
    (:line | :arc, [start, next, ..]) => {
      from = read_point(start)
      if command == :arc and next != "through" { fail command.misused() }
      read_path(command, from, words[1..])
    }
    else => fail command.misused()
  }
}

fn Reader.read_maneuver(self, command: Command, words: [Text]) -> Maneuver {
  has_spacing = words.size >= 2 and words[words.size - 2] == "every"
  spacing: Count? = if has_spacing { read_count(words[words.size - 1]) } else { none }
  rest = if has_spacing { words[..words.size - 2] } else { words }
  match (command, rest) {
    (:slide, [offset]) if not has_spacing => :slide(read_offset(offset))
    (:rotate, [degrees, "about", center]) =>
      :rotate(read_degrees(degrees), read_point(center), spacing else 4)
    (:follow, [leader, _, ..]) => :follow(@marcher(leader), read_lead(rest[1..]), spacing else 2)
    else => fail command.misused()
  }
}

// A leader's first segment starts wherever they stand, so it isn't drawn yet.
fn read_lead(words: [Text]) -> Lead {
  (first, rest) = cut_segment(:follow, words)
  through: Point? = if first.through is some(middle) { read_point(middle) } else { none }
  to = read_point(first.to)
  Lead { through, to, rest: read_path(:follow, to, rest) }
}

// Draws any number of segments, each from the end of the one before.
fn read_path(command: Command, start: Point, words: [Text]) -> List<Stroke> {
  var strokes = List<Stroke>(), from = start, unread = words
  while not unread.is_empty() {
    (segment, rest) = cut_segment(command, unread)
    to = read_point(segment.to)
    strokes.push(
      if segment.through is some(middle) {
        shapes.arc(from, read_point(middle), to) else fail Slip {
          message: "the arc through {middle} needs three points that aren't in a straight line",
        }
      } else {
        shapes.line(from, to) else fail Slip { message: "the line to {segment.to} has no length" }
      }
    )

    (from, unread) = (to, rest)
  }

  strokes
}

// Returns the segment that the words begin with, and the words after it.
fn cut_segment(command: Command, words: [Text]) -> (Segment, [Text]) {
  match words {
    ["to", to, ..] => (Segment { through: none, to }, words[2..])
    ["through", through, "to", to, ..] => (Segment { through, to }, words[4..])
    else => fail command.misused()
  }
}

fn read_circle(center: Str, radius: Str) -> Stroke {
  shapes.circle(read_point(center), read_length(radius))
    else fail Slip { message: "a circle needs a radius above 0 that keeps it on the field" }
}

fn read_point(word: Str) -> Point {
  (x, some(y)) = word.cut(',') else fail Slip { message: "'{word}' isn't a point such as -12.5,20" }
  field.snap(Vec2 { x: read_length(x), y: read_length(y) })
    else fail Slip { message: "{word} is off the field, which runs from -96,0 to 96,84" }
}

fn read_offset(word: Str) -> Vec2<F64> {
  (x, some(y)) = word.cut(',')
    else fail Slip { message: "'{word}' isn't a pair of distances such as 8,-4" }
  Vec2 { x: read_length(x), y: read_length(y) }.map(length => field.round_to_grid(length))
}

fn read_length(word: Str) -> F64 {
  steps = word.to_float() else fail Slip { message: "'{word}' isn't a number of steps" }
  steps * F64(step)
}

fn read_count(word: Str) -> Count {
  if word.to_int() is some(number) and Count.of(number) is some(count) { return count }
  fail Slip { message: "'{word}' isn't a whole number from 1 to 65535" }
}

fn read_degrees(word: Str) -> Degrees {
  if word.to_int() is some(number) and Degrees.of(number) is some(degrees) { return degrees }
  fail Slip { message: "'{word}' isn't a whole number of degrees from -360 to 360, other than 0" }
}

fn read_clearance(word: Str) -> Clearance {
  if Hundredths.read(word) is some(steps) and Clearance.of(steps.units) is some(clearance) {
    return clearance
  }

  fail Slip {
    message: "'{word}' isn't a number of steps from 0.01 to 192, with up to two decimals",
  }
}

fn read_stride(word: Str) -> ToFive {
  if Tenths.read(word) is some(strides) and ToFive.of(strides.units) is some(stride) {
    return stride
  }

  fail Slip {
    message: "'{word}' isn't a number of strides from 0.1 to 6553.5, with up to one decimal",
  }
}
