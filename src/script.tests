import ./drill
import ./samples { at }
import ./show { Limits }

const every_command = """
  # A comment
  title Suite #2  # Another
  tempo 144
  hashes college
  clearance 1.25
  stride 5.5 to 5
  section T 5 First trumpets
  section D 4 Drums
  marcher T2 Ada Okafor

  start Flag
    line 0,0 to 0,4 through 2,6 to 0,8 for T
    circle 20,20 radius 4
  hold 4
  move 16 to Big arc
    arc -10,20 through 0,30 to 10,20
    pin D1 at 10.1,20
    solo T2 at 0,4
  """

const every_maneuver = """
  section T 3 Trumpets
  section D 2 Drums
  start A
    line 0,20 to 8,20
  move 8 to B
    follow T1 to 0,12 through 4,8 to 8,12 every 3 for T
    rotate -90 about 6,20 every 2
  move 4 to C
    slide 2.5,-4
    pin T1 at 10.5,8
  """

fn mistake(text: Str) -> Text {
  _ = read(text) catch e { return "{e.line}: {e.message}" }
  "accepted"
}

fn mistake_in_setup(line: Str) -> Text { mistake("section T 4 Trumpets\n{line}") }

fn mistake_in_drawing(line: Str) -> Text {
  mistake("section T 4 Trumpets\nstart A\n{line}\nhold 1")
}

test "reads every command" {
  read_show = read(each(every_command, "\u{feff}" + every_command.replace("\n", "\r\n")))
  limits = Limits { clearance: 125, stride: 55 }
  expect read_show.settings == Settings { title: "Suite #2", tempo: 144, hashes: :college, limits }
  expect read_show.band.sections.map(section => section.name) == ["First trumpets", "Drums"]
  expect read_show.band.marchers[1].title() == "T2 (Ada Okafor)"
  expect read_show.opening.spots().map(spot => spot.coordinates()).join(" ")
    == "0,0 0,2 0,4 2,6 0,8 20,16 24,20 20,24 16,20"
  expect read_show.cues.map(cue => (cue.beats, cue.to?.name else "hold"))
    == [(4, "hold"), (16, "Big arc")]
  expect read_show.cues[1].to?.pins.map(pin => (pin.marcher, pin.at))
    == [(5, at(10, 20)), (1, at(0, 4))]
}

test "a move or a hold takes just the beats that it's given" (beats: Count) {
  row = "line 0,0 to 4,0"
  read_show = read("section T 2 Tubas\nstart A\n{row}\nmove {beats} to B\n{row}\nhold {beats}")
  expect read_show.cues.map(cue => cue.beats) == [beats, beats]
}

test "says what's wrong with the setup" {
  expect mistake("") == "1: a show needs a start, and then a move or a hold"
  expect mistake("start A") == "1: a show needs a section before it starts"
  expect mistake_in_setup("tempi 3").starts_with("2: 'tempi' isn't a command; those are title, ")
  expect mistake_in_setup("tempo") == "2: write this as in: tempo 132"
  expect mistake_in_setup("tempo 0") == "2: '0' isn't a whole number from 1 to 65535"
  expect mistake_in_setup("clearance -1").starts_with("2: '-1' isn't a number of steps")
  expect mistake_in_setup("stride 0 to 5").starts_with("2: '0' isn't a number of strides")
  expect mistake_in_setup("section T 2 Tubas") == "2: there's already a section T"
  expect mistake_in_setup("section T1 2 Tubas").starts_with("2: a section's label is made of")
  expect mistake_in_setup("marcher T5 Ada") == "2: there's no marcher T5"
  expect mistake_in_setup("hold 4") == "2: 'hold' has to come after 'start'"
}

test "two marchers may have the same name" {
  text = "section T 2 Tubas\nmarcher T1 Ada\nmarcher T2 Ada\nstart A\nline 0,0 to 4,0\nhold 1"
  expect read(text).band.marchers.map(marcher => marcher.title()) == ["T1 (Ada)", "T2 (Ada)"]
}

test "a section's own stride limit takes the same numbers as the band's" {
  (number, tenths) = each(("0.1", 1), ("5", 50), ("7.0", 70), ("6553.5", 65_535))
  text = "section T 2 Tubas\nstride {number} to 5 for T\nstart A\nline 0,0 to 4,0\nhold 1"
  expect read(text).settings.limits == Limits { section_strides: Map.of_pairs([(0, tenths)]) }

  wrong = each("0", "6553.6", "6.45", "far")
  expect mistake_in_setup("stride {wrong} to 5 for T")
    .starts_with("2: '{wrong}' isn't a number of strides")
}

test "says what's wrong with a section's own stride limit" {
  expect mistake_in_setup(each("stride 7 to 5 for", "stride 7 to 5 for # T"))
    == "2: 'for' needs a section, as in: stride 7 to 5 for D S"
  expect mistake_in_setup("stride 7 to 5 for T T1") == "2: there's no section T1"
  expect mistake_in_setup(each("stride 7 to 5 T", "stride 7 to 6 for T", "stride for T"))
    == "2: write this as in: stride 5 to 5"
  expect mistake_in_drawing("stride 7 to 5 for T")
    == "3: the show has already started, so it's too late for 'stride'"
}

// A `stride` line, and the sections that it's for. With none, it's the band's.
data StrideLine { limit: ToFive, sections: List<Trio> where it.size <= 2 }
type Trio = a | b | c

test "stride lines take effect in any order, or the first that repeats another is refused" (
  lines: List<StrideLine>,
) {
  // The stride lines begin on line 4.
  var text = "section a 1 Alto\nsection b 1 Bass\nsection c 1 Cymbal\n"
  for line in lines {
    ending: Text = if line.sections.is_empty() {
      ""
    } else {
      " for {line.sections.map(each => each.name).join(" ")}"
    }

    text.add("stride {line.limit / 10}.{line.limit % 10} to 5{ending}\n")
  }

  text.add("start A\nline 0,0 to 4,0\nhold 1")

  for i, line in lines {
    if line.sections.is_empty()
        and lines[..i].find_where(other => other.sections.is_empty()) is some(first) {
      expect mistake(text) == "{i + 4}: stride is already set, on line {first + 4}"
      return
    }

    for section in line.sections {
      first = lines[..i].find_where(other => other.sections.has(section)) else continue
      expect mistake(text)
        == "{i + 4}: section {section.name} already has its own stride limit, on line {first + 4}"
      return
    }
  }

  usual = lines.first_where(line => line.sections.is_empty())?.limit else 50
  read_show = read(text)
  expect read_show.settings.limits.for_marchers(read_show.band).strides == Trio.all.map(
    section => lines.first_where(line => line.sections.has(section))?.limit else usual
  )
}

// What a line of the setup can be about, and two things that it could say. One is the default.
table Subject | prefix: Str  | usual: Str    | unusual: Str {
  title       | "title"      | "Drill"       | "Finale"
  tempo       | "tempo"      | "120"         | "90"
  hashes      | "hashes"     | "high school" | "college"
  clearance   | "clearance"  | "1"           | "2"
  stride      | "stride"     | "5 to 5"      | "6 to 5"
  t1          | "marcher T1" | "Ada"         | "Ben"
  t2          | "marcher T2" | "Ada"         | "Ben"
  d1          | "marcher D1" | "Ada"         | "Ben"
}

fn Subject.read_back(self, from: Show) -> Text? {
  match self {
    :title => from.settings.title
    :tempo => "{from.settings.tempo}"
    :hashes => from.settings.hashes.name.replace("_", " ")
    :clearance => field.in_steps(from.settings.limits.clearance)
    :stride => "{from.settings.limits.stride / 10} to 5"
    :t1 => from.band.marchers[0].name
    :t2 => from.band.marchers[1].name
    :d1 => from.band.marchers[2].name
  }
}

data Remark { subject: Subject, is_usual: Bool }

fn Remark.value(self) -> Str {
  if @is_usual { @subject.usual } else { @subject.unusual }
}

test "every line of the setup takes effect, or the first repeat is refused" (
  remarks: List<Remark>,
) {
  // The remarks begin on line 4.
  var text = "section T 2 Tubas\nsection D 1 Drums\n\n"
  for remark in remarks { text.add("{remark.subject.prefix} {remark.value()}\n") }
  text.add("start A\nline 0,0 to 4,0\nhold 1")

  for i, remark in remarks {
    first = remarks[..i].find_where(earlier => earlier.subject == remark.subject) else continue
    complaint: Text = match remark.subject.prefix.strip_prefix("marcher ") {
      some(label) => "{label} already has a name"
      none => "{remark.subject.prefix} is already set"
    }

    expect mistake(text) == "{i + 4}: {complaint}, on line {first + 4}"
    return
  }

  for remark in remarks {
    expect remark.subject.read_back(read(text)) == remark.value()
  }
}

test "says what's wrong with a drawing" {
  expect mistake_in_drawing("start B")
    == "3: the show has already started, so it's too late for 'start'"
  expect mistake_in_drawing(each("line 0,0", "line 0,0 to", "line 0,0 to 4,4 for"))
    .starts_with("3: write this as in: line")
  expect mistake_in_drawing("arc 0,0 to 4,4").starts_with("3: write this as in: arc")
  expect mistake_in_drawing("line 0,0 to 4") == "3: '4' isn't a point such as -12.5,20"
  expect mistake_in_drawing("line 0,0 to 4,x") == "3: 'x' isn't a number of steps"
  expect mistake_in_drawing("line 0,0 to 4,-1").starts_with("3: 4,-1 is off the field")
  expect mistake_in_drawing("line 0,0 to 0,0") == "3: the line to 0,0 has no length"
  expect mistake_in_drawing("line 0,0 to 4,4 for X") == "3: there's no section X"
  expect mistake_in_drawing("arc 0,0 through 1,1 to 2,2").contains("aren't in a straight line")
  expect mistake_in_drawing("circle 0,4 radius 1e300").starts_with("3: a circle needs a radius")
  expect mistake_in_drawing("hold 2\nline 0,0 to 4,4").starts_with("4: a hold can't be drawn on")
}

test "of several mistakes in a path, the same one is always given" {
  expect mistake_in_drawing("arc a to b") == "3: 'a' isn't a point such as -12.5,20"
  expect mistake_in_drawing("arc 0,0 to b").starts_with("3: write this as in: arc")
  expect mistake_in_drawing("line 0,0 to 0,0 to b") == "3: the line to 0,0 has no length"
  expect mistake_in_drawing("line 0,0 through a to b").starts_with("3: 'b' isn't a point")
  expect mistake_in_drawing("follow T1 through a to b").starts_with("3: 'a' isn't a point")
  expect mistake_in_drawing("follow T1 to 0,0 through a to b").starts_with("3: 'b' isn't a point")
}

test "a damaged show is read or refused, and never panics" (
  position: u16,
  inserted: Text,
  cut: u8,
) {
  from = Int(position) % every_command.size
  to = min(from + Int(cut) % 8, every_command.size)
  _ = mistake(every_command[..from] + inserted + every_command[to..])
}

test "a damaged show with maneuvers is planned or refused, and never panics" (
  position: u16,
  inserted: Text,
  cut: u8,
) {
  expect drill.plan(read(every_maneuver)).moves.size == 2

  // The band is left alone, since a large one takes long to plan.
  start = every_maneuver.find_bytes("start") else panic("no start")
  from = start + Int(position) % (every_maneuver.size - start)
  to = min(from + Int(cut) % 8, every_maneuver.size)
  _ = drill.plan(read(every_maneuver[..from] + inserted + every_maneuver[to..])) catch _ { return }
}
