import ./samples { Design, pieces }
import ./script

fn film_of(show: Str) -> Text { write(drill.plan(script.read(show))) }

// The values of each animation whose `values` follow this text.
fn key_frames(svg: Str, after: Str) -> List<Text> { pieces(svg, "{after} values='", "'") }

const crash = """
  title </title><script> & "Co"
  tempo 60
  section T 2 <b>Tubas
  marcher T1 O'Neil <3
  start A
    line 0,10 to 9,10
  move 3 to <i>
    line 0,10 to 9,10
    pin T1 at 9,10
  hold 2
  """

test "everyone who moves has a key frame on every beat, where the plan has them" {
  planned = drill.plan(script.read(samples.harvest))
  camera = frame(planned)
  var expected = List<Text>()
  for move in planned.moves {
    for route in move.routes.filter(route => route.from != route.to) {
      points = List.filled_by(move.beats + 1, beat => route.at(beat))
      expected.push(points.map(point => camera.pixel(point.x, point.y)).join(";"))
    }
  }

  expect key_frames(write(planned), "type='translate'").sorted() == expected.sorted()
}

// What a scene shows of one marcher. `timings` says when each of their animations plays.
data Figure {
  label: Text,
  color: Text,
  pixel: Text,
  path: List<Text>,
  rings: List<Text>,
  timings: List<Text>,
}

data Scene { caption: Text, display: Text, figures: List<Figure> }

// Reads the scenes back from the picture. Each has its `<set>` just before its caption.
fn read_scenes(svg: Str) -> List<Scene> {
  parts = svg.split_text(">Set ").list()
  List.filled_by(parts.size - 1, i => Scene {
    caption: parts[i + 1].cut('<').0,
    display: pieces(parts[i], "<set attributeName='display' ", "/>").last() else panic("no timing"),
    figures: pieces(parts[i + 1], "<g transform=\"translate(", "</g>")
      .map(figure => read_figure(figure))
      .sorted_by(figure => figure.label[..]),
  })
}

fn read_figure(figure: Str) -> Figure {
  Figure {
    label: pieces(figure, "<title>", "<")[0],
    color: pieces(figure, "#marcher\" fill=\"", "\"")[0],
    pixel: figure.cut(')').0,
    path: key_frames(figure, "type='translate'"),
    rings: key_frames(figure, "calcMode='discrete'"),
    timings: Set.of(pieces(figure, " begin=", "/>")).keys(),
  }
}

fn timing(first: Int, beats: Int, tempo: Int) -> Text {
  (from, to) = (60_000 * first / tempo, 60_000 * (first + beats) / tempo)
  "'film.begin+{from}ms' dur='{to - from}ms'"
}

fn standing(planned: Drill, marcher: Size, place: Point) -> Figure {
  who = planned.band.marchers[marcher]
  pixel = frame(planned).pixel(place.x, place.y)
  Figure { label: who.label, color: palette[who.section], pixel, path: [], rings: [], timings: [] }
}

fn ring_on(move: Move, marcher: Size, beat: Int) -> Text {
  if move.collisions.any(each => [each.first, each.second].has(marcher) and each.beats.has(beat)) {
    "red"
  } else if move.long_strides.any(
    long => long.marcher == marcher and long.legs.any(leg => leg.start < beat <= leg.end)
  ) {
    "orange"
  } else {
    "none"
  }
}

fn marching(planned: Drill, move: Move, marcher: Size, when: Str) -> Figure {
  (route, camera) = (move.routes[marcher], frame(planned))
  var figure = standing(planned, marcher, route.from)
  places = List.filled_by(move.beats + 1, beat => route.at(beat))
  if places.any(place => place != route.from) {
    figure.path = [places.map(place => camera.pixel(place.x, place.y)).join(";")]
    figure.timings = [when]
  }

  rings = List.filled_by(move.beats, i => ring_on(move, marcher, i + 1))
  if rings.any(ring => ring != "none") {
    figure.rings = [rings.join(";")]
    figure.timings = [when]
  }

  figure
}

fn everyone(planned: Drill, figure: fn(Size) -> Figure) -> List<Figure> {
  List
    .filled_by(planned.band.marchers.size, marcher => figure(marcher))
    .sorted_by(each => each.label[..])
}

test "any film opens on the first set, marches each move on its beats, and rests on the last set" (
  design: Design,
) {
  planned = drill.plan(script.read(each(design.texts())))
  scenes = read_scenes(write(planned))
  expect scenes.size == planned.moves.size + 2

  // The opening is on show except while the rest of the film plays.
  expect scenes[0] == Scene {
    caption: "1 · Opening",
    display: "to='none' begin={timing(4, planned.beats() + 4, design.tempo)}",
    figures: everyone(
      planned,
      marcher => standing(planned, marcher, planned.opening.places[marcher]),
    ),
  }

  var start = 4
  for i, move in planned.moves {
    when = timing(start, move.beats, design.tempo)
    expect scenes[i + 1] == Scene {
      caption: "{i + 2} · {move.name}",
      display: "to='inline' begin={when}",
      figures: everyone(planned, marcher => marching(planned, move, marcher, when)),
    }

    start += move.beats
  }

  last = planned.moves[planned.moves.size - 1]
  expect scenes[scenes.size - 1] == Scene {
    caption: "{planned.moves.size + 1} · {last.name}",
    display: "to='inline' begin={timing(start, 4, design.tempo)}",
    figures: everyone(planned, marcher => standing(planned, marcher, last.routes[marcher].to)),
  }
}

test "the film ends where the last move does" {
  planned = drill.plan(
    script.read("section T 1 Tuba\nstart A\nsolo T1 at 0,0\nmove 8 to B\nsolo T1 at 8,4")
  )
  expect read_scenes(write(planned)).last()?.figures[0].pixel == frame(planned).pixel(800, 400)
}

test "in any film, nobody leaves the picture, and each move's spots are marked" (design: Design) {
  planned = drill.plan(script.read(each(design.texts())))
  svg = write(planned)
  for path in key_frames(svg, "type='translate'") {
    for pixel in path.split(';') {
      expect pixel.cut(',').0.to_float() is some(x) and 0.0 < x < F64(width)
    }
  }

  camera = frame(planned)
  for move in planned.moves {
    expect svg.contains(
      move.routes.map(route => "M{camera.pixel(route.to.x, route.to.y)}h0").join("")
    )
  }
}

test "the picture is wide enough for a set that's further out than the opening" {
  planned = drill.plan(
    script.read("section T 1 Tuba\nstart A\nsolo T1 at 0,0\nmove 96 to B\nsolo T1 at 96,0")
  )
  expect frame(planned).project(9600, 0).x < F64(width)
}

test "the legend gives each section the color that its people wear" {
  svg = film_of("section T 1 Tuba\nsection D 1 Drum\nstart A\nline 0,0 to 4,0\nhold 1")
  for (label, name) in [("T1", "Tuba"), ("D1", "Drum")] {
    figure =
      read_scenes(svg)[0].figures.first_where(each => each.label == label) else panic("no figure")
    expect pieces(svg, "<circle cx=", "</text>")
      .any(entry => entry.contains(figure.color) and entry.ends_with(name))
  }
}

test "the counter shows each beat of a move while it's stepped" {
  svg = film_of(crash)
  for (second, count) in [(4, "1 of 3"), (6, "3 of 3"), (7, "1 of 2"), (8, "2 of 2")] {
    expect pieces(svg, "begin='film.begin+{second}000ms' dur='1000ms'/>", "</text>")
        .map(text => text.cut('>').1 else "")
      == ["beat {count}"]
  }
}

test "the scenes follow each other at the tempo" {
  svg = film_of(crash)
  expect svg.contains("begin='0s;film.end' dur='13000ms'")
  expect svg.contains("to='none' begin='film.begin+4000ms' dur='9000ms'")
  for (from, length) in [(4, 3), (7, 2), (9, 4)] {
    expect svg.contains("to='inline' begin='film.begin+{from}000ms' dur='{length}000ms'")
  }
}

test "people are ringed on the beats that the report lists" {
  expect key_frames(film_of(crash), "calcMode='discrete'")
    == ["orange;red;orange", "orange;red;orange"]
}

test "names can't break the picture" {
  svg = film_of(crash)
  expect not svg.contains(each("<script>", "<b>", "<i>"))
}

test "someone who goes all the way round is shown doing so, and is smaller at the back" {
  planned = drill.plan(script.read(samples.orbit))
  (svg, camera) = (write(planned), frame(planned))
  [path] = key_frames(svg, "type='translate'") else panic("the pivot moves, or nobody does")
  pixels = path.split(';').list()
  expect pixels.size == 33
  expect [0, 8, 16, 24, 32].map(beat => copy pixels[beat])
    == [(400, 2000), (0, 2400), (-400, 2000), (0, 1600), (400, 2000)].map(
      ((x, y)) => camera.pixel(x, y)
    )
  sizes = key_frames(svg, "additive='sum'")[0].split(';').list()
  expect sizes.size == 33 and sizes[8] == camera.scale(2400).to_fixed(2)
}
