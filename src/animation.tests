import ./samples
import ./script

fn film_of(show: Str) -> Text { write(drill.plan(script.read(show))) }

// The values of each animation whose `values` follow this text.
fn key_frames(svg: Str, after: Str) -> List<Text> {
  svg.split_text("{after} values='").list()[1..].map(rest => rest.cut('\'').0)
}

const crash = """
  title </title><script> & "Co"
  tempo 60
  section T 2 <b>Tubas
  marcher T1 O'Neil <3
  start A
    line 0,10 to 9,10
  move 3 to <i>
    line 0,10 to 9,10
    pin T1 at 9,10
  hold 2
  """

test "everyone who moves has a key frame on every beat, where the plan has them" {
  planned = drill.plan(script.read(samples.harvest))
  camera = frame(planned)
  var expected = List<Text>()
  for move in planned.moves {
    for route in move.routes.filter(route => route.from != route.to) {
      points = List.filled_by(move.beats + 1, beat => route.at(beat))
      expected.push(points.map(point => camera.pixel(point.x, point.y)).join(";"))
    }
  }

  expect key_frames(write(planned), "type='translate'").sorted() == expected.sorted()
}

test "the scenes follow each other at the tempo" {
  svg = film_of(crash)
  expect svg.contains("begin='0s;film.end' dur='13000ms'")
  expect svg.contains("to='none' begin='film.begin+4000ms' dur='9000ms'")
  for (from, length) in [(4, 3), (7, 2), (9, 4)] {
    expect svg.contains("to='inline' begin='film.begin+{from}000ms' dur='{length}000ms'")
  }
}

test "people are ringed on the beats that the report lists" {
  expect key_frames(film_of(crash), "calcMode='discrete'")
    == ["orange;red;orange", "orange;red;orange"]
}

test "names can't break the picture" {
  svg = film_of(crash)
  expect not svg.contains(each("<script>", "<b>", "<i>"))
}
