import ./samples { Design, pieces }
import ./script

const show = """
  section T 2 Trumpets
  marcher T2 <Ada>
  start Front
    line -8,28 to 0,28
  move 8 to Back
    line -8,36 to 0,36
  hold 4
  """

test "each marcher has a card, with their own rows and chart" {
  [_, first, second] = write(drill.plan(script.read(show))).split_text("<section>").list()
    else panic("there aren't two cards")
  expect first.contains("<h1>T1 <small>")
  expect first.contains(
    "<td>2 Back</td><td>1-8</td><td>8 to 5</td><td>Side 1: on the 45</td><td>8 behind the front hash</td>"
  )
  expect first.contains("points=\"-800,5600 -800,4800\"")
  expect second.contains("<h1>T2 (&lt;Ada&gt;) <small>")
  expect second.contains("<td>On the 50</td>")
  expect second.contains(">2</text>")
}

test "in any show, the page has each card's rows, and a chart of its turns and sets" (
  design: Design,
) {
  planned = drill.plan(script.read(each(design.texts())))
  page = write(planned)
  (front, back) = if design.hashes == :college { (5200, 3200) } else { (5600, 2800) }
  expect page.contains("\"M-8000,{front}H8000M-8000,{back}H8000\"")

  printed = pieces(page, "<section>", "</section>")
  expect printed.size == planned.band.marchers.size
  for marcher, card in printed {
    who = planned.band.marchers[marcher]
    expect pieces(card, "<h1>", " · ")
      == ["{who.label} <small>{["Trumpets", "Drums", "Sousas"][who.section]}"]
    expect pieces(card, "<td>", "</td>")
      == ([cards.headings] + cards.rows(planned, marcher)).flat_map(row => row.cells())

    start = planned.opening.places[marcher]
    var path: List<Point> = [start], stops: List<Text> = ["1 at {start.x},{8400 - start.y}"]
    for i, move in planned.moves {
      route = move.routes[marcher]
      if route.track().all(place => place == route.from) { continue }
      if route.delay > 0 { path.push(route.from) }
      if route.bend is some(bend) { path.push(bend.at) }
      path.append(
        if route.course is some(course) {
          course.checkpoints.map(each => each.at)
        } else {
          [route.to]
        }
      )
      stops.push("{i + 2} at {route.to.x},{8400 - route.to.y}")
    }

    expect pieces(card, "points=\"", "\"")
      == [path.map(point => "{point.x},{8400 - point.y}").join(" ")]
    drawn = pieces(card, "translate(", "</text>").flat_map(stop => {
      sets = stop.cut_last('>').1 else panic("no label")
      sets.split(',').map(set => "{set} at {stop.cut(')').0}")
    })

    expect drawn.sorted() == stops
  }
}

test "a chart shows the whole of its path" (first: Point, rest: List<Point>) {
  path = [first] + rest
  view = View.around(path)
  for point in path {
    expect view.left < point.x < view.left + 100 * view.unit
    expect view.top < 8400 - point.y < view.top + 40 * view.unit
  }
}

test "a chart numbers the yard lines that it shows" {
  numbers: Html = "{yard_numbers(View { left: -1000, top: 0, unit: 30 })}"
  expect pieces(numbers.into_text(), "<text x=", "<")
      .map(number => number.replace("'", "").replace("\"", ""))
    == ["-800 y=1170>45", "0 y=1170>50", "800 y=1170>45", "1600 y=1170>40"]
}

test "a chart shows a rotation that ends where it began" {
  expect pieces(write(drill.plan(script.read(samples.orbit))), "points=\"", "\"")
    == ["0,6400", "400,6400 275,6125 0,6000 -275,6125 -400,6400 -275,6675 0,6800 275,6675 400,6400"]
}
