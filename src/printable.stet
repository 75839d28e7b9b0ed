// The cards as a page to print and cut up. Each has a chart of its marcher's way around the field.
import markup
import ./animation
import ./cards { Row }
import ./drill { Drill }
import ./field { Hashes, Point, depth, end_line, five_yards, goal_line }

const style: Html = embed "printable.html"

pub fn write(planned: Drill) -> Text {
  all = List.filled_by(planned.band.marchers.size, marcher => card(planned, marcher))
  page: Html = """
    <!doctype html><html lang="en"><meta charset="utf-8"><title>{planned.settings.title}: cards</title>
    {style}
    <svg width="0" height="0"><defs>{markings(planned.settings.hashes)}</defs></svg>
    {all}
    </html>

    """
  page.into_text()
}

fn card(planned: Drill, marcher: Size) -> Html {
  who = planned.band.marchers[marcher]
  rows = cards.rows(planned, marcher).map(row => table_row(row))
  """
    <section>
    <h1>{who.title()} <small>{planned.band.sections[who.section].name} · {planned.settings.title}</small></h1>
    {chart(planned, marcher)}
    <table><thead>{table_row(cards.headings)}</thead><tbody>{rows}</tbody></table>
    <p>{cards.key}</p>
    </section>

    """
}

fn table_row(row: Row) -> Html {
  cells: List<Html> = row.cells().map(cell => "<td>{cell}</td>")
  "<tr class='{if row.set.is_empty() { "leg" } else { "set" }}'>{cells}</tr>"
}

// A chart is drawn from above, in hundredths of a step, with the audience at the bottom.
fn on_chart(point: Point) -> Text { "{point.x},{depth - point.y}" }

// The part of the field that a chart shows. It's 100 units wide and 40 high.
data View { left: Int, top: Int, unit: Int }

fn View.around(path: [Point]) -> View {
  xs = path.map(point => point.x).sorted()
  ys = path.map(point => depth - point.y).sorted()
  (left, right, top, bottom) = (xs[0], xs[xs.size - 1], ys[0], ys[ys.size - 1])
  unit = max(max((right - left) / 90, (bottom - top) / 28), five_yards / 20)
  View { left: (left + right) / 2 - 50 * unit, top: (top + bottom) / 2 - 18 * unit, unit }
}

fn chart(planned: Drill, marcher: Size) -> Html {
  start = planned.opening.places[marcher]
  var path: List<Point> = [start]
  var sets = Map<Point, List<Text>>()
  sets[start] = ["1"]
  for i, move in planned.moves {
    route = move.routes[marcher]
    if route.stays_put() { continue }
    path.append(route.legs().map(leg => leg.to))
    sets.get_or_insert(route.to, []).push("{drill.set_number(i)}")
  }

  view = View.around(path)
  stops = sets.map((place, numbers) => stop(place, numbers.join(","), view.unit))
  """
    <svg viewBox="{view.left} {view.top} {100 * view.unit} {40 * view.unit}" font-size="{2 * view.unit}" text-anchor="middle">
    <use href="#field"/><g fill="#687868">{yard_numbers(view)}</g>
    <polyline points="{path.map(point => on_chart(point)).join(" ")}"/>
    <g fill="{animation.color(planned.band.marchers[marcher].section)}">{stops}</g>
    </svg>
    """
}

fn stop(place: Point, sets: Str, unit: Int) -> Html {
  "<g transform='translate({on_chart(place)})'><circle r='{3 * unit / 2}'/><text y='{7 * unit / 10}'>{sets}</text></g>"
}

fn yard_numbers(view: View) -> List<Html> {
  var numbers = List<Html>()
  for x in -goal_line..=goal_line by five_yards {
    if not (view.left < x < view.left + 100 * view.unit) { continue }
    numbers.push(
      "<text x='{x}' y='{view.top + 39 * view.unit}'>{50 - 5 * x.abs() / five_yards}</text>"
    )
  }

  numbers
}

fn markings(hashes: Hashes) -> Html {
  var lines = ""
  for x in -goal_line..=goal_line by five_yards { lines.add("M{x},0v{depth}") }
  hash_lines =
    [hashes.front, hashes.back].map(y => "M{-goal_line},{depth - y}H{goal_line}").join("")
  """
    <g id="field" stroke="#b5c9b5">
    <rect x="{-end_line}" width="{2 * end_line}" height="{depth}" fill="#f3f8f1"/>
    <path d="{lines}"/><path d="{hash_lines}" stroke-dasharray="5"/>
    </g>
    """
}
