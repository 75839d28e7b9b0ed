// The drill as an SVG that plays in a loop, at the show's tempo.
//
// An SVG can't change what's in front of what as it plays. So each move is a scene of its own, with
// the band drawn from back to front, and one scene is shown at a time.
import markup
import ./band { Band }
import ./drill { Drill, Move }
import ./field { Point }
import ./route { Route }
import ./stadium { Camera, width }
import ./timeline { Ring, Span }

// The first and last sets stay on show for this many beats.
const pause = 4

const caption_height = 50
const legend_columns = 8
const legend_row_height = 22

const palette: List<Text> = [
  "#ff8fc7", "#5ec8ff", "#ffa53c", "#ff4b4b", "#b78bff", "#ffe85c",
  "#f4f4f4", "#3fe6cf", "#4f74ff", "#c98f5e", "#c4f25a", "#e23fd6",
]

pub fn color(section: Size) -> Text { palette[section % palette.size] }

type Film { planned: read Drill, camera: Camera }

fn frame(planned: Drill) -> Camera {
  legs = planned.moves.flat_map(move => move.routes.flat_map(route => route.legs()))
  Camera.framing(planned.opening.places + legs.map(leg => leg.to))
}

pub fn write(planned: Drill) -> Text {
  film = Film { planned, camera: frame(planned) }
  opening = film.still(planned.opening.places, "1 · {planned.opening.name}")
  var scenes = List<Html>(), start = pause
  for i, move in planned.moves {
    scenes.push(film.scene(start, move.beats, film.march(move, drill.set_number(i), start)))
    start += move.beats
  }

  last = planned.moves.last() else panic("a show has no move")
  scenes.push(
    film.scene(start, pause, film.still(last.places(), "{planned.moves.size + 1} · {last.name}"))
  )

  bottom = film.camera.bottom()
  legend_rows = planned.band.sections.size.ceil_div(legend_columns)
  height = bottom + caption_height + legend_rows * legend_row_height

  // The opening is the one scene that's visible to a viewer that can't animate.
  picture: Html = """
    <svg xmlns="http://www.w3.org/2000/svg" viewBox="0 0 {width} {height}" font-family="Helvetica, Arial, sans-serif">
    <title>{planned.settings.title}</title>
    {figure()}
    {stadium.draw(film.camera, planned.settings.hashes)}
    <text x="{width / 2}" y="52" text-anchor="middle" font-size="30" font-weight="bold" fill="#ffe9b0">{planned.settings.title}</text>
    <rect y="{bottom}" width="{width}" height="{height - bottom}" fill="#0d1330"/>
    {legend(planned.band, bottom + caption_height)}
    <rect y="{bottom}" height="3" fill="#ffe9b0">{timeline.clock(film.span(0, start + pause).to, width)}</rect>
    <g>{film.span(pause, start).display(false)}{opening}</g>
    {scenes}
    </svg>

    """
  picture.xml()
}

// Every time is rounded from the start of the film, so that one scene begins just as another ends.
fn Film.span(self, start: Int, beats: Int) -> Span {
  tempo = @planned.settings.tempo
  Span { from: start * 60_000 / tempo, to: (start + beats) * 60_000 / tempo }
}

// Shows the contents for just these beats of the film.
fn Film.scene(self, start: Int, beats: Int, contents: Html) -> Html {
  """
    <g display="none">{@span(start, beats).display(true)}{contents}</g>

    """
}

fn Film.caption(self, set: Str) -> Html {
  "<text x='24' y='{@camera.bottom() + 33}' font-size='20' font-weight='bold' fill='#fff'>Set {set}</text>"
}

fn Film.still(self, places: [Point], set: Str) -> Html {
  people = back_to_front(places).map(marcher => @person(marcher, places[marcher], ""))
  "{@caption(set)}{people}"
}

fn back_to_front(places: [Point]) -> List<Size> {
  List.filled_by(places.size, marcher => Size(marcher)).sorted_by(marcher => -places[marcher].y)
}

fn Film.march(self, move: Move, set: Int, start: Int) -> Html {
  var counts = List<Html>()
  for beat in 0..move.beats {
    count: Html =
      "<text x='{width - 24}' y='{@camera.bottom() + 33}'>beat {beat + 1} of {move.beats}</text>"
    counts.push(@scene(start + beat, 1, count))
  }

  places = move.places()
  targets = places.map(place => "M{@camera.pixel(place.x, place.y)}h0").join("")
  people = back_to_front(places).map(marcher => {
    route = move.routes[marcher]
    @person(marcher, route.from, "{@motion(route, start)}{@warning(move, marcher, start)}")
  })

  """
    {@caption("{set} · {move.name}")}
    <g font-size="20" text-anchor="end" fill="#aab4d8">{counts}</g>
    <path d="{targets}" stroke="#fff" stroke-width="4" stroke-linecap="round" opacity="0.45"/>
    {people}
    """
}

fn Film.person(self, marcher: Size, place: Point, extras: Html) -> Html {
  who = @planned.band.marchers[marcher]
  """
    <g transform="translate({@camera.pixel(place.x, place.y)}) scale({@camera.scale(place.y).to_fixed(2)})"><title>{who.title()}</title>{extras}<use href="#marcher" fill="{color(who.section)}"/></g>

    """
}

// There's a key frame on every beat, at the position that was checked for collisions. A maneuver
// can go far upfield and come back, so its people's size has key frames too.
fn Film.motion(self, route: Route, start: Int) -> Html {
  if route.stays_put() { return "" }
  track = route.track()
  pixels = track.map(point => @camera.project(point.x, point.y))
  sized_at: List<Point> = if route.course is none { [route.from, route.to] } else { track }
  @span(start, route.beats).travel(pixels, sized_at.map(point => @camera.scale(point.y)))
}

// A ring on the grass: red during a collision, and orange during an overlong stride.
fn Film.warning(self, move: Move, marcher: Size, start: Int) -> Html {
  var rings: List<Ring?> = List.filled(move.beats, none)
  for long in move.long_strides {
    if long.marcher != marcher { continue }
    for beat in long.beats() { rings[beat - 1] = :orange }
  }

  for collision in move.collisions {
    if collision.first != marcher and collision.second != marcher { continue }
    for beat in collision.beats { rings[beat - 1] = :red }
  }

  if rings.all(ring => ring is none) { return "" }
  """
    <ellipse rx="1.8" ry="1.2" fill="none" stroke-width="0.4">{@span(start, move.beats).outline(rings)}</ellipse>
    """
}

fn legend(band: Band, top: Int) -> List<Html> {
  var entries = List<Html>()
  for i, section in band.sections {
    x = 30 + i % legend_columns * (width / legend_columns - 4)
    y = top + 5 + i / legend_columns * legend_row_height
    entries.push(
      "<circle cx='{x}' cy='{y}' r='6' fill='{color(i)}'/><text x='{x + 12}' y='{y + 5}' font-size='14' fill='#d5dbf0'>{section.name}</text>"
    )
  }

  entries
}

// A marcher, measured in steps from between the feet. The jacket and plume take the section's
// color.
fn figure() -> Html {
  """
    <defs><g id="marcher">
    <ellipse rx="0.75" ry="0.3" fill="#000" opacity="0.3"/>
    <path d="M-.22 -1.4V0M.22 -1.4V0" stroke="#eef0f6" stroke-width="0.34"/>
    <path d="M-.45 -1.2L-.62 -2.3Q0 -2.6 .62 -2.3L.45 -1.2Z" stroke="#10142a" stroke-width="0.08"/>
    <circle cy="-2.65" r="0.27" fill="#c9906b"/>
    <path d="M-.28 -2.75L-.34 -3.25H.34L.28 -2.75Z" fill="#10142a"/>
    <ellipse cy="-3.5" rx="0.16" ry="0.34"/>
    </g></defs>
    """
}
