// The field as it's seen from high in the home stands, on the 50 yard line.
import markup
import vectors { Vec2 }
import ./field { Hashes, Point, depth, end_line, five_yards, goal_line, step }

pub const width = 1280

// Where the viewer sits, in hundredths of a step.
const distance = 110.0 * F64(step)
const elevation = 110.0 * F64(step)

// In pixels from the top of the picture.
const back_sideline = 190.0
const apron = 40.0

// The viewer looks straight across the field, so people stay upright in the picture.
pub type Camera { focal_length: F64 }

// Zooms in as far as it can while keeping these places, and the front of both 15 yard lines, in
// view.
pub fn Camera.framing(places: [Point]) -> Camera {
  var widest = F64(7 * five_yards) / distance
  for place in places {
    widest = max(widest, F64(place.x.abs() + 5 * step) / (distance + F64(place.y)))
  }

  Camera { focal_length: F64(width / 2) / widest }
}

// How many pixels a step covers, from side to side or upward, at this depth.
pub fn Camera.scale(self, y: Int) -> F64 { @focal_length * F64(step) / (distance + F64(y)) }

pub fn Camera.project(self, x: Int, y: Int) -> Vec2<F64> {
  Vec2 {
    x: F64(width / 2) + F64(x) * @scale(y) / F64(step),
    y: back_sideline + elevation * (@scale(y) - @scale(depth)) / F64(step),
  }
}

pub fn Camera.pixel(self, x: Int, y: Int) -> Text {
  point = @project(x, y)
  "{point.x.to_fixed(1)},{point.y.to_fixed(1)}"
}

// The bottom of the stadium's part of the picture.
pub fn Camera.bottom(self) -> Int {
  (@project(0, 0).y + apron).to_int() else panic("the camera is broken")
}

fn Camera.segment(self, x: Int, y: Int, to_x: Int, to_y: Int) -> Text {
  "M{@pixel(x, y)}L{@pixel(to_x, to_y)}"
}

// The outline of the field between two distances from the 50.
fn Camera.strip(self, left: Int, right: Int) -> Text {
  "{@segment(left, 0, right, 0)}L{@pixel(right, depth)}L{@pixel(left, depth)}Z"
}

pub fn draw(camera: Camera, hashes: Hashes) -> Html {
  var mown = "", lines = camera.strip(-end_line, end_line)
  for x in -goal_line..goal_line by 2 * five_yards { mown.add(camera.strip(x, x + five_yards)) }
  for x in -goal_line..=goal_line by five_yards { lines.add(camera.segment(x, 0, x, depth)) }
  end_zones = camera.strip(-end_line, -goal_line) + camera.strip(goal_line, end_line)

  """
    {far_stands()}
    <rect y="150" width="{width}" height="{camera.bottom() - 150}" fill="#24582e"/>
    <path d="{camera.strip(-goal_line, goal_line)}" fill="#327a3d"/>
    <path d="{mown}" fill="#2d7038"/>
    <path d="{end_zones}" fill="#263a66"/>
    <g fill="none" stroke="#fff" opacity="0.6">
    <path d="{lines}" stroke-width="1.4"/>
    <path d="{hash_marks(camera, hashes)}"/>
    </g>
    <g fill="#fff" opacity="0.55" font-size="4.5" font-weight="bold" text-anchor="middle" letter-spacing="0.6">
    {yard_numbers(camera)}
    </g>
    """
}

fn hash_marks(camera: Camera, hashes: Hashes) -> Text {
  var marks = ""
  for x in -goal_line..=goal_line by five_yards / 5 {
    for y in [hashes.front, hashes.back] {
      marks.add(
        if x % five_yards == 0 {
          camera.segment(x - 60, y, x + 60, y)
        } else {
          camera.segment(x, y - 40, x, y + 40)
        }
      )
    }
  }

  marks
}

// The numbers lie flat on the grass, and those on the far side face the far stands.
fn yard_numbers(camera: Camera) -> List<Html> {
  var numbers = List<Html>()
  for tens in -4..=4 {
    x = tens * 2 * five_yards
    for (y, facing) in [(11 * step, step), (depth - 11 * step, -step)] {
      origin = camera.project(x, y)
      right = camera.project(x + facing, y) - origin
      down = camera.project(x, y - facing) - origin
      matrix =
        [right.x, right.y, down.x, down.y, origin.x, origin.y].map(n => n.to_fixed(2)).join(" ")
      numbers.push("<text x='0.3' transform='matrix({matrix})'>{50 - 10 * tens.abs()}</text>")
    }
  }

  numbers
}

fn far_stands() -> Html {
  """
    <defs>
    <linearGradient id="dusk" x2="0" y2="1"><stop stop-color="#0d1330"/><stop offset="1" stop-color="#5a3d63"/></linearGradient>
    <pattern id="crowd" width="47" height="16" patternUnits="userSpaceOnUse">
    <rect width="47" height="16" fill="#1d2238"/>
    <path d="M0 7.5h47M0 15.5h47" stroke="#343b58"/>
    <g stroke-width="3.5" stroke-linecap="round" opacity="0.6">
    <path d="M4 3v2M29 3v2M17 11v2" stroke="#c9896b"/>
    <path d="M11 3v2M36 11v2M42 11v2" stroke="#7f93c9"/>
    <path d="M22 3v2M7 11v2M40 3v2" stroke="#b9b4c4"/>
    </g>
    </pattern>
    </defs>
    <rect width="{width}" height="150" fill="url(#dusk)"/>
    <path d="M110 150L150 80H1130L1170 150Z" fill="url(#crowd)"/>
    <path d="M70 150V40M1210 150V40" stroke="#11152a" stroke-width="4"/>
    <path d="M46 30h52M46 40h52M1186 30h52M1186 40h52" stroke="#fff6d0" stroke-width="7" stroke-dasharray="0 12" stroke-linecap="round"/>
    <rect y="142" width="{width}" height="8" fill="#141a2e"/>
    """
}

test "the far side of the field is higher and narrower, and the 50 is in the middle" {
  camera = Camera.framing([])
  (near, far) = (camera.project(2400, 0), camera.project(2400, depth))
  expect far.y < near.y and 640.0 < far.x < near.x
  expect camera.project(0, 2800).x == 640.0
}

test "everyone is in the picture" (places: List<Point>) {
  camera = Camera.framing(places)
  for place in places {
    pixel = camera.project(place.x, place.y)
    expect 0.0 < pixel.x < F64(width) and 150.0 < pixel.y < F64(camera.bottom())
  }
}
