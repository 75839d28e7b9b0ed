// A dot is a place on the field as marchers give it: so many steps from the nearest yard line, and
// so many from the nearest sideline or hash.
import ./field { Hashes, Point, X, Y, depth, five_yards, goal_line, in_steps, step }

// `inside` is the distance from the yard line toward the 50, and is negative for "outside".
data SideToSide { side: Int, yard_line: Int, inside: Int }

// `behind` is the distance from the landmark away from the audience, and is negative for "in
// front".
data FrontToBack { landmark: Landmark, behind: Int }

table Landmark   | words: Str {
  front_sideline | "front sideline"
  front_hash     | "front hash"
  back_hash      | "back hash"
  back_sideline  | "back sideline"
}

fn Landmark.y(self, hashes: Hashes) -> Y {
  match self {
    :front_sideline => 0
    :front_hash => hashes.front
    :back_hash => hashes.back
    :back_sideline => depth
  }
}

fn measure_across(x: X) -> SideToSide {
  // Pacing it out from a painted line leads to x. A yard is 160 hundredths of a step.
  claim 1 <= result.side <= 2 and 0 <= result.yard_line <= 50 and result.yard_line % 5 == 0
  claim x
    == (if result.side == 1 { -1 } else { 1 }) * ((50 - result.yard_line) * 160 - result.inside)

  // No other line is nearer.
  claim result.inside.abs() <= 4 * step or (result.yard_line == 0 and result.inside < 0)

  // A dot that splits two lines is measured from the one that's nearer to the 50.
  lines_out = (min(x.abs(), goal_line) + five_yards / 2 - 1) / five_yards
  SideToSide {
    side: if x < 0 { 1 } else { 2 },
    yard_line: 50 - 5 * lines_out,
    inside: lines_out * five_yards - x.abs(),
  }
}

fn measure_back(y: Y, hashes: Hashes) -> FrontToBack {
  claim result.landmark.y(hashes) + result.behind == y
  claim every other: Landmark { result.behind.abs() <= (y - other.y(hashes)).abs() }

  landmark: Landmark = if 2 * y <= hashes.front {
    :front_sideline
  } else if 2 * y <= hashes.front + hashes.back {
    :front_hash
  } else if 2 * y <= hashes.back + depth {
    :back_hash
  } else {
    :back_sideline
  }

  FrontToBack { landmark, behind: y - landmark.y(hashes) }
}

// Such as "Side 1: 2.5 inside the 35". Distances are in steps.
pub fn side_to_side(point: Point) -> Text {
  if point.x == 0 { return "On the 50" }
  dot = measure_across(point.x)
  line: Text = if dot.yard_line == 0 { "goal line" } else { "{dot.yard_line}" }
  "Side {dot.side}: {offset(dot.inside, "inside", "outside")} the {line}"
}

// Such as "4 behind the front hash". Distances are in steps.
pub fn front_to_back(point: Point, hashes: Hashes) -> Text {
  dot = measure_back(point.y, hashes)
  "{offset(dot.behind, "behind", "in front of")} the {dot.landmark.words}"
}

fn offset(distance: Int, positive: Str, negative: Str) -> Text {
  if distance == 0 { return "on" }
  "{in_steps(distance.abs())} {if distance > 0 { positive } else { negative }}"
}
