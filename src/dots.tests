fn across(x: X) -> Text { side_to_side(Point { x, y: 0 }) }
fn back(y: Y, hashes: Hashes = :high_school) -> Text { front_to_back(Point { x: 0, y }, hashes) }

test "side to side is measured from the nearest yard line" {
  expect across(0) == "On the 50"
  expect across(-25) == "Side 1: 0.25 outside the 50"
  expect across(-2150) == "Side 1: 2.5 inside the 35"
  expect across(2400) == "Side 2: on the 35"
  expect across(2800) == "Side 2: 4 outside the 35"
  expect across(2825) == "Side 2: 3.75 inside the 30"
  expect across(-8000) == "Side 1: on the goal line"
  expect across(9600) == "Side 2: 16 outside the goal line"
}

test "front to back is measured from the nearest sideline or hash" {
  expect back(0) == "on the front sideline"
  expect back(1400) == "14 behind the front sideline"
  expect back(1425) == "13.75 in front of the front hash"
  expect back(3200) == "4 behind the front hash"
  expect back(3200, :college) == "on the front hash"
  expect back(5500) == "1 in front of the back hash"
  expect back(5500, :college) == "3 behind the back hash"
  expect back(8300) == "1 in front of the back sideline"
}
