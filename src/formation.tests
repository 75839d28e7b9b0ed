import ./band { Section }
import ./samples { at }

// T1 to T3 are marchers 0 to 2, and D1 and D2 are 3 and 4.
fn quintet() -> Band {
  var band = Band.new()
  band.add_section(Section { letters: "T", name: "Trumpets" }, 3)
  band.add_section(Section { letters: "D", name: "Drums" }, 2)
  band
}

// A shape across the field, from 0,y to 8,y. It's written on line y.
fn row(y: Int, sections: [Size] = []) -> Instruction {
  stroke = shapes.line(at(0, y), at(8, y)) else panic("the row has no length")
  Instruction { line: y, sections: Set.of(sections), task: :shapes([[stroke]]) }
}

fn pin(marcher: Size, place: Point, is_solo: Bool = false) -> Pin {
  Pin { line: 20 + marcher, marcher, at: place, is_solo }
}

fn outcome(instructions: List<Instruction>, pins: List<Pin> = []) -> Text {
  sketch = Sketch { line: 1, name: "Rows", instructions, pins }
  formation = lay_out(sketch, quintet()) catch e { return "{e.line}: {e.message}" }

  formation.pools
    .map(pool => "{pool.marchers} on {pool.chain.spots.map(spot => spot.coordinates()).join(" ")}")
    .join("; ")
}

test "shapes go to the sections that they name, and the others to everyone else" {
  expect outcome([row(2)]) == "[0, 1, 2, 3, 4] on 0,2 2,2 4,2 6,2 8,2"
  expect outcome([row(2), row(4, [1])]) == "[3, 4] on 0,4 8,4; [0, 1, 2] on 0,2 4,2 8,2"
}

test "a soloist leaves no hole in the shape" {
  expect outcome([row(2, [0]), row(4)], [pin(1, at(4, 0), is_solo: true)])
    == "[1] on 4,0; [0, 2] on 0,2 8,2; [3, 4] on 0,4 8,4"
}

test "a formation that can't give everyone a spot of their own is refused" {
  expect outcome([]) == "1: this formation has no shape for Trumpets"
  expect outcome([row(2, [0])]) == "1: this formation has no shape for Drums"
  expect outcome([row(2, [0, 1]), row(4)])
    == "4: the ends and corners need 2 marchers, but these shapes get 0"
  expect outcome([row(2, [0]), row(4, [0, 1])])
    == "4: this shares a section with line 2, so both must list the same sections"
  expect outcome([row(2, [0]), row(2, [1])]).starts_with("1: this formation has two spots at 0,2;")
  expect outcome([row(2)], [pin(0, at(8, 2), is_solo: true)]).contains("two spots at 8,2;")
}

test "a pin that can't be kept is refused" {
  expect outcome([row(2)], [pin(0, at(6, 3))])
    == "20: T1's shapes have no spot at 6,3; the nearest is 6,2"
  expect outcome([row(2), row(4, [1])], [pin(0, at(0, 4))])
    == "20: T1's shapes have no spot at 0,4; the nearest is 0,2"
  expect outcome([row(2)], [pin(0, at(0, 2)), pin(1, at(0, 2))])
    == "21: T1 is already pinned to 0,2, on line 20"
  expect outcome([row(2)], [pin(0, at(0, 2)), pin(0, at(2, 2))])
    == "20: T1 is already pinned to 0,2, on line 20"
}
