import ./script

const show = """
  section T 2 Trumpets
  marcher T2 <Ada>
  start Front
    line -8,28 to 0,28
  move 8 to Back
    line -8,36 to 0,36
  hold 4
  """

test "each marcher has a card, with their own rows and chart" {
  [_, first, second] = write(drill.plan(script.read(show))).split_text("<section>").list()
    else panic("there aren't two cards")
  expect first.contains("<h1>T1 <small>")
  expect first.contains(
    "<td>2 Back</td><td>1-8</td><td>8 to 5</td><td>Side 1: on the 45</td><td>8 behind the front hash</td>"
  )
  expect first.contains("points=\"-800,5600 -800,4800\"")
  expect second.contains("<h1>T2 (&lt;Ada&gt;) <small>")
  expect second.contains("<td>On the 50</td>")
  expect second.contains(">2</text>")
}
