// SVG's animation elements. The markup library takes no data in their attributes, so they're
// written here without escaping. That's safe because this module is only given numbers and cases.
import markup
import vectors { Vec2 }

// A stretch of each showing of the film, in milliseconds from its start.
pub data Span { from: Int, to: Int }

pub type Ring = red | orange

fn Span.timing(self) -> Text { "begin='film.begin+{@from}ms' dur='{@to - @from}ms'" }

// Grows its parent to `width`, over and over. Everything else is timed from this.
pub fn clock(milliseconds: Int, width: Int) -> Html {
  markup.any_html(
    "<animate id='film' attributeName='width' from='0' to='{width}' begin='0s;film.end' dur='{milliseconds}ms'/>"
  )
}

pub fn Span.display(self, is_shown: Bool) -> Html {
  markup.any_html(
    "<set attributeName='display' to='{if is_shown { "inline" } else { "none" }}' {@timing()}/>"
  )
}

// Moves its parent through these pixels at even times, and likewise through these sizes.
pub fn Span.travel(self, pixels: [Vec2<F64>], sizes: [F64]) -> Html {
  path = pixels.map(pixel => "{pixel.x.to_fixed(1)},{pixel.y.to_fixed(1)}").join(";")
  scales = sizes.map(size => size.to_fixed(2)).join(";")
  markup.any_html("""
    <animateTransform attributeName='transform' type='translate' values='{path}' {@timing()}/>
    <animateTransform attributeName='transform' type='scale' additive='sum' values='{scales}' {@timing()}/>
    """)
}

// Gives its parent each of these outlines in turn.
pub fn Span.outline(self, rings: [Ring?]) -> Html {
  colors = rings.map(ring => ring?.name else "none").join(";")
  markup.any_html(
    "<animate attributeName='stroke' calcMode='discrete' values='{colors}' {@timing()}/>"
  )
}

// Any other attribute could change how the key frames are spread over the beats.
test "a figure reaches its key frames at even times" {
  pixels = [Vec2 { x: 1.0, y: 2.0 }, Vec2 { x: 3.0, y: 4.0 }]
  expect Span { from: 500, to: 2000 }.travel(pixels, [1.0, 2.0]).into_text().lines()[0]
    == "<animateTransform attributeName='transform' type='translate' values='1.0,2.0;3.0,4.0' begin='film.begin+500ms' dur='1500ms'/>"
}
