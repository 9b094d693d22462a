// The gleaming glass that the border, the scoreboard and the footballs are made of.
import ./convex { regular }
import ./geometry { Point, bearing }
import ./palette { chalk_white }
import ./svg

// Defines the gradient that every piece links to. A window has to have this once, anywhere in it.
pub fn gleam() -> Text {
  """
    <radialGradient id="gleam" r="0.72" fx="0.35" fy="0.3">
    <stop stop-color="#fff" stop-opacity="0.26"/><stop offset="0.6" stop-color="#446" stop-opacity="0.05"/><stop offset="1" stop-color="#001" stop-opacity="0.35"/>
    </radialGradient>
    """
}

// Paints a piece of glass with `gleam` over it. It takes its lead from the group that it's put in.
pub fn piece(corners: [Point], color: Str) -> Text {
  outline = svg.polygon(corners)
  "<path d=\"{outline}\" fill=\"{color}\"/><path d=\"{outline}\" fill=\"url(#gleam)\"/>"
}

pub fn football(center: Point) -> Text {
  var pieces: List<Text> = [piece(regular(center, 2650, 40, 0), chalk_white)]
  pieces.push(piece(regular(center, 900, 5, -0.25), "#232a44"))
  for i in 0..5 {
    turn = F64(i) / 5 - 0.25
    rim = [-0.06, -0.03, 0.0, 0.03, 0.06].map(offset => center + bearing(turn + offset) * 2650)
    (inner, outer) = (center + bearing(turn) * 900, center + bearing(turn) * 1850)
    pieces.push(piece([outer] + rim, "#232a44"))
    pieces.push("<path d=\"{svg.polygon([inner, outer])}\"/>")
  }

  "<g stroke-width=\"170\">{pieces.join("")}</g>"
}
