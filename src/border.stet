// The frame: a band of blue glass set with jewels, and a football in each corner.
import ./geometry { Point, bearing, distance, point, unit }
import ./palette { lead }
import ./pitch
import ./svg
import ./teams { Team }

const band: F64 = 4400

// How far the window reaches beyond the pitch, with the lead around its edge.
pub const margin: F64 = F64(pitch.apron) + band + 600

const blues: List<Text> = ["#1b3f9e", "#2656b8", "#182f86", "#2a49ad", "#1c5aa6"]

pub fn draw() -> Text {
  // These are the corners of the line down the middle of the band, in clockwise order.
  out = F64(pitch.apron) + band / 2
  (right, bottom) = (F64(pitch.length) + out, F64(pitch.width) + out)
  corners = [point(-out, -out), point(right, -out), point(right, bottom), point(-out, bottom)]

  var pieces = List<Text>()
  for i, corner in corners { pieces += side(corner, corners[(i + 1) % 4]) }
  for corner in corners { pieces.push(football(corner)) }
  """
    <radialGradient id="gleam" r="0.72" fx="0.35" fy="0.3">
    <stop stop-color="#fff" stop-opacity="0.26"/><stop offset="0.6" stop-color="#446" stop-opacity="0.05"/><stop offset="1" stop-color="#001" stop-opacity="0.35"/>
    </radialGradient>
    <g stroke="{lead}" stroke-width="340">
    {pieces.join("\n")}
    </g>
    """
}

// A side is a row of tiles. Each has a pearl, and a jewel sits on each joint.
fn side(from: Point, to: Point) -> List<Text> {
  along = unit(to - from)
  across = along.perpendicular() * (band / 2)
  count = if distance(from, to) > F64(pitch.length) { 14 } else { 10 }
  joints = List.filled_by(count + 1, i => from.mix(to, F64(i) / F64(count)))

  var pieces = List<Text>()
  for i in 0..count {
    (start, end) = (joints[i], joints[i + 1])
    middle = (start + end) / 2
    pieces.push(piece([start - across, end - across, end, start], blues[i % blues.size]))
    pieces.push(piece([start, end, end + across, start + across], blues[(i + 2) % blues.size]))
    pieces.push(piece(regular(middle, 950, 16, 0), "#cfe3f2"))
  }

  for i in 1..count {
    (at, team) = (joints[i], Team.all[i % 2])
    reach = along * band * 0.55
    pieces.push(piece([at - reach, at - across, at + reach, at + across], palette.tones(team).deep))
  }

  pieces
}

pub fn football(center: Point) -> Text {
  var pieces: List<Text> = [piece(regular(center, 2650, 40, 0), "#f1edda")]
  pieces.push(piece(regular(center, 900, 5, -0.25), "#232a44"))
  for i in 0..5 {
    turn = F64(i) / 5 - 0.25
    rim = [-0.06, -0.03, 0.0, 0.03, 0.06].map(offset => center + bearing(turn + offset) * 2650)
    (inner, outer) = (center + bearing(turn) * 900, center + bearing(turn) * 1850)
    pieces.push(piece([outer] + rim, "#232a44"))
    pieces.push("<path d=\"{svg.polygon([inner, outer])}\"/>")
  }

  "<g stroke-width=\"170\">{pieces.join("")}</g>"
}

pub fn regular(center: Point, radius: F64, sides: Size, first_turn: F64) -> List<Point> {
  List.filled_by(sides, i => center + bearing(first_turn + F64(i) / F64(sides)) * radius)
}

pub fn piece(corners: [Point], color: Str) -> Text {
  outline = svg.polygon(corners)
  "<path d=\"{outline}\" fill=\"{color}\"/><path d=\"{outline}\" fill=\"url(#gleam)\"/>"
}
