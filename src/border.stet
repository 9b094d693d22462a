// The frame: a band of blue glass set with jewels, and a football in each corner.
import ./convex { regular }
import ./geometry { Point, distance, point, unit }
import ./ornaments { football, piece }
import ./palette { border_lead, lead }
import ./pitch
import ./teams { Team }

const band: F64 = 4400

// How far the window reaches beyond the pitch, with the lead around its edge.
pub const margin: F64 = F64(pitch.apron) + band + 600

const blues: List<Text> = ["#1b3f9e", "#2656b8", "#182f86", "#2a49ad", "#1c5aa6"]

// These are the corners of the line down the middle of the band, in clockwise order.
const bends: List<Point> = {
  out = F64(pitch.apron) + band / 2
  (right, bottom) = (F64(pitch.length) + out, F64(pitch.width) + out)
  [point(-out, -out), point(right, -out), point(right, bottom), point(-out, bottom)]
}

pub data Jewel { center: Point, corners: List<Point>, team: Team }

pub fn draw() -> Text {
  var pieces = List<Text>()
  for i, bend in bends { pieces += side(bend, bends[(i + 1) % 4]) }
  for bend in bends { pieces.push(football(bend)) }
  """
    <g stroke="{lead}" stroke-width="{border_lead}">
    {pieces.join("\n")}
    </g>
    """
}

// A side is a row of tiles. Each has a pearl, and a jewel sits on each joint.
fn side(from: Point, to: Point) -> List<Text> {
  across = unit(to - from).perpendicular() * (band / 2)
  joints = joints_between(from, to)

  var pieces = List<Text>()
  for i in 0..joints.size - 1 {
    (start, end) = (joints[i], joints[i + 1])
    middle = (start + end) / 2
    pieces.push(piece([start - across, end - across, end, start], blues[i % blues.size]))
    pieces.push(piece([start, end, end + across, start + across], blues[(i + 2) % blues.size]))
    pieces.push(piece(regular(middle, 950, 16, 0), "#cfe3f2"))
  }

  pieces
    + jewels_between(from, to).map(jewel => piece(jewel.corners, palette.tones(jewel.team).deep))
}

// Returns the ends of a side's tiles.
fn joints_between(from: Point, to: Point) -> List<Point> {
  count = if distance(from, to) > F64(pitch.length) { 14 } else { 10 }
  List.filled_by(count + 1, i => from.mix(to, F64(i) / F64(count)))
}

fn jewels_between(from: Point, to: Point) -> List<Jewel> {
  (along, joints) = (unit(to - from), joints_between(from, to))
  (reach, across) = (along * band * 0.55, along.perpendicular() * (band / 2))
  var found = List<Jewel>()
  for i in 1..joints.size - 1 {
    at = joints[i]
    corners: List<Point> = [at - reach, at - across, at + reach, at + across]
    found.push(Jewel { center: at, corners, team: Team.all[i % 2] })
  }

  found
}

pub fn jewels() -> List<Jewel> {
  var found = List<Jewel>()
  for i, bend in bends { found += jewels_between(bend, bends[(i + 1) % 4]) }
  found
}
