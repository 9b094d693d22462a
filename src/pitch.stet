// The markings of a full-size pitch, in millimeters from its top left corner.
import ./geometry { Extent, Marking, Point, Stroke, point }

pub const length = 105_000
pub const width = 68_000

// The grass outside the lines.
pub const apron = 5000

pub const center_spot: Point = point(F64(length) / 2, F64(width) / 2)
pub const circle_radius: F64 = 9150
pub const penalty_distance: F64 = 11_000
const corner_radius: F64 = 1000

// The three spots are chalked as small circles, so that the ring has a line to cross there too.
const spot_radius: F64 = 500

// A rectangle that stands on the middle of a goal line.
pub data Area { depth: F64, half_width: F64 }

pub const penalty_area = Area { depth: 16_500, half_width: 20_160 }
pub const goal_area = Area { depth: 5500, half_width: 9160 }
const half_goal_width: F64 = 3660

// A goal's net, with the middle of the goal line at the origin, and the pitch to the right.
pub const net = Extent { low: point(-3400, -half_goal_width), high: point(0, half_goal_width) }

pub table End | inward: F64 {
  left        | 1
  right       | -1
}

// Returns the point that is `depth` into the pitch from this end's goal line, and `across` below
// the middle of that line.
pub fn End.at(self, depth: F64, across: F64) -> Point {
  center_spot + point(@inward * (depth - center_spot.x), across)
}

// Returns the goal line between the posts.
pub fn End.goalmouth(self) -> Stroke {
  Stroke { from: @at(0, -half_goal_width), to: @at(0, half_goal_width) }
}

// Returns where on the grass this end's net stands.
pub fn End.net(self) -> Extent {
  Extent([@at(net.low.x, net.low.y), @at(net.high.x, net.high.y)])
}

pub fn End.penalty_arc(self) -> Stroke {
  Stroke {
    from: @at(penalty_area.depth, -arc_half_width),
    to: @at(penalty_area.depth, arc_half_width),
    center: @at(penalty_distance, 0),
  }
}

const arc_half_width: F64 =
  (circle_radius.powi(2) - (penalty_area.depth - penalty_distance).powi(2)).sqrt()

// All the chalk. Strokes meet only at their ends, and ends that meet are exactly equal, which is
// how a junction is recognized.
pub const chalk: List<Marking> =
  (midfield() + markings(:left) + markings(:right)).map(stroke => Marking(stroke))

fn midfield() -> List<Stroke> {
  stops = mirrored([center_spot.y, circle_radius, spot_radius])
  halfway_line = joined(stops.map(across => center_spot + point(0, across)))
  halfway_line + circle(center_spot, circle_radius) + circle(center_spot, spot_radius)
}

fn markings(end: End) -> List<Stroke> {
  half_width = center_spot.y
  goal_line = mirrored([
    half_width,
    half_width - corner_radius,
    penalty_area.half_width,
    goal_area.half_width,
    half_goal_width,
  ])

  var strokes = joined(goal_line.map(across => end.at(0, across)))
  strokes += outline(end, goal_area, [goal_area.half_width])
  strokes += outline(end, penalty_area, [penalty_area.half_width, arc_half_width])
  strokes += circle(end.at(penalty_distance, 0), spot_radius)
  strokes.push(end.penalty_arc())

  for side in [-1.0, 1.0] {
    corner = end.at(0, side * half_width)
    on_touchline = end.at(corner_radius, side * half_width)
    on_goal_line = end.at(0, side * (half_width - corner_radius))
    strokes += joined([corner, on_touchline, end.at(center_spot.x, side * half_width)])
    strokes.push(Stroke { from: on_touchline, to: on_goal_line, center: corner })
  }

  strokes
}

// Returns an area's three sides. `stops` are where its front has a corner or a junction.
fn outline(end: End, area: Area, stops: [F64]) -> List<Stroke> {
  var corners = mirrored(stops).map(across => end.at(area.depth, across))
  corners.insert(0, end.at(0, -area.half_width))
  corners.push(end.at(0, area.half_width))
  joined(corners)
}

fn circle(center: Point, radius: F64) -> List<Stroke> {
  compass = [point(0, -1), point(1, 0), point(0, 1), point(-1, 0), point(0, -1)]
  joined(compass.map(way => center + way * radius)).map(side => Stroke { ..side, center })
}

// Turns [3, 1] into [-3, -1, 1, 3].
fn mirrored(offsets: [F64]) -> List<F64> { offsets.map(offset => -offset) + offsets.reversed() }

fn joined(points: [Point]) -> List<Stroke> {
  var strokes = List<Stroke>()
  for i in 1..points.size { strokes.push(Stroke { from: points[i - 1], to: points[i] }) }
  strokes
}
