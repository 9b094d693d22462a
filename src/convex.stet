// Convex shapes, each given by its corners in clockwise order.
import math { tau }
import ./geometry { Extent, Point, bearing, distance, unit }

// Where a cut follows a side or meets a corner, rounding leaves slivers and stubs of sides. An area
// or a length below this is one of those.
const negligible: F64 = 0.01

// Returns a regular polygon, whose first corner is a share of a whole turn clockwise from the
// right.
pub fn regular(center: Point, radius: F64, sides: Size, first_turn: F64) -> List<Point> {
  List.filled_by(sides, i => center + bearing(first_turn + F64(i) / F64(sides)) * radius)
}

data Side { from: Point, along: Point }

// Leaves out the stubs, which could point any way.
fn sides(corners: [Point]) -> List<Side> {
  var found = List<Side>()
  for i, from in corners {
    along = corners[(i + 1) % corners.size] - from
    if along.length() > negligible { found.push(Side { from, along }) }
  }

  found
}

fn area(corners: [Point]) -> F64 {
  var twice = 0.0
  for i in 2..corners.size {
    twice += (corners[i - 1] - corners[0]).cross(corners[i] - corners[0])
  }

  twice / 2
}

// Returns how far a place is from the nearest part of a shape, which is 0 if it's inside.
pub fn gap(corners: [Point], place: Point) -> F64 {
  var least = F64.infinity(), is_inside = true
  for side in sides(corners) {
    if side.along.cross(place - side.from) < 0 { is_inside = false }
    share = side.along.dot(place - side.from) / side.along.length_squared()
    least = min(least, distance(place, side.from + side.along * share.clamp(0, 1)))
  }

  if is_inside { 0 } else { least }
}

// A shape, with its extent.
pub type Boxed { corners: List<Point>, extent: Extent }

pub fn Boxed.new(take corners: List<Point>) -> Boxed { Boxed { extent: Extent(corners), corners } }

// Returns, in convex pieces, what can be seen of a shape that has these others in front of it.
pub fn uncovered(corners: [Point], covers: [Boxed]) -> List<List<Point>> {
  var pieces: List<Boxed> = [Boxed(corners)]
  for cover in covers {
    // Most pieces are nowhere near, and this is much quicker than cutting.
    if pieces.all(piece => piece.extent.is_clear_of(cover.extent)) { continue }
    pieces = pieces.flat_map(piece => if piece.extent.is_clear_of(cover.extent) {
      [piece]
    } else {
      without(piece.corners, cover.corners).map(rest => Boxed(rest))
    })
  }

  pieces.map(piece => piece.corners).filter(piece => area(piece) >= negligible)
}

// Returns the part of a shape that's at least `reach` from its sides, which may have no area.
pub fn shrunk(corners: [Point], reach: F64) -> List<Point> {
  var rest: List<Point> = corners
  for side in sides(corners) {
    inward = unit(side.along).perpendicular()
    rest = trim(rest, side.from + inward * reach, -inward)
  }

  rest
}

// Returns all that's within `reach` of a shape, or of the line between two points. Corners are
// rounded with short sides, which fall short by at most a fiftieth of `reach`.
pub fn grown(corners: [Point], reach: F64) -> List<Point> {
  var outline = List<Point>()
  edges = sides(corners)
  for i, side in edges {
    next = edges[(i + 1) % edges.size]
    bend = side.along.cross(next.along).abs().atan2(side.along.dot(next.along))
    steps = 1 + ((bend / (tau / 16)).floor().to_int() else panic("a bend is an angle"))
    ahead = unit(side.along) * reach
    for step in 0..=steps {
      angle = bend * F64(step) / F64(steps)
      outline.push(next.from - ahead.perpendicular() * angle.cos() + ahead * angle.sin())
    }
  }

  outline
}

// Each side of the cover cuts off a piece, and the rest is behind it.
fn without(corners: [Point], cover: [Point]) -> List<List<Point>> {
  var pieces = List<List<Point>>(), rest: List<Point> = corners
  for side in sides(cover) {
    inward = side.along.perpendicular()
    inner = trim(rest, side.from, -inward)
    if area(inner) < negligible { return [corners] }

    pieces.push(trim(rest, side.from, inward))
    rest = inner
  }

  pieces.filter(piece => area(piece) >= negligible)
}

// Cuts a shape along a line through `on_line`, and drops the side that `outward` points to.
pub fn trim(corners: [Point], on_line: Point, outward: Point) -> List<Point> {
  var kept = List<Point>()
  for i, corner in corners {
    next = corners[(i + 1) % corners.size]
    (here, there) = ((corner - on_line).dot(outward), (next - on_line).dot(outward))
    if here <= 0 { kept.push(corner) }
    if here * there < 0 { kept.push(corner.mix(next, here / (here - there))) }
  }

  kept
}
