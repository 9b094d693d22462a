// Convex shapes, each given by its corners in clockwise order.
import ./geometry { Point, distance }

// Where a cut follows a side or meets a corner, rounding leaves slivers and stubs of sides. An area
// or a length below this is one of those.
const negligible: F64 = 0.01

data Side { from: Point, along: Point }

// Leaves out the stubs, which could point any way.
fn sides(corners: [Point]) -> List<Side> {
  var found = List<Side>()
  for i, from in corners {
    along = corners[(i + 1) % corners.size] - from
    if along.length() > negligible { found.push(Side { from, along }) }
  }

  found
}

fn area(corners: [Point]) -> F64 {
  var twice = 0.0
  for i in 2..corners.size {
    twice += (corners[i - 1] - corners[0]).cross(corners[i] - corners[0])
  }

  twice / 2
}

// Returns how far a place is from the nearest part of a shape, which is 0 if it's inside.
pub fn gap(corners: [Point], place: Point) -> F64 {
  var least = F64.infinity(), is_inside = true
  for side in sides(corners) {
    if side.along.cross(place - side.from) < 0 { is_inside = false }
    share = side.along.dot(place - side.from) / side.along.length_squared()
    least = min(least, distance(place, side.from + side.along * share.clamp(0, 1)))
  }

  if is_inside { 0 } else { least }
}

// Returns, in convex pieces, what can be seen of a shape that has these others in front of it.
pub fn uncovered(corners: [Point], covers: [List<Point>]) -> List<List<Point>> {
  var pieces: List<List<Point>> = [corners]
  for cover in covers { pieces = pieces.flat_map(piece => without(piece, cover)) }
  pieces
}

// Each side of the cover cuts off a piece, and the rest is behind it.
fn without(corners: [Point], cover: [Point]) -> List<List<Point>> {
  var pieces = List<List<Point>>(), rest: List<Point> = corners
  for side in sides(cover) {
    inward = side.along.perpendicular()
    inner = trim(rest, side.from, -inward)
    if area(inner) < negligible { return [corners] }

    pieces.push(trim(rest, side.from, inward))
    rest = inner
  }

  pieces.filter(piece => area(piece) >= negligible)
}

// Cuts a shape along a line through `on_line`, and drops the side that `outward` points to.
pub fn trim(corners: [Point], on_line: Point, outward: Point) -> List<Point> {
  var kept = List<Point>()
  for i, corner in corners {
    next = corners[(i + 1) % corners.size]
    (here, there) = ((corner - on_line).dot(outward), (next - on_line).dot(outward))
    if here <= 0 { kept.push(corner) }
    if here * there < 0 { kept.push(corner.mix(next, here / (here - there))) }
  }

  kept
}
