// Convex shapes, each given by its corners in clockwise order.
import ./geometry { Point, distance }

// Returns how far a place is from the nearest part of a shape, which is 0 if it's inside.
pub fn gap(corners: [Point], place: Point) -> F64 {
  var least = F64.infinity(), is_inside = true
  for i, corner in corners {
    (side, reach) = (corners[(i + 1) % corners.size] - corner, place - corner)
    if side.cross(reach) < 0 { is_inside = false }

    least = min(least, distance(place, corner))
    if 0 < side.dot(reach) < side.length_squared() {
      least = min(least, side.cross(reach).abs() / side.length())
    }
  }

  if is_inside { 0 } else { least }
}
