// Why the ring meets a marking first and last at its ends, or where it touches it without crossing.
import /src/geometry { Point, are_spokes, distance, is_direction, is_within, point, unit }
import ./distances { direction_of, length_bounds, shadow_is_shorter, shadows_add_up }
import ./strokes

// Whether the ring gets to `place` no sooner than it gets to one of three others, and no later than
// it gets to one. Square roots magnify the worst case of rounding to 0.7.
pub spec fn is_swept_among(spore: Point, place: Point, a: Point, b: Point, c: Point) -> Bool {
  (is_nearer(spore, a, place) or is_nearer(spore, b, place) or is_nearer(spore, c, place))
    and (is_nearer(spore, place, a) or is_nearer(spore, place, b) or is_nearer(spore, place, c))
}

pub spec fn is_nearer(spore: Point, a: Point, b: Point) -> Bool {
  opaque
  distance(a, spore) <= distance(b, spore) + 0.7
}

// A line is nearest at the foot of the perpendicular, or else at an end, and is farthest at an end.
pub proof fn line_is_swept(spore: Point, from: Point, to: Point, place: Point) {
  spec way = unit(to - from)
  spec offset = (spore - from).dot(way)

  require is_within(spore, 1.1e5), is_within(from, 1.1e5), is_within(to, 1.1e5)
  require 100 <= distance(to, from) <= 1.2e5, is_direction(way)
  require strokes.is_on_line(from, to, way, place, 1), strokes.is_on_line(from, to, way, to, 1)

  claim if 0 < offset < distance(to, from) {
    is_swept_among(spore, place, from, to, from + way * offset)
  } else {
    is_swept_among(spore, place, from, to, to)
  }

  compare_on_line(spore, from, way, place, from)
  compare_on_line(spore, from, way, place, to)
  prove (from - from).dot(way).abs() <= 1e-9
    and (from - from).dot(way.perpendicular()).abs() <= 1e-9
  order_along_line(
    (from - from).dot(way),
    (to - from).dot(way),
    (place - from).dot(way),
    offset,
    distance(to, from),
  )
  if 0 < offset < distance(to, from) {
    strokes.step_along(from, way, offset)
    compare_on_line(spore, from, way, place, from + way * offset)
  }

  if (place - from).dot(way) <= offset {
    prove is_nearer(spore, place, from)
  } else {
    prove is_nearer(spore, place, to)
  }
}

// The same in one dimension, where each number is a distance along the line.
proof fn order_along_line(from: F64, to: F64, place: F64, foot: F64, length: F64) {
  require from.abs() <= 1e-9, 100 <= length <= 1.2e5, (to - length).abs() <= 1e-8
  require -2e-4 <= place <= to + 2e-4, foot.abs() <= 1e6
  claim if foot <= 0 { (from - foot).abs() <= (place - foot).abs() + 1e-3 }
  claim if foot >= length { (to - foot).abs() <= (place - foot).abs() + 1e-3 }
  claim (place - foot).abs() <= (if place <= foot { from - foot } else { to - foot }).abs() + 1e-3
}

// Of two places on a line, the one that's nearer to the foot is nearer to the spore.
proof fn compare_on_line(spore: Point, from: Point, way: Point, a: Point, b: Point) {
  require is_within(spore, 1.1e5), is_within(from, 1.1e5), is_within(a, 2.5e5), is_within(b, 2.5e5)
  require is_direction(way)

  spec past_a = ((a - from).dot(way) - (spore - from).dot(way)).abs()
  spec past_b = ((b - from).dot(way) - (spore - from).dot(way)).abs()
  spec are_on_line = (a - from).dot(way.perpendicular()).abs() <= 1e-6
    and (b - from).dot(way.perpendicular()).abs() <= 1e-6
  claim if are_on_line and past_a <= past_b + 1e-3 { is_nearer(spore, a, b) }
  claim if are_on_line and past_b <= past_a + 1e-3 { is_nearer(spore, b, a) }

  shadows_add_up(a, spore, from, way)
  shadows_add_up(b, spore, from, way)
  shadows_add_up(a, spore, from, way.perpendicular())
  shadows_add_up(b, spore, from, way.perpendicular())
  if are_on_line and past_a <= past_b + 1e-3 { shorter_along(a - spore, b - spore, way) }
  if are_on_line and past_b <= past_a + 1e-3 { shorter_along(b - spore, a - spore, way) }
}

// A vector's coordinates along and across a direction.
spec fn turned(vector: Point, way: Point) -> Point {
  point(vector.dot(way), vector.dot(way.perpendicular()))
}

proof fn shorter_along(a: Point, b: Point, way: Point) {
  require is_within(a, 3.7e5), is_within(b, 3.7e5), is_direction(way)
  require a.dot(way).abs() <= b.dot(way).abs() + 2e-3
  require (a.dot(way.perpendicular()) - b.dot(way.perpendicular())).abs() <= 1e-5
  claim a.length() <= b.length() + 0.5

  turning_keeps_length(a, way)
  turning_keeps_length(b, way)
  narrower_is_shorter(turned(a, way), turned(b, way))
}

proof fn turning_keeps_length(vector: Point, way: Point) {
  require is_within(vector, 3.7e5), is_direction(way)
  claim (turned(vector, way).length() - vector.length()).abs() <= 0.1
  claim is_within(turned(vector, way), 6e5)
}

proof fn narrower_is_shorter(a: Point, b: Point) {
  require is_within(a, 6e5),
    is_within(b, 6e5),
    a.x.abs() <= b.x.abs() + 2e-3,
    (a.y - b.y).abs() <= 1e-5
  claim a.length() <= b.length() + 0.01

  spec way = direction_of(a)
  distances.own_shadow_is_whole(a)
  length_bounds(b)
  shadow_is_shorter(b, way)
  shadow_is_shorter(b, point(-way.x, way.y))
  prove a.y * way.y <= b.y * way.y + 2e-5
  wider_reaches_farther(a.x, b.x, way.x)
}

proof fn wider_reaches_farther(a: F64, b: F64, share: F64) {
  require a.abs() <= 6e5, b.abs() <= 6e5, a.abs() <= b.abs() + 2e-3, share.abs() <= 1.001
  claim a * share <= b * share + 3e-3 or a * share <= b * -share + 3e-3

  if share >= 0 {
    if b >= 0 { prove a * share <= b * share + 3e-3 } else { prove a * share <= b * -share + 3e-3 }
  } else {
    if b <= 0 { prove a * share <= b * share + 3e-3 } else { prove a * share <= b * -share + 3e-3 }
  }
}

// Whether a place is on the arc that starts at `from`, to within rounding.
pub spec fn is_on_arc(center: Point, from: Point, bulge: Point, place: Point) -> Bool {
  is_within(place, 1.3e5)
    and (distance(place, center) - distance(from, center)).abs() <= 1e-9
    and (place - from).dot(bulge) >= -1e-9
}

// An arc is nearest and farthest where its whole circle is, if it has those places, or else at an
// end.
pub proof fn arc_is_swept(
  spore: Point,
  center: Point,
  from: Point,
  to: Point,
  bulge: Point,
  place: Point,
) {
  require is_within(spore, 1.1e5), is_within(center, 1.1e5), is_within(from, 1.1e5)
  require distance(spore, center) >= 0.5, are_spokes(from - center, to - center, bulge)
  require is_on_arc(center, from, bulge, to), is_on_arc(center, from, bulge, place)

  spec (way, radius) = (unit(spore - center), distance(from, center))
  spec (nearest, farthest) = (center + way * radius, center + -way * radius)
  claim if (nearest - from).dot(bulge) > 0 {
    is_swept_among(spore, place, from, to, nearest)
  } else if (farthest - from).dot(bulge) > 0 {
    is_swept_among(spore, place, from, to, farthest)
  } else {
    is_swept_among(spore, place, from, to, to)
  }

  distances.unit_is_direction(spore - center)
  strokes.spoke_is_on_circle(center, way, radius)
  strokes.spoke_is_on_circle(center, -way, radius)
  only_one_side(center, from, bulge, way, radius)
  farthest_along(center, from, to, bulge, place, way)
  farthest_along(center, from, to, bulge, place, -way)
  compare_on_circle(spore, center, radius, place, from)
  compare_on_circle(spore, center, radius, place, to)
  compare_on_circle(spore, center, radius, place, nearest)
  compare_on_circle(spore, center, radius, place, farthest)
}

proof fn only_one_side(center: Point, from: Point, bulge: Point, way: Point, radius: F64) {
  require is_within(center, 1.1e5),
    is_within(from, 1.1e5),
    is_within(way, 1.001),
    is_within(bulge, 1.001)
  require 400 <= radius <= 10_000, (from - center).dot(bulge) >= 300
  claim (center + way * radius - from).dot(bulge) <= 0
    or (center + -way * radius - from).dot(bulge) <= 0
}

// Whether `a` is at least as far as `b` in some direction, seen from the center.
spec fn is_ahead(center: Point, way: Point, a: Point, b: Point) -> Bool {
  opaque
  (a - center).dot(way) >= (b - center).dot(way) - 2e-5
}

proof fn compare_on_circle(spore: Point, center: Point, radius: F64, a: Point, b: Point) {
  require is_within(spore, 1.1e5),
    is_within(center, 1.1e5),
    is_within(a, 1.3e5),
    is_within(b, 1.3e5)
  require distance(spore, center) >= 0.5, 400 <= radius <= 10_000
  require (distance(a, center) - radius).abs() <= 1e-7, (distance(b, center) - radius).abs() <= 1e-7

  spec way = unit(spore - center)
  claim if is_ahead(center, way, a, b) or is_ahead(center, -way, b, a) { is_nearer(spore, a, b) }
  claim if is_ahead(center, way, b, a) or is_ahead(center, -way, a, b) { is_nearer(spore, b, a) }

  reversing(center, way, a, b)
  reversing(center, way, b, a)
  if (a - center).dot(way) >= (b - center).dot(way) - 2.1e-5 {
    ahead_is_nearer(spore, center, radius, a, b)
  }
}

proof fn reversing(center: Point, way: Point, a: Point, b: Point) {
  require is_within(center, 1.1e5), is_within(a, 1.3e5), is_within(b, 1.3e5), is_within(way, 1.001)
  claim if is_ahead(center, way, a, b) or is_ahead(center, -way, b, a) {
    (a - center).dot(way) >= (b - center).dot(way) - 2.1e-5
  }
}

proof fn ahead_is_nearer(spore: Point, center: Point, radius: F64, a: Point, b: Point) {
  require is_within(spore, 1.1e5),
    is_within(center, 1.1e5),
    is_within(a, 1.3e5),
    is_within(b, 1.3e5)
  require distance(spore, center) >= 0.5, 400 <= radius <= 10_000
  require (distance(a, center) - radius).abs() <= 1e-7, (distance(b, center) - radius).abs() <= 1e-7
  require (a - center).dot(unit(spore - center)) >= (b - center).dot(unit(spore - center)) - 2.1e-5
  claim is_nearer(spore, a, b)

  spec way = unit(spore - center)
  distances.unit_is_direction(spore - center)
  length_bounds(spore - center)
  length_bounds(a - spore)
  length_bounds(b - spore)
  law_of_cosines(spore, center, radius, a)
  law_of_cosines(spore, center, radius, b)
  distances.triangle_inequality(b, spore, center)
  compare_squares(
    distance(a, spore),
    distance(b, spore),
    distance(spore, center),
    radius,
    (a - center).dot(way),
    (b - center).dot(way),
  )
}

spec fn third_side_squared(gap: F64, radius: F64, ahead: F64) -> F64 {
  gap * gap + radius * radius - 2 * gap * ahead
}

proof fn law_of_cosines(spore: Point, center: Point, radius: F64, place: Point) {
  require is_within(spore, 1.1e5), is_within(center, 1.1e5), is_within(place, 1.3e5)
  require distance(spore, center) >= 0.5,
    400 <= radius <= 10_000,
    (distance(place, center) - radius).abs() <= 1e-7

  spec (side, gap) = (distance(place, spore), distance(spore, center))
  spec ahead = (place - center).dot(unit(spore - center))
  claim (side * side - third_side_squared(gap, radius, ahead)).abs() <= 0.01

  spec (spoke, reach) = (place - center, spore - center)
  prove (spoke.dot(reach) - gap * ahead).abs() <= 1e-3
}

proof fn spoke_squared(spoke: Point, radius: F64, error: F64) {
  require is_within(spoke, 2.5e5),
    400 <= radius <= 10_000,
    0 <= error <= 1e-7,
    (spoke.length() - radius).abs() <= error
  claim is_within(spoke, 10_001)
  claim (spoke.dot(spoke) - radius * radius).abs() <= 20_001 * error + 1e-6
}

proof fn compare_squares(a: F64, b: F64, gap: F64, radius: F64, ahead_a: F64, ahead_b: F64) {
  require 0 <= a <= 9e5, 0 <= b <= 9e5, 0 <= gap <= 9e5, gap <= b + 10_001, 400 <= radius <= 10_000
  require ahead_a.abs() <= 6e5, ahead_b.abs() <= 6e5, ahead_a >= ahead_b - 2.1e-5
  require (a * a - third_side_squared(gap, radius, ahead_a)).abs() <= 0.01
  require (b * b - third_side_squared(gap, radius, ahead_b)).abs() <= 0.01
  claim a <= b + 0.7
}

// In any direction, no place on an arc is ahead of the circle's foremost point. If the arc doesn't
// have that point, none is ahead of both its ends.
proof fn farthest_along(
  center: Point,
  from: Point,
  to: Point,
  bulge: Point,
  place: Point,
  way: Point,
) {
  require is_within(center, 1.1e5),
    is_within(from, 1.1e5),
    is_direction(way),
    are_spokes(from - center, to - center, bulge)
  require is_on_arc(center, from, bulge, to), is_on_arc(center, from, bulge, place)

  spec radius = distance(from, center)
  spec foremost = center + way * radius
  claim is_ahead(center, way, foremost, place)
  claim if (foremost - from).dot(bulge) <= 0 {
    is_ahead(center, way, from, place) or is_ahead(center, way, to, place)
  }

  foremost_is_ahead(center, way, radius, place)
  if (foremost - from).dot(bulge) <= 0 {
    prove (place - center).dot(bulge) >= (from - center).dot(bulge) - 2e-9
    prove (way * radius).dot(bulge) <= (from - center).dot(bulge) + 1e-9
    spoke_squared(from - center, radius, 0)
    spoke_squared(to - center, radius, 1e-9)
    spoke_squared(place - center, radius, 1e-9)
    an_end_is_ahead(from - center, to - center, bulge, place - center, way, radius)
    either_is_ahead(center, way, from, to, place)
  }
}

proof fn foremost_is_ahead(center: Point, way: Point, radius: F64, place: Point) {
  require is_within(center, 1.1e5), is_within(place, 1.3e5), is_direction(way)
  require 400 <= radius <= 10_000, (distance(place, center) - radius).abs() <= 1e-9
  claim is_ahead(center, way, center + way * radius, place)

  shadow_is_shorter(place - center, way)
  both_near_radius(
    (center + way * radius - center).dot(way),
    (place - center).dot(way),
    distance(place, center),
    radius,
  )
}

proof fn both_near_radius(foremost: F64, ahead: F64, length: F64, radius: F64) {
  require 400 <= radius <= 10_000, (length - radius).abs() <= 1e-9
  require (foremost - radius).abs() <= 1e-8, ahead.abs() <= length + 1e-5
  claim foremost >= ahead - 2e-5
}

proof fn either_is_ahead(center: Point, way: Point, a: Point, b: Point, place: Point) {
  require is_within(center, 1.1e5), is_within(way, 1.001)
  require is_within(a, 1.3e5), is_within(b, 1.3e5), is_within(place, 1.3e5)
  require (place - center).dot(way) <= max((a - center).dot(way), (b - center).dot(way)) + 1.9e-5
  claim is_ahead(center, way, a, place) or is_ahead(center, way, b, place)
}

proof fn an_end_is_ahead(
  from: Point,
  to: Point,
  bulge: Point,
  place: Point,
  way: Point,
  radius: F64,
) {
  require are_spokes(from, to, bulge), is_direction(way), 400 <= radius <= 10_000
  require is_within(from, 10_001), is_within(to, 10_001), is_within(place, 10_001)
  require (from.dot(from) - radius * radius).abs() <= 3e-5,
    (place.dot(place) - radius * radius).abs() <= 3e-5
  require place.dot(bulge) >= from.dot(bulge) - 2e-9,
    (way * radius).dot(bulge) <= from.dot(bulge) + 1e-9
  claim place.dot(way) <= max(from.dot(way), to.dot(way)) + 1.9e-5

  spec aim = way * radius
  prove is_within(aim, 10_100)
  aim_squared(way, radius)
  turning_keeps_dot(aim, aim, bulge)
  turning_keeps_dot(from, from, bulge)
  turning_keeps_dot(place, place, bulge)
  turning_keeps_dot(to, to, bulge)
  a_corner_is_ahead(
    turned(from, bulge),
    turned(to, bulge),
    turned(place, bulge),
    turned(aim, bulge),
  )
  if turned(place, bulge).dot(turned(aim, bulge))
      <= turned(from, bulge).dot(turned(aim, bulge)) + 6.9e-3 {
    scaled_back(place, from, way, radius, bulge)
  } else {
    scaled_back(place, to, way, radius, bulge)
  }
}

proof fn aim_squared(way: Point, radius: F64) {
  require is_direction(way), 400 <= radius <= 10_000
  claim ((way * radius).dot(way * radius) - radius * radius).abs() <= 2e-6
}

proof fn scaled_back(a: Point, b: Point, way: Point, radius: F64, bulge: Point) {
  require is_within(a, 10_001), is_within(b, 10_001), is_within(way, 1.001), is_direction(bulge)
  require 400 <= radius <= 10_000

  spec aim = turned(way * radius, bulge)

  require turned(a, bulge).dot(aim) <= turned(b, bulge).dot(aim) + 6.9e-3

  claim a.dot(way) <= b.dot(way) + 1.8e-5

  unscaled(a, b, way, radius)
}

proof fn unscaled(a: Point, b: Point, way: Point, radius: F64) {
  require is_within(a, 10_001), is_within(b, 10_001), is_within(way, 1.001), 400 <= radius <= 10_000
  require a.dot(way * radius) <= b.dot(way * radius) + 7e-3
  claim a.dot(way) <= b.dot(way) + 1.8e-5
}

proof fn turning_keeps_dot(a: Point, b: Point, way: Point) {
  require is_within(a, 10_100), is_within(b, 10_100), is_direction(way)
  claim is_within(turned(a, way), 20_300)
  claim (turned(a, way).dot(turned(b, way)) - a.dot(b)).abs() <= 1e-5

  prove (a.dot(b) * way.dot(way) - a.dot(b)).abs() <= 3e-6
}

// The same, turned so that the arc bulges along x.
proof fn a_corner_is_ahead(from: Point, to: Point, place: Point, aim: Point) {
  require is_within(from, 20_300),
    is_within(to, 20_300),
    is_within(place, 20_300),
    is_within(aim, 20_300)
  require from.x >= 300,
    from.y.abs() >= 300,
    (from.x - to.x).abs() <= 1e-9,
    (from.y + to.y).abs() <= 1e-9
  require place.dot(place) <= from.dot(from) + 1e-4, aim.dot(aim) >= from.dot(from) - 6e-5
  require place.x >= from.x - 3e-9, aim.x <= from.x + 2e-9
  require from.dot(from) <= 1.001e8, aim.dot(aim) <= 1.001e8
  claim place.dot(aim) <= from.dot(aim) + 6.9e-3 or place.dot(aim) <= to.dot(aim) + 6.9e-3

  upper_corner_is_ahead(from.x, from.y.abs(), place.x, place.y.abs(), aim.x, aim.y.abs())
  prove place.y * aim.y <= place.y.abs() * aim.y.abs() + 1e-6
  prove (to.dot(aim) - (from.x * aim.x - from.y * aim.y)).abs() <= 1e-4
}

proof fn upper_corner_is_ahead(x: F64, y: F64, place_x: F64, place_y: F64, aim_x: F64, aim_y: F64) {
  require 300 <= x <= 20_300, 300 <= y <= 10_100, 0 <= place_y <= 20_300, 0 <= aim_y <= 10_100
  require x - 3e-9 <= place_x <= 20_300, -20_300 <= aim_x <= x + 2e-9
  require place_x * place_x + place_y * place_y <= x * x + y * y + 1.1e-4
  require aim_x * aim_x + aim_y * aim_y >= x * x + y * y - 7e-5
  claim place_x * aim_x + place_y * aim_y <= x * aim_x + y * aim_y + 6.5e-3

  prove place_x * place_x >= x * x - 1.3e-4
  prove place_y <= y + 5e-7

  if aim_x <= 0 {
    prove (place_x - x) * aim_x <= 1e-4
    prove (place_y - y) * aim_y <= 6e-3
  } else {
    prove aim_x * aim_x <= x * x + 9e-5
    prove aim_y >= y - 6e-7
    prove (place_x - x) * (place_x - x) + (place_y - y) * (place_y - y) >= 0
    prove (place_x - x) * x + (place_y - y) * y <= 6e-5
    prove (place_x - x) * (aim_x - x) <= 1e-4
    prove (place_y - y) * (aim_y - y) <= 6.2e-3
  }
}
