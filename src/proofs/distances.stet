// Facts about distances, with room for rounding. The prover follows floats through one short
// formula at a time, so each lemma takes one small step.
import /src/geometry { Point, between, blend, distance, is_direction, is_within, point, unit }

pub proof fn length_bounds(vector: Point) {
  require is_within(vector, 6e5)
  claim 0 <= vector.length() <= 9e5
  claim vector.x.abs() <= vector.length() + 1e-9
  claim vector.y.abs() <= vector.length() + 1e-9
}

pub proof fn unit_is_direction(vector: Point) {
  require is_within(vector, 6e5), vector.length() >= 1e-6
  claim is_direction(unit(vector))
  claim (vector.dot(unit(vector)) - vector.length()).abs() <= 1e-8

  prove unit(vector).x.abs() <= 1.001
}

pub proof fn cosine_is_at_most_one(a: Point, b: Point) {
  require is_direction(a), is_direction(b)
  claim -1 - 1e-12 <= a.dot(b) <= 1 + 1e-12

  // Multiplied out, these are 2 - 2 cos and 2 + 2 cos.
  prove (a - b).dot(a - b) >= 0 and (a + b).dot(a + b) >= 0
}

pub proof fn unit_scales_shadow(vector: Point, way: Point) {
  require is_within(vector, 6e5), vector.length() >= 1e-6, is_within(way, 1.001)
  claim (vector.dot(way) - vector.length() * unit(vector).dot(way)).abs() <= 1e-8
}

// Cauchy and Schwarz: a vector's shadow on any direction is no longer than the vector.
pub proof fn shadow_is_shorter(vector: Point, way: Point) {
  require is_within(vector, 6e5), is_direction(way)
  claim vector.dot(way).abs() <= vector.length() + 1e-5

  if vector.length() >= 1e-6 {
    unit_is_direction(vector)
    cosine_is_at_most_one(unit(vector), way)
  }
}

// The direction on which a vector's shadow is as long as the vector. With it, a fact about lengths
// becomes one about dot products, which are linear.
pub spec fn direction_of(vector: Point) -> Point {
  opaque
  if vector.length() < 1e-6 { point(1, 0) } else { unit(vector) }
}

pub proof fn own_shadow_is_whole(vector: Point) {
  require is_within(vector, 6e5)
  claim is_direction(direction_of(vector))
  claim vector.dot(direction_of(vector)) >= vector.length() - 1e-5

  if vector.length() >= 1e-6 { unit_is_direction(vector) }
}

pub proof fn triangle_inequality(a: Point, b: Point, c: Point) {
  require is_within(a, 2.6e5), is_within(b, 2.6e5), is_within(c, 2.6e5)
  claim (distance(a, c) - distance(b, c)).abs() <= distance(a, b) + 1e-4

  length_bounds(a - b)
  length_bounds(a - c)
  length_bounds(b - c)
  prove distance(a, c) <= distance(b, c) + distance(a, b) + 5e-5 by {
    spec way = direction_of(a - c)
    own_shadow_is_whole(a - c)
    shadow_is_shorter(a - b, way)
    shadow_is_shorter(b - c, way)
    shadows_add_up(a, b, c, way)
  }

  prove distance(b, c) <= distance(a, c) + distance(a, b) + 5e-5 by {
    spec way = direction_of(b - c)
    own_shadow_is_whole(b - c)
    shadow_is_shorter(a - b, way)
    shadow_is_shorter(a - c, way)
    shadows_add_up(a, b, c, way)
  }
}

pub proof fn shadows_add_up(a: Point, b: Point, c: Point, way: Point) {
  require is_within(a, 2.6e5), is_within(b, 2.6e5), is_within(c, 2.6e5), is_within(way, 1.001)
  claim ((a - c).dot(way) - (a - b).dot(way) - (b - c).dot(way)).abs() <= 1e-8
}

pub proof fn shadow_moves_evenly(origin: Point, a: Point, b: Point, share: F64, way: Point) {
  require is_within(origin, 2.6e5), is_within(a, 2.5e5), is_within(b, 2.5e5)
  require 0 <= share <= 1, is_within(way, 1.001)
  claim is_within(between(a, b, share), 2.6e5)
  claim (
    (between(a, b, share) - origin).dot(way)
      - blend((a - origin).dot(way), (b - origin).dot(way), share)
  ).abs() <= 1e-8
}

pub proof fn shadow_of_halfway(origin: Point, a: Point, b: Point, way: Point) {
  require is_within(origin, 2.6e5), is_within(a, 2.5e5), is_within(b, 2.5e5), is_within(way, 1.001)
  claim (2 * ((a + b) / 2 - origin).dot(way) - (a - origin).dot(way) - (b - origin).dot(way)).abs()
    <= 1e-8
}

pub proof fn blend_keeps_order(a: F64, b: F64, over_a: F64, over_b: F64, share: F64, gap: F64) {
  require a.abs() <= 1e6, b.abs() <= 1e6, over_a.abs() <= 1e6, over_b.abs() <= 1e6
  require 0 <= share <= 1, 0 <= gap <= 1, a <= over_a + gap, b <= over_b + gap
  claim blend(a, b, share) <= blend(over_a, over_b, share) + gap + 1e-7

  prove (over_a + gap - a) * (1 - share) >= -1e-9
}

// Distance is convex along a straight step. So if it sags by 0.4 halfway along, it sags by at most
// twice that anywhere, and it never bulges.
pub proof fn halfway_bounds_the_step(origin: Point, a: Point, b: Point, share: F64) {
  require is_within(origin, 2.6e5), is_within(a, 2.5e5), is_within(b, 2.5e5), 0 <= share <= 1
  require (distance(a, origin) + distance(b, origin)) / 2 - distance((a + b) / 2, origin) <= 0.401
  claim (
    distance(between(a, b, share), origin) - blend(distance(a, origin), distance(b, origin), share)
  ).abs() <= 0.81

  never_bulges(origin, a, b, share)
  sags_at_most_double(origin, a, b, share)
}

proof fn never_bulges(origin: Point, a: Point, b: Point, share: F64) {
  require is_within(origin, 2.6e5), is_within(a, 2.5e5), is_within(b, 2.5e5), 0 <= share <= 1
  claim distance(between(a, b, share), origin)
    <= blend(distance(a, origin), distance(b, origin), share) + 1e-4

  spec place = between(a, b, share)
  spec way = direction_of(place - origin)
  prove is_within(place, 2.6e5)
  own_shadow_is_whole(place - origin)
  length_bounds(a - origin)
  length_bounds(b - origin)
  shadow_is_shorter(a - origin, way)
  shadow_is_shorter(b - origin, way)
  shadow_moves_evenly(origin, a, b, share, way)
  blend_keeps_order(
    (a - origin).dot(way),
    (b - origin).dot(way),
    distance(a, origin),
    distance(b, origin),
    share,
    2e-5,
  )
}

proof fn sags_at_most_double(origin: Point, a: Point, b: Point, share: F64) {
  require is_within(origin, 2.6e5), is_within(a, 2.5e5), is_within(b, 2.5e5), 0 <= share <= 1
  require (distance(a, origin) + distance(b, origin)) / 2 - distance((a + b) / 2, origin) <= 0.401
  claim distance(between(a, b, share), origin)
    >= blend(distance(a, origin), distance(b, origin), share) - 0.805

  spec way = direction_of((a + b) / 2 - origin)
  own_shadow_is_whole((a + b) / 2 - origin)
  length_bounds(a - origin)
  length_bounds(b - origin)
  shadow_of_halfway(origin, a, b, way)
  shadow_is_shorter(a - origin, way)
  shadow_is_shorter(b - origin, way)
  shadow_moves_evenly(origin, a, b, share, way)
  shadow_is_shorter(between(a, b, share) - origin, way)
  blend_keeps_order(
    distance(a, origin),
    distance(b, origin),
    (a - origin).dot(way),
    (b - origin).dot(way),
    share,
    0.803,
  )
}
