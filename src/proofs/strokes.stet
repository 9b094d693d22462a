// Why halving a run keeps to its marking, and why a straight step between two such places does.
import /src/geometry {
  Marking, Point, Stroke, between, blend, distance, is_direction, is_within, unit,
}
import ./distances {
  length_bounds, shadow_is_shorter, shadow_moves_evenly, shadow_of_halfway, shadows_add_up,
}

// Whether a place is on a marking, but for the rounding in this many halvings.
pub spec fn is_on(marking: Marking, place: Point, halvings: F64) -> Bool {
  is_within(place, 2.4e5 + halvings) and marking.passes(place, 1e-7 * halvings, 1e-4 * halvings)
}

pub spec fn is_piece(marking: Marking, run: Stroke, halvings: F64) -> Bool {
  identical(run.center, marking.center)
    and is_on(marking, run.from, halvings)
    and is_on(marking, run.to, halvings)
}

pub proof fn ends_are_on(marking: Marking) {
  claim is_on(marking, marking.from, 1) and is_on(marking, marking.to, 1)
}

pub proof fn foot_is_on_line(from: Point, to: Point, offset: F64) {
  require is_within(from, 1.1e5), is_within(to, 1.1e5), 100 <= distance(to, from) <= 1.2e5
  require 0 <= offset <= distance(to, from)
  claim is_on_line(from, to, unit(to - from), from + unit(to - from) * offset, 1)

  spec way = unit(to - from)
  distances.unit_is_direction(to - from)
  step_along(from, way, offset)
  shadows_add_up(from + way * offset, to, from, way)
}

pub proof fn step_along(from: Point, way: Point, offset: F64) {
  require is_within(from, 1.1e5), is_direction(way), 0 <= offset <= 1.2e5

  spec place = from + way * offset
  claim is_within(place, 2.4e5)
  claim (place - from).dot(way.perpendicular()).abs() <= 1e-8
  claim ((place - from).dot(way) - offset).abs() <= 1e-8
}

proof fn room_grows(halvings: F64) {
  require 1 <= halvings <= 50
  claim 1e-7 * halvings + 6e-8 <= 1e-7 * (halvings + 1)
  claim -(1e-4 * halvings) - 9.5e-5 >= -(1e-4 * (halvings + 1))
}

pub proof fn stays_on(marking: Marking, place: Point, halvings: F64) {
  require 1 <= halvings <= 50, is_on(marking, place, halvings)
  claim is_on(marking, place, halvings + 1)

  prove 2.4e5 + halvings <= 2.4e5 + (halvings + 1)
  prove 1e-7 * halvings <= 1e-7 * (halvings + 1) and 1e-4 * halvings <= 1e-4 * (halvings + 1)
}

pub proof fn middle_is_on(marking: Marking, run: Stroke, halvings: F64) {
  require 1 <= halvings <= 50, is_piece(marking, run, halvings)
  claim is_on(marking, run.middle(), halvings + 1)

  if marking.center is some(center) {
    middle_is_on_arc(center, marking.from, marking.bulge(center), run.from, run.to, halvings)
  } else {
    spec way = unit(marking.to - marking.from)
    middle_is_on_line(marking.from, marking.to, way, run.from, run.to, halvings)
  }
}

pub spec fn is_on_line(from: Point, to: Point, way: Point, place: Point, halvings: F64) -> Bool {
  is_within(place, 2.4e5 + halvings)
    and (place - from).dot(way.perpendicular()).abs() <= 1e-7 * halvings
    and (place - from).dot(way) >= -(1e-4 * halvings)
    and (place - to).dot(way) <= 1e-4 * halvings
}

proof fn middle_is_on_line(from: Point, to: Point, way: Point, a: Point, b: Point, halvings: F64) {
  require is_within(from, 1.1e5), is_within(to, 1.1e5), is_within(way, 1.001), 1 <= halvings <= 50
  require is_on_line(from, to, way, a, halvings), is_on_line(from, to, way, b, halvings)
  claim is_on_line(from, to, way, (a + b) / 2, halvings + 1)

  shadow_of_halfway(from, a, b, way.perpendicular())
  shadow_of_halfway(from, a, b, way)
  shadow_of_halfway(to, a, b, way)
}

spec fn is_on_arc(center: Point, end: Point, bulge: Point, place: Point, halvings: F64) -> Bool {
  is_within(place, 2.4e5 + halvings)
    and (distance(place, center) - distance(end, center)).abs() <= 1e-7 * halvings
    and (place - end).dot(bulge) >= -(1e-4 * halvings)
}

spec fn is_arc(center: Point, end: Point, bulge: Point) -> Bool {
  is_within(center, 1.1e5)
    and is_within(end, 1.1e5)
    and is_direction(bulge)
    and 100 <= distance(end, center) <= 10_000
    and (end - center).dot(bulge) >= 100
}

spec fn arc_middle(center: Point, a: Point, b: Point) -> Point {
  center + unit((a + b) / 2 - center) * distance(a, center)
}

proof fn middle_is_on_arc(
  center: Point,
  end: Point,
  bulge: Point,
  a: Point,
  b: Point,
  halvings: F64,
) {
  require is_arc(center, end, bulge), 1 <= halvings <= 50
  require is_on_arc(center, end, bulge, a, halvings), is_on_arc(center, end, bulge, b, halvings)
  claim is_on_arc(center, end, bulge, arc_middle(center, a, b), halvings + 1)

  spec middle = arc_middle(center, a, b)
  shadow_of_halfway(end, a, b, bulge)
  prove ((a + b) / 2 - end).dot(bulge) >= -(1e-4 * halvings) - 1e-7
  middle_of_arc(center, end, bulge, a, b)
  length_bounds(middle - center)
  prove (distance(middle, center) - distance(end, center)).abs() <= 1e-7 * halvings + 6e-8
  prove (middle - end).dot(bulge) >= -(1e-4 * halvings) - 9.5e-5
  room_grows(halvings)
}

// `end` is an end of the whole arc, and `a` and `b` are two places on it.
proof fn middle_of_arc(center: Point, end: Point, bulge: Point, a: Point, b: Point) {
  require is_within(center, 1.1e5), is_within(end, 1.1e5), is_within(a, 2.5e5), is_within(b, 2.5e5)
  require is_direction(bulge),
    (end - center).dot(bulge) >= 100,
    ((a + b) / 2 - end).dot(bulge) >= -1
  require 99 <= distance(a, center) <= 10_001, distance(b, center) <= distance(a, center) + 2e-5

  spec middle = arc_middle(center, a, b)
  claim is_within(middle, 2.4e5)
  claim (distance(middle, center) - distance(a, center)).abs() <= 5e-8
  claim (middle - end).dot(bulge) >= ((a + b) / 2 - end).dot(bulge) - 9e-5

  spec halfway = (a + b) / 2
  shadows_add_up(halfway, end, center, bulge)
  shadow_is_shorter(halfway - center, bulge)
  halfway_is_inside(center, a, b)
  pushed_outward(center, end, bulge, halfway, distance(a, center))
}

proof fn halfway_is_inside(center: Point, a: Point, b: Point) {
  require is_within(center, 1.1e5), is_within(a, 2.5e5), is_within(b, 2.5e5)
  claim distance((a + b) / 2, center) <= (distance(a, center) + distance(b, center)) / 2 + 3e-5

  spec way = distances.direction_of((a + b) / 2 - center)
  distances.own_shadow_is_whole((a + b) / 2 - center)
  length_bounds(a - center)
  length_bounds(b - center)
  shadow_of_halfway(center, a, b, way)
  shadow_is_shorter(a - center, way)
  shadow_is_shorter(b - center, way)
}

// Moving a place out from the center to the circle doesn't take it back over the chord.
proof fn pushed_outward(center: Point, end: Point, bulge: Point, place: Point, radius: F64) {
  require is_within(center, 1.1e5),
    is_within(end, 1.1e5),
    is_within(place, 2.6e5),
    is_direction(bulge)
  require 99 <= radius <= 10_001, 90 <= distance(place, center) <= radius + 5e-5
  require (place - center).dot(bulge) >= 90

  spec pushed = center + unit(place - center) * radius
  claim is_within(pushed, 2.4e5)
  claim (distance(pushed, center) - radius).abs() <= 5e-8
  claim (pushed - end).dot(bulge) >= (place - end).dot(bulge) - 8e-5

  spec way = unit(place - center)
  distances.unit_is_direction(place - center)
  distances.unit_scales_shadow(place - center, bulge)
  distances.cosine_is_at_most_one(way, bulge)
  spoke_is_on_circle(center, way, radius)
  spoke_shadow(center, end, way, radius, bulge)
  shadows_add_up(place, end, center, bulge)
  longer_is_farther(distance(place, center), radius, way.dot(bulge))
}

proof fn longer_is_farther(short: F64, long: F64, cosine: F64) {
  require 90 <= short <= long + 5e-5, long <= 10_001, cosine.abs() <= 1.001, short * cosine >= 1
  claim long * cosine >= short * cosine - 6e-5
}

pub proof fn spoke_is_on_circle(center: Point, way: Point, radius: F64) {
  require is_within(center, 1.1e5), is_direction(way), 99 <= radius <= 10_001
  claim is_within(center + way * radius, 1.3e5)
  claim (distance(center + way * radius, center) - radius).abs() <= 5e-8

  spec spoke = center + way * radius - center
  scaled_length(spoke, way, radius)
}

proof fn scaled_length(spoke: Point, way: Point, radius: F64) {
  require is_direction(way), 99 <= radius <= 10_001
  require (spoke.x - way.x * radius).abs() <= 1e-10 and (spoke.y - way.y * radius).abs() <= 1e-10
  claim (spoke.length() - radius).abs() <= 5e-8

  spec exact = way * radius
  squares_are_close(spoke.x, exact.x)
  squares_are_close(spoke.y, exact.y)
  prove (radius * radius * way.dot(way) - radius * radius).abs() <= 1.5e-6
  prove (spoke.dot(spoke) - radius * radius).abs() <= 7e-6
  roots_are_close(spoke.dot(spoke), radius)
}

proof fn squares_are_close(a: F64, b: F64) {
  require b.abs() <= 10_100, (a - b).abs() <= 1e-10
  claim (a * a - b * b).abs() <= 2.2e-6
}

proof fn roots_are_close(square: F64, radius: F64) {
  require 99 <= radius <= 10_001, (square - radius * radius).abs() <= 7e-6
  claim (square.sqrt() - radius).abs() <= 5e-8
}

pub proof fn spoke_shadow(center: Point, end: Point, way: Point, radius: F64, bulge: Point) {
  require is_within(center, 1.1e5), is_within(end, 1.1e5), 99 <= radius <= 10_001
  require is_within(way, 1.001), is_within(bulge, 1.001)
  claim (
    (center + way * radius - end).dot(bulge) + (end - center).dot(bulge) - radius * way.dot(bulge)
  ).abs() <= 1e-8
}

// If a straight step is near the chalk halfway along, it's near the chalk all the way.
pub proof fn step_keeps_to_marking(marking: Marking, run: Stroke, halvings: F64, share: F64) {
  require 1 <= halvings <= 50, is_piece(marking, run, halvings), 0 <= share <= 1
  require distance((run.from + run.to) / 2, run.middle()) <= 0.4
  claim marking.passes(between(run.from, run.to, share), 0.82, 0.01)

  if marking.center is some(center) {
    step_keeps_to_arc(
      center,
      marking.from,
      marking.bulge(center),
      run.from,
      run.to,
      halvings,
      share,
    )
  } else {
    spec way = unit(marking.to - marking.from)
    step_keeps_to_line(marking.from, marking.to, way, run.from, run.to, halvings, share)
  }
}

proof fn step_keeps_to_line(
  from: Point,
  to: Point,
  way: Point,
  a: Point,
  b: Point,
  halvings: F64,
  share: F64,
) {
  require is_within(from, 1.1e5), is_within(to, 1.1e5), is_within(way, 1.001)
  require 1 <= halvings <= 50, 0 <= share <= 1
  require is_on_line(from, to, way, a, halvings), is_on_line(from, to, way, b, halvings)
  claim (between(a, b, share) - from).dot(way.perpendicular()).abs() <= 0.82
  claim (between(a, b, share) - from).dot(way) >= -0.01
    and (between(a, b, share) - to).dot(way) <= 0.01

  shadow_stays_between(from, a, b, share, way.perpendicular())
  shadow_stays_between(from, a, b, share, way)
  shadow_stays_between(to, a, b, share, way)
}

proof fn step_keeps_to_arc(
  center: Point,
  end: Point,
  bulge: Point,
  a: Point,
  b: Point,
  halvings: F64,
  share: F64,
) {
  require is_arc(center, end, bulge), 1 <= halvings <= 50, 0 <= share <= 1
  require is_on_arc(center, end, bulge, a, halvings), is_on_arc(center, end, bulge, b, halvings)
  require distance((a + b) / 2, arc_middle(center, a, b)) <= 0.4
  claim (distance(between(a, b, share), center) - distance(end, center)).abs() <= 0.82
  claim (between(a, b, share) - end).dot(bulge) >= -0.01

  middle_is_on_arc(center, end, bulge, a, b, halvings)
  chord_keeps_to_circle(center, distance(end, center), a, b, arc_middle(center, a, b), share)
  shadow_stays_between(end, a, b, share, bulge)
}

proof fn chord_keeps_to_circle(
  center: Point,
  radius: F64,
  a: Point,
  b: Point,
  middle: Point,
  share: F64,
) {
  require is_within(center, 1.1e5),
    is_within(a, 2.5e5),
    is_within(b, 2.5e5),
    is_within(middle, 2.5e5)
  require 0 <= share <= 1, 100 <= radius <= 10_000, distance((a + b) / 2, middle) <= 0.4
  require (distance(a, center) - radius).abs() <= 1e-5, (distance(b, center) - radius).abs() <= 1e-5
  require (distance(middle, center) - radius).abs() <= 1e-5
  claim (distance(between(a, b, share), center) - radius).abs() <= 0.82

  distances.triangle_inequality((a + b) / 2, middle, center)
  distances.halfway_bounds_the_step(center, a, b, share)
  blend_stays_between(distance(a, center), distance(b, center), share)
}

proof fn shadow_stays_between(origin: Point, a: Point, b: Point, share: F64, way: Point) {
  require is_within(origin, 1.1e5), is_within(a, 2.5e5), is_within(b, 2.5e5)
  require 0 <= share <= 1, is_within(way, 1.001)

  spec (first, last) = ((a - origin).dot(way), (b - origin).dot(way))
  claim min(first, last) - 1e-6
    <= (between(a, b, share) - origin).dot(way)
    <= max(first, last) + 1e-6

  blend_stays_between(first, last, share)
}

proof fn blend_stays_between(a: F64, b: F64, share: F64) {
  require a.abs() <= 1e6, b.abs() <= 1e6, 0 <= share <= 1
  claim min(a, b) - 1e-8 <= blend(a, b, share) <= max(a, b) + 1e-8
}

// At every moment of a straight step, a mushroom is near the marking and near the ring, whose
// radius grows evenly meanwhile.
pub spec fn is_true_step(spore: Point, marking: Marking, a: Point, b: Point) -> Bool {
  opaque
  every share: F64 {
    if 0 <= share <= 1 {
      marking.passes(between(a, b, share), 0.82, 0.01)
        and (
          distance(between(a, b, share), spore)
            - blend(distance(a, spore), distance(b, spore), share)
        ).abs() <= 0.81
    }
  }
}

pub proof fn halfway_makes_true_step(spore: Point, marking: Marking, run: Stroke, halvings: F64) {
  require is_within(spore, 1.1e5), 1 <= halvings <= 50, is_piece(marking, run, halvings)
  require distance((run.from + run.to) / 2, run.middle()) <= 0.4
  require (distance(run.from, spore) + distance(run.to, spore)) / 2
      - distance((run.from + run.to) / 2, spore)
    <= 0.4
  claim is_true_step(spore, marking, run.from, run.to)

  spec (a, b) = (run.from, run.to)
  prove every share: F64 {
    if 0 <= share <= 1 {
      marking.passes(between(a, b, share), 0.82, 0.01)
        and (
          distance(between(a, b, share), spore)
            - blend(distance(a, spore), distance(b, spore), share)
        ).abs() <= 0.81
    }
  } by {
    step_keeps_to_marking(marking, run, halvings, share)
    distances.halfway_bounds_the_step(spore, a, b, share)
  }
}
