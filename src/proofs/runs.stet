// Why a marking's one or two runs take in all of it.
part of runs

proof fn line_turns(marking: Marking, spore: Point) {
  require marking.center is none, geometry.is_within(spore, 1.1e5)

  spec (from, to) = (marking.from, marking.to)
  spec offset = (spore - from).dot(unit(to - from))
  spec cut = if 0 < offset < distance(to, from) { from + unit(to - from) * offset } else { to }
  claim turns_only_at(marking, spore, cut)

  prove every place: Point {
    if marking.has(place) { is_swept_among(spore, place, from, to, cut) }
  } by {
    sweeps.line_is_swept(spore, from, to, place)
  }
}

proof fn arc_turns(marking: Marking, center: Point, spore: Point) {
  require marking.center is some(its) and identical(its, center)
  require geometry.is_within(spore, 1.1e5), not is_around(marking, spore)

  spec (from, to, bulge) = (marking.from, marking.to, marking.bulge(center))
  spec (way, radius) = (unit(spore - center), distance(from, center))
  spec (nearest, farthest) = (center + way * radius, center + -way * radius)
  spec cut = if (nearest - from).dot(bulge) > 0 {
    nearest
  } else if (farthest - from).dot(bulge) > 0 {
    farthest
  } else {
    to
  }

  claim turns_only_at(marking, spore, cut)

  prove every place: Point {
    if marking.has(place) { is_swept_among(spore, place, from, to, cut) }
  } by {
    sweeps.arc_is_swept(spore, center, from, to, bulge, place)
  }
}

proof fn halves_take_in(ring: Ring, marking: Marking, cut: Point) {
  require strokes.is_on(marking, cut, 1), turns_only_at(marking, ring.spore.place(), cut)

  spec a = outward(ring, Stroke { ..marking, to: cut })
  spec b = outward(ring, Stroke { ..marking, from: cut })
  claim take_in(ring, marking, a, b)

  strokes.ends_are_on(marking)
  prove every place: Point {
    if marking.has(place) { is_under_way(ring, a, place) or is_under_way(ring, b, place) }
  } by {
    in_either_half(ring, marking, cut, place)
  }
}

proof fn in_either_half(ring: Ring, stroke: Stroke, cut: Point, place: Point) {
  require [stroke.from, stroke.to, cut, place].all(at => geometry.is_within(at, 2.5e5))
  require is_swept_among(ring.spore.place(), place, stroke.from, stroke.to, cut)
  claim is_under_way(ring, outward(ring, Stroke { ..stroke, to: cut }), place)
    or is_under_way(ring, outward(ring, Stroke { ..stroke, from: cut }), place)

  radii_are_bounded(ring, stroke, cut, place)
  among_three(
    ring.radius_at(place),
    ring.radius_at(stroke.from),
    ring.radius_at(stroke.to),
    ring.radius_at(cut),
  )
  outward_spans(ring, Stroke { ..stroke, to: cut }, place)
  outward_spans(ring, Stroke { ..stroke, from: cut }, place)
}

proof fn whole_takes_in(ring: Ring, marking: Marking, cut: Point) {
  require strokes.is_on(marking, cut, 1), turns_only_at(marking, ring.spore.place(), cut)
  require identical(cut, marking.to)
    or not (distance(cut, marking.from) >= shortest_run
      and distance(cut, marking.to) >= shortest_run)
  claim take_in(ring, marking, outward(ring, marking), outward(ring, marking))

  strokes.ends_are_on(marking)
  prove every place: Point {
    if marking.has(place) { is_under_way(ring, outward(ring, marking), place) }
  } by {
    in_whole(ring, marking, cut, place)
  }
}

// A cut that's too near an end to make is reached at almost the same moment as that end.
proof fn in_whole(ring: Ring, stroke: Stroke, cut: Point, place: Point) {
  require [stroke.from, stroke.to, cut, place].all(at => geometry.is_within(at, 2.5e5))
  require is_swept_among(ring.spore.place(), place, stroke.from, stroke.to, cut)
  require identical(cut, stroke.to)
    or not (distance(cut, stroke.from) >= shortest_run and distance(cut, stroke.to) >= shortest_run)
  claim is_under_way(ring, outward(ring, stroke), place)

  radii_are_bounded(ring, stroke, cut, place)
  distances.length_bounds(cut - stroke.from)
  distances.length_bounds(cut - stroke.to)
  distances.triangle_inequality(cut, stroke.from, ring.spore.place())
  distances.triangle_inequality(cut, stroke.to, ring.spore.place())
  swept_is_among(ring, stroke, cut, place)
  among_three(
    ring.radius_at(place),
    ring.radius_at(stroke.from),
    ring.radius_at(stroke.to),
    ring.radius_at(cut),
  )
  outward_spans(ring, stroke, place)
}

// The rest is about the radii at which the ring reaches each place.
spec fn is_among(radius: F64, from: F64, to: F64, cut: F64) -> Bool {
  (from <= radius + 0.7 or to <= radius + 0.7 or cut <= radius + 0.7)
    and (radius <= from + 0.7 or radius <= to + 0.7 or radius <= cut + 0.7)
}

spec fn spans(a: F64, b: F64, radius: F64) -> Bool {
  if a < b { a - 0.81 <= radius <= b + 0.81 } else { b - 0.81 <= radius <= a + 0.81 }
}

proof fn swept_is_among(ring: Ring, stroke: Stroke, cut: Point, place: Point) {
  require is_swept_among(ring.spore.place(), place, stroke.from, stroke.to, cut)
  claim is_among(
    ring.radius_at(place),
    ring.radius_at(stroke.from),
    ring.radius_at(stroke.to),
    ring.radius_at(cut),
  )
}

proof fn among_three(radius: F64, from: F64, to: F64, cut: F64) {
  require 0 <= radius <= 9e5, 0 <= from <= 9e5, 0 <= to <= 9e5, 0 <= cut <= 9e5
  require is_among(radius, from, to, cut)
  claim spans(from, cut, radius) or spans(cut, to, radius)
  claim if (cut - from).abs() <= 0.101 or (cut - to).abs() <= 0.101 { spans(from, to, radius) }
}

proof fn outward_spans(ring: Ring, stroke: Stroke, place: Point) {
  claim if spans(ring.radius_at(stroke.from), ring.radius_at(stroke.to), ring.radius_at(place)) {
    is_under_way(ring, outward(ring, stroke), place)
  }
}

proof fn radii_are_bounded(ring: Ring, stroke: Stroke, cut: Point, place: Point) {
  require [stroke.from, stroke.to, cut, place].all(at => geometry.is_within(at, 2.5e5))
  claim 0 <= ring.radius_at(stroke.from) <= 9e5 and 0 <= ring.radius_at(stroke.to) <= 9e5
  claim 0 <= ring.radius_at(cut) <= 9e5 and 0 <= ring.radius_at(place) <= 9e5
}
