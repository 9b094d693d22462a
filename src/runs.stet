// Finds where the ring crosses the chalk, for the whole turn at once.
//
// A run is a piece of chalk that leads steadily away from the spore. The ring crosses it at exactly
// one point from when it reaches its start until it reaches its end, so a run is the path of one
// mushroom.
part proofs/runs

import ./geometry { Marking, Point, Stroke, distance, unit }
import ./pitch
import ./proofs/distances
import ./proofs/strokes { is_piece }
import ./proofs/sweeps { is_swept_among }
import ./ring { Ring }

// A stroke isn't cut closer than this to an end, since rounding could hide which way so short a run
// leads.
const shortest_run: F64 = 0.1

pub spec fn is_on_chalk(run: Stroke) -> Bool {
  any marking in pitch.chalk { is_piece(marking, run, 1) }
}

// Whether two runs, which may be the same one, take in all of a marking. They go from one of its
// ends to the other, and whenever the ring passes through a place on it, one of them is under way.
pub spec fn take_in(ring: Ring, marking: Marking, a: Stroke, b: Stroke) -> Bool {
  opaque
  is_piece(marking, a, 1)
    and is_piece(marking, b, 1)
    and ((identical(a, b) and joins(a, marking.from, marking.to))
      or (identical(a.from, marking.from) and joins(b, a.to, marking.to))
      or (identical(a.to, marking.from) and joins(b, a.from, marking.to)))
    and every place: Point {
      if marking.has(place) { is_under_way(ring, a, place) or is_under_way(ring, b, place) }
    }
}

spec fn joins(run: Stroke, a: Point, b: Point) -> Bool {
  (identical(run.from, a) and identical(run.to, b))
    or (identical(run.from, b) and identical(run.to, a))
}

spec fn is_under_way(ring: Ring, run: Stroke, place: Point) -> Bool {
  ring.radius_at(run.from) - 0.81 <= ring.radius_at(place) <= ring.radius_at(run.to) + 0.81
}

// Returns the runs in the order that the ring reaches them.
pub fn find(ring: Ring) -> List<Stroke> {
  claim every run in result { is_on_chalk(run) }

  // No chalk is left out, except for a circle around the spore itself.
  claim every marking in pitch.chalk {
    (marking.center is some(center) and distance(ring.spore.place(), center) < 0.5)
      or any a in result {
        any b in result { take_in(ring, marking, a, b) }
      }
  }

  pitch.chalk.flat_map(stroke => along(ring, stroke)).sorted_by(run => ring.radius_at(run.from))
}

// Returns the runs that make up one stroke.
fn along(ring: Ring, stroke: Marking) -> List<Stroke> {
  claim every run in result { is_piece(stroke, run, 1) }
  claim is_around(stroke, ring.spore.place())
    or (result.size > 0 and take_in(ring, stroke, result[0], result[result.size - 1]))

  proof strokes.ends_are_on(stroke)
  spore = ring.spore.place()

  // The ring covers an arc around the spore all at once, and never crosses it.
  if is_around(stroke, spore) { return [] }

  touch = touching_point(stroke, spore)
  if touch is some(cut)
      and distance(cut, stroke.from) >= shortest_run
      and distance(cut, stroke.to) >= shortest_run {
    proof halves_take_in(ring, stroke, cut)
    [outward(ring, Stroke { ..stroke, to: cut }), outward(ring, Stroke { ..stroke, from: cut })]
  } else {
    proof whole_takes_in(ring, stroke, touch else stroke.to)
    [outward(ring, stroke)]
  }
}

// Spores and centers are in whole millimeters, so any that are this close are the same.
fn is_around(stroke: Stroke, spore: Point) -> Bool {
  stroke.center is some(center) and distance(spore, center) < 0.5
}

fn outward(ring: Ring, stroke: Stroke) -> Stroke {
  if ring.radius_at(stroke.from) < ring.radius_at(stroke.to) { stroke } else { stroke.reversed() }
}

// Returns the place between the stroke's ends where the ring touches it without crossing. That's a
// line's nearest point to the spore, or a circle's nearest or farthest. Those two are half a circle
// apart, so an arc has at most one of them.
fn touching_point(stroke: Marking, spore: Point) -> Point? {
  proved require geometry.is_within(spore, 1.1e5), not is_around(stroke, spore)
  claim if result is some(cut) { strokes.is_on(stroke, cut, 1) }
  claim turns_only_at(stroke, spore, result else stroke.to)

  if stroke.center is some(center) {
    (way, radius) = (unit(spore - center), distance(stroke.from, center))
    proof distances.unit_is_direction(spore - center)
    proof strokes.spoke_is_on_circle(center, way, radius)
    proof strokes.spoke_is_on_circle(center, -way, radius)

    proof arc_turns(stroke, center, spore)

    (nearest, farthest) = (center + way * radius, center + -way * radius)
    if (nearest - stroke.from).dot(stroke.bulge(center)) > 0 { return nearest }
    if (farthest - stroke.from).dot(stroke.bulge(center)) > 0 { return farthest }
    return none
  }

  proof line_turns(stroke, spore)
  way = unit(stroke.to - stroke.from)
  offset = (spore - stroke.from).dot(way)
  if not (0 < offset < distance(stroke.to, stroke.from)) { return none }

  proof strokes.foot_is_on_line(stroke.from, stroke.to, offset)
  stroke.from + way * offset
}

// Whether the ring meets the marking first and last at its ends or at `cut`.
spec fn turns_only_at(marking: Marking, spore: Point, cut: Point) -> Bool {
  opaque
  every place: Point {
    if marking.has(place) { is_swept_among(spore, place, marking.from, marking.to, cut) }
  }
}
