// Finds where the ring crosses the chalk, for the whole loop at once.
//
// A run is a piece of chalk that leads steadily away from the spore. The ring crosses it at exactly
// one point from when it reaches its start until it reaches its end, so a run is the path of one
// mushroom.
import ./geometry { Marking, Point, Stroke, distance, unit }
import ./pitch
import ./proofs/distances
import ./proofs/strokes { is_piece }
import ./ring { Ring }

// A stroke isn't cut closer than this to an end, since rounding could hide which way so short a run
// leads.
const shortest_run: F64 = 0.1

pub spec fn is_on_chalk(run: Stroke) -> Bool {
  any marking in pitch.chalk { is_piece(marking, run, 1) }
}

// Returns the runs in the order that the ring reaches them.
pub fn find(ring: Ring) -> List<Stroke> {
  claim every run in result { is_on_chalk(run) }

  pitch.chalk.flat_map(stroke => along(ring, stroke)).sorted_by(run => ring.radius_at(run.from))
}

// Returns the runs that make up one stroke.
fn along(ring: Ring, stroke: Marking) -> List<Stroke> {
  claim every run in result { is_piece(stroke, run, 1) }

  proof strokes.ends_are_on(stroke)
  spore = ring.spore.place()

  // The ring covers an arc around the spore all at once, and never crosses it.
  if is_around(stroke, spore) { return [] }

  if touching_point(stroke, spore) is some(cut)
      and min(distance(cut, stroke.from), distance(cut, stroke.to)) >= shortest_run {
    [outward(ring, Stroke { ..stroke, to: cut }), outward(ring, Stroke { ..stroke, from: cut })]
  } else {
    [outward(ring, stroke)]
  }
}

// Spores and centers are in whole millimeters, so any that are this close are the same.
fn is_around(stroke: Stroke, spore: Point) -> Bool {
  stroke.center is some(center) and distance(spore, center) < 0.5
}

fn outward(ring: Ring, stroke: Stroke) -> Stroke {
  if ring.radius_at(stroke.from) < ring.radius_at(stroke.to) { stroke } else { stroke.reversed() }
}

// Returns the place between the stroke's ends where the ring touches it without crossing. That's a
// line's nearest point to the spore, or a circle's nearest or farthest. Those two are half a circle
// apart, so an arc has at most one of them.
fn touching_point(stroke: Marking, spore: Point) -> Point? {
  proved require geometry.is_within(spore, 1.1e5), not is_around(stroke, spore)
  claim if result is some(cut) { strokes.is_on(stroke, cut, 1) }

  if stroke.center is some(center) {
    (way, radius) = (unit(spore - center), distance(stroke.from, center))
    proof distances.unit_is_direction(spore - center)
    proof strokes.spoke_is_on_circle(center, way, radius)
    proof strokes.spoke_is_on_circle(center, -way, radius)

    (nearest, farthest) = (center + way * radius, center + -way * radius)
    if (nearest - stroke.from).dot(stroke.bulge(center)) > 0 { return nearest }
    if (farthest - stroke.from).dot(stroke.bulge(center)) > 0 { return farthest }
    return none
  }

  way = unit(stroke.to - stroke.from)
  offset = (spore - stroke.from).dot(way)
  if not (0 < offset < distance(stroke.to, stroke.from)) { return none }

  proof strokes.foot_is_on_line(stroke.from, stroke.to, offset)
  stroke.from + way * offset
}
