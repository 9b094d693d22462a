// Finds where the ring crosses the chalk, for the whole loop at once.
//
// A run is a piece of chalk that leads steadily away from the spore. The ring crosses it at exactly
// one point from when it reaches its start until it reaches its end, so a run is the path of one
// mushroom.
import ./geometry { Point, Stroke, distance, unit }
import ./pitch
import ./ring { Ring }

// A stroke isn't cut closer than this to an end, since rounding could hide which way so short a run
// leads.
const shortest_run: F64 = 0.1

// Returns the runs in the order that the ring reaches them.
pub fn find(ring: Ring) -> List<Stroke> {
  pitch.chalk.flat_map(stroke => along(ring, stroke)).sorted_by(run => ring.radius_at(run.from))
}

// Returns the runs that make up one stroke.
fn along(ring: Ring, stroke: Stroke) -> List<Stroke> {
  spore = ring.spore.place()

  // The ring covers an arc around the spore all at once, and never crosses it.
  if stroke.center == spore { return [] }

  if touching_point(stroke, spore) is some(cut)
      and min(distance(cut, stroke.from), distance(cut, stroke.to)) >= shortest_run {
    [outward(ring, Stroke { ..stroke, to: cut }), outward(ring, Stroke { ..stroke, from: cut })]
  } else {
    [outward(ring, stroke)]
  }
}

fn outward(ring: Ring, stroke: Stroke) -> Stroke {
  if ring.radius_at(stroke.from) < ring.radius_at(stroke.to) { stroke } else { stroke.reversed() }
}

// Returns the place between the stroke's ends where the ring touches it without crossing. That's a
// line's nearest point to the spore, or a circle's nearest or farthest. Those two are half a circle
// apart, so an arc has at most one of them.
fn touching_point(stroke: Stroke, spore: Point) -> Point? {
  if stroke.center is some(center) {
    (from, to) = (stroke.from - center, stroke.to - center)
    nearest = unit(spore - center) * from.length()
    turn = from.cross(to)
    for spoke in [nearest, -nearest] {
      if from.cross(spoke) * turn > 0 and spoke.cross(to) * turn > 0 { return center + spoke }
    }

    return none
  }

  way = unit(stroke.to - stroke.from)
  offset = (spore - stroke.from).dot(way)
  if 0 < offset < distance(stroke.from, stroke.to) { stroke.from + way * offset } else { none }
}
