// Points and strokes. Lengths are in millimeters, with x to the right and y down.
import math { tau }
import vectors { Vec2 }

pub type Point = Vec2<F64>

pub fn point(x: F64, y: F64) -> Point { vectors.vec2(x, y) }

pub fn distance(a: Point, b: Point) -> F64 { (a - b).length() }

// Returns the direction of a vector that isn't zero.
pub fn unit(vector: Point) -> Point { vector / vector.length() }

// Returns the direction that's a share of a whole turn clockwise from the right.
pub fn bearing(turn: F64) -> Point { point((turn * tau).cos(), (turn * tau).sin()) }

// An upright rectangle, from its top left to its bottom right.
pub data Extent { low: Point, high: Point }

// Returns the least one that has `margin` to spare around these places.
pub fn Extent.new(places: [Point], margin: F64 = 0) -> Extent {
  var low = point(F64.infinity(), F64.infinity()), high = -low
  for place in places { (low, high) = (low.min(place), high.max(place)) }
  Extent { low: low - point(margin, margin), high: high + point(margin, margin) }
}

// Returns the point that is a share of the way along it, and a share of the way down it.
pub fn Extent.at(self, along: F64, down: F64) -> Point {
  @low + (@high - @low) * point(along, down)
}

// They go clockwise from the top left.
pub fn Extent.corners(self) -> List<Point> { [@at(0, 0), @at(1, 0), @at(1, 1), @at(0, 1)] }

pub fn Extent.is_clear_of(self, other: Extent) -> Bool {
  @low.x > other.high.x or @low.y > other.high.y or other.low.x > @high.x or other.low.y > @high.y
}

// Whether neither coordinate is beyond a limit. Rounding errors can only be bounded for such
// points.
pub fn is_within(at: Point, limit: F64) -> Bool { at.x.abs() <= limit and at.y.abs() <= limit }

pub fn is_direction(way: Point) -> Bool {
  is_within(way, 1.001) and (way.dot(way) - 1).abs() <= 1e-14
}

// The number that a player shows a share of the way from one keyframe to the next.
pub spec fn blend(from: F64, to: F64, share: F64) -> F64 { from + (to - from) * share }

pub spec fn between(from: Point, to: Point, share: F64) -> Point {
  point(blend(from.x, to.x, share), blend(from.y, to.y, share))
}

// A straight line or, if it has a center, the shorter arc around that. An arc is always less than
// a half circle, so its ends say which way it bends.
pub data Stroke { from: Point, to: Point, center: Point? = none }

pub fn Stroke.reversed(self) -> Stroke { Stroke { ..self, from: @to, to: @from } }

// Returns the direction in which the stroke leaves its start.
pub fn Stroke.first_heading(self) -> Point {
  chord = @to - @from
  center = @center else return unit(chord)
  tangent = unit(@from - center).perpendicular()
  if tangent.dot(chord) > 0 { tangent } else { -tangent }
}

pub fn Stroke.last_heading(self) -> Point { -@reversed().first_heading() }

// Returns the point halfway along the stroke.
pub fn Stroke.middle(self) -> Point {
  halfway = (@from + @to) / 2
  center = @center else return halfway
  center + unit(halfway - center) * distance(@from, center)
}

// Returns the direction from an arc's center to its middle.
pub fn Stroke.bulge(self, center: Point) -> Point { unit((@from + @to) / 2 - center) }

// Whether a place is at most `aside` from the stroke's line or circle, and at most `beyond` past
// its ends. An arc is the part of its circle that bulges past its chord.
pub fn Stroke.passes(self, place: Point, aside: F64, beyond: F64) -> Bool {
  if @center is some(center) {
    return (distance(place, center) - distance(@from, center)).abs() <= aside
      and (place - @from).dot(@bulge(center)) >= -beyond
  }

  way = unit(@to - @from)
  (place - @from).dot(way.perpendicular()).abs() <= aside
    and (place - @from).dot(way) >= -beyond
    and (place - @to).dot(way) <= beyond
}

pub spec fn Stroke.has(self, place: Point) -> Bool {
  is_within(place, 1.3e5) and @passes(place, 1e-9, 1e-9)
}

// A stroke that's the size of a pitch's markings, and far from degenerate. The proofs need that.
pub type Marking = Stroke where is_sound(it)

pub fn is_sound(stroke: Stroke) -> Bool {
  (from, to) = (stroke.from, stroke.to)
  has_shape = if stroke.center is some(center) {
    is_within(center, 1.1e5) and are_spokes(from - center, to - center, stroke.bulge(center))
  } else {
    100 <= distance(to, from) <= 1.2e5 and is_direction(unit(to - from))
  }

  has_shape
    and is_within(from, 1.1e5)
    and is_within(to, 1.1e5)
    and stroke.passes(from, 1e-9, 1e-9)
    and stroke.passes(to, 1e-9, 1e-9)
}

// Whether two spokes of a circle mirror each other about `bulge`, and are well to each side of it.
pub fn are_spokes(from: Point, to: Point, bulge: Point) -> Bool {
  across = bulge.perpendicular()
  400 <= from.length() <= 10_000
    and is_direction(bulge)
    and from.dot(bulge) >= 300
    and from.dot(across).abs() >= 300
    and (from.dot(bulge) - to.dot(bulge)).abs() <= 1e-9
    and (from.dot(across) + to.dot(across)).abs() <= 1e-9
}

expect distance(point(1, 2), point(4, 6)) == 5
expect Stroke { from: point(0, 0), to: point(4, 2) }.middle() == point(2, 1)
expect Stroke { from: point(3, 4), to: point(3, -4), center: point(0, 0) }.middle() == point(5, 0)

test "a quarter circle turns through a right angle" {
  quarter = Stroke { from: point(5, 0), to: point(0, 5), center: point(0, 0) }
  expect quarter.first_heading() == point(0, 1)
  expect quarter.last_heading() == point(-1, 0)
}
