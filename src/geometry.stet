// Points and strokes. Lengths are in millimeters, with x to the right and y down.
import math { tau }
import vectors { Vec2 }

pub type Point = Vec2<F64>

pub fn point(x: F64, y: F64) -> Point { vectors.vec2(x, y) }

pub fn distance(a: Point, b: Point) -> F64 { (a - b).length() }

// Returns the direction of a vector that isn't zero.
pub fn unit(vector: Point) -> Point { vector / vector.length() }

// Returns the direction that's a share of a whole turn clockwise from the right.
pub fn bearing(turn: F64) -> Point { point((turn * tau).cos(), (turn * tau).sin()) }

// A straight line or, if it has a center, the shorter arc around that. An arc is always less than
// a half circle, so its ends say which way it bends.
pub data Stroke { from: Point, to: Point, center: Point? = none }

pub fn Stroke.reversed(self) -> Stroke { Stroke { ..self, from: @to, to: @from } }

// Returns the direction in which the stroke leaves its start.
pub fn Stroke.first_heading(self) -> Point {
  chord = @to - @from
  center = @center else return unit(chord)
  tangent = unit(@from - center).perpendicular()
  if tangent.dot(chord) > 0 { tangent } else { -tangent }
}

pub fn Stroke.last_heading(self) -> Point { -@reversed().first_heading() }

// Returns the point halfway along the stroke.
pub fn Stroke.middle(self) -> Point {
  halfway = (@from + @to) / 2
  center = @center else return halfway
  center + unit(halfway - center) * distance(@from, center)
}

expect Stroke { from: point(0, 0), to: point(4, 2) }.middle() == point(2, 1)
expect Stroke { from: point(3, 4), to: point(3, -4), center: point(0, 0) }.middle() == point(5, 0)

test "a quarter circle turns through a right angle" {
  quarter = Stroke { from: point(5, 0), to: point(0, 5), center: point(0, 0) }
  expect quarter.first_heading() == point(0, 1)
  expect quarter.last_heading() == point(-1, 0)
}
