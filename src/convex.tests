import ./geometry { point }

const square: List<Point> = [point(0, 0), point(10, 0), point(10, 10), point(0, 10)]

test "the nearest part of a shape is a corner, a side or the place itself" {
  expect gap(square, point(13, 14)) == 5
  expect gap(square, point(5, -2)) == 2
  expect gap(square, point(17, 0)) == 7
  expect gap(square, point(4, 6)) == 0
}

expect gap([point(0, 0), point(10, 0), point(10 - 1e-12, 0), point(0, 10)], point(2, 2)) == 0

test "a square loses just the part that another overlaps" {
  (right, down) = (F64(each(-11..=11)), F64(each(-11..=11)))
  pieces = uncovered(square, [Boxed(square.map(corner => corner + point(right, down)))])
  expect pieces
    .sum(piece => area(piece))
    .is_near(100 - max(10 - right.abs(), 0) * max(10 - down.abs(), 0), 1e-9)
}

test "nothing shows through the joint between two covers" {
  (a, b) = (point(-20, -19.7), point(30, 30.1))
  expect uncovered(square, [Boxed([a, point(30, -20), b]), Boxed([a, b, point(-20, 30)])])
    .is_empty()
}

test "a shrunk square keeps its middle, until there's none" {
  expect area(shrunk(square, 2)) == 36 and gap(shrunk(square, 2), point(0, 5)) == 2
  expect uncovered(shrunk(square, each(5.0, 6.0)), []).is_empty()
}

test "a grown shape or line reaches as far in every direction, to within a fiftieth" {
  shape = each(square, [point(0, 0), point(30, 1), point(0, 2)], [point(0, 0), point(3, 4)])
  outline = grown(shape, 50)
  for i, corner in outline {
    expect gap(shape, corner).is_near(50, 1e-9)
    expect gap(shape, corner.mix(outline[(i + 1) % outline.size], 0.5)) >= 49
  }

  expect shape.all(corner => gap(outline, corner) == 0)
}
