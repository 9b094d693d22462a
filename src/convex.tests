import ./geometry { point }

const square: List<Point> = [point(0, 0), point(10, 0), point(10, 10), point(0, 10)]

test "the nearest part of a shape is a corner, a side or the place itself" {
  expect gap(square, point(13, 14)) == 5
  expect gap(square, point(5, -2)) == 2
  expect gap(square, point(17, 0)) == 7
  expect gap(square, point(4, 6)) == 0
}
