import ./geometry { point }

expect number(1200) == "1200"
expect number(7312.4893) == "7312.5"
expect polygon([point(0, 0), point(4.6, 0), point(0, -3.2)]) == "M0,0 5,0 0,-3Z"
expect rectangle(Extent([point(-3, -1), point(0, 1)])) == `x="-3" y="-1" width="3" height="2"`
expect rectangle(Extent([point(-3, 0), point(0, 1)])) == `x="-3" width="3" height="1"`

test "an arc bends the same way whichever end it's drawn from" {
  (east, south, center) = (point(5, 0), point(0, 5), point(0, 0))
  expect path_of([Stroke { from: east, to: south }]) == "M5,0L0,5"
  expect path_of([Stroke { from: east, to: south, center }]) == "M5,0A5,5 0 0 1 0,5"
  expect path_of([Stroke { from: south, to: east, center }]) == "M0,5A5,5 0 0 0 5,0"
}
