fn area_of(corners: [Point]) -> F64 {
  var twice = 0.0
  for i, corner in corners { twice += corner.cross(corners[(i + 1) % corners.size]) }
  twice / 2
}

fn covers(corners: [Point], place: Point) -> Bool {
  for i, corner in corners {
    if (corners[(i + 1) % corners.size] - corner).cross(place - corner) < -0.001 { return false }
  }

  true
}

test "broken glass adds up to its rectangle, with no slivers" (seed: Int) {
  var rng = random.new(seed)
  panes = shatter(edit rng, Extent([point(0, 0), point(9000, 68_000)]), 2, 13, :moss)
  expect panes.sum(pane => area_of(pane.corners)).is_near(9000 * 68_000, 1)
  expect panes.all(pane => area_of(pane.corners) > 1000 * 1000)
}

test "every pane is convex and clockwise" (seed: Int) {
  var rng = random.new(seed)
  for pane in cut(edit rng) {
    expect area_of(pane.corners) > 0 and pane.corners.all(corner => covers(pane.corners, corner))
  }
}

test "glass covers all of the grass, and nothing else" (seed: Int) {
  var rng = random.new(seed)
  panes = cut(edit rng)
  for pane in panes {
    expect pane.corners.all(
      at => -5000.001 <= at.x <= 110_000.001 and -5000.001 <= at.y <= 73_000.001
    )
  }

  for _ in 0..100 {
    place = point(rng.float() * 115_000 - 5000, rng.float() * 78_000 - 5000)
    expect panes.any(pane => covers(pane.corners, place))
  }
}
