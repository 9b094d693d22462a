import ./geometry { distance }

test "no line stops short, so a mushroom always has a way on or another to meet" {
  for stroke in chalk {
    for tip in [stroke.from, stroke.to] {
      expect chalk.count(other => other.from == tip or other.to == tip) >= 2
    }
  }
}

test "both ends of an arc are on one circle" {
  for stroke in chalk {
    center = stroke.center else continue
    expect distance(stroke.from, center).is_near(distance(stroke.to, center), 1e-9)
  }
}

test "each goalmouth is a stroke of its own, 7.32 meters wide" {
  mouth = each(End.all).goalmouth()
  expect chalk.has(mouth)
  expect distance(mouth.from, mouth.to) == 7320
}
