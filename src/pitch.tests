import ./geometry { distance }
import ./model { Place }

test "no line stops short, so a mushroom always has a way on or another to meet" {
  for stroke in chalk {
    for tip in [stroke.from, stroke.to] {
      expect chalk.count(other => other.from == tip or other.to == tip) >= 2
    }
  }
}

test "both ends of an arc are on one circle" {
  for stroke in chalk {
    center = stroke.center else continue
    expect distance(stroke.from, center).is_near(distance(stroke.to, center), 1e-9)
  }
}

test "each goalmouth is a stroke of its own, 7.32 meters wide" {
  mouth = each(End.all).goalmouth()
  expect chalk.has(mouth)
  expect distance(mouth.from, mouth.to) == 7320
}

// The claims define "on the chalk" by `passes`, so this is what ties them to a real pitch.
test "what the claims call on the chalk is just that" {
  for sample in model.chalk_samples() {
    expect chalk.any(marking => marking.passes(point(sample.x, sample.y), 1e-9, 1e-9))
  }

  // These lie beside each stroke, past its ends, and on the rest of its circle.
  for stroke in chalk {
    var places = List<Point>()
    for at in [stroke.from, stroke.middle(), stroke.to] {
      places += [point(2, 0), point(-2, 0), point(0, 2), point(0, -2)].map(nudge => at + nudge)
      if stroke.center is some(center) { places.push(center * 2 - at) }
    }

    for place in places {
      if model.off_chalk(Place { x: place.x, y: place.y }) > 1.9 {
        expect not stroke.passes(place, 0.82, 0.01)
      }
    }
  }
}
