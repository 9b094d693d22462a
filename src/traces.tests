import ./model { Place, apart }
import ./player { of_class, track }
import ./scene { Scene, Shape }
import ./spore { Spore }
import ./window

test "trails keep up with the ring, and have left the pitch when the loop ends" (spore: Spore) {
  picture = window.draw([spore], 1)
  wakes = of_class(picture, "wake")
  expect wakes.size == 2
  for wake in wakes {
    expect track(wake, "r") == track(of_class(picture, "ring")[0], "r")
    farthest = F64(max(spore.x, 105_000 - spore.x)).hypot(F64(max(spore.y, 68_000 - spore.y)))
    expect track(wake, "fr").at(1)[0] > farthest + 1000
  }
}

test "as painted, the trail under each mushroom is its own color" (spore: Spore) {
  picture = Scene(window.draw([spore], 1))
  traced = picture.trails().map(trail => (picture.team_of(trail, "stroke"), trail.trace(400, 0)))
  for seconds in [4.382, 8.382, 11.382] {
    for (foot, team) in picture.mushrooms(seconds) {
      expect traced.any(
        ((color, places)) => color == team and places.any(at => apart(at, foot) < 250)
      )
    }
  }
}

test "as painted, a trail is strongest at the ring, and clear ahead of it and far behind" (
  spore: Spore,
) {
  picture = Scene(player.unprefixed(window.draw([spore], 1)))
  for team in Team.all {
    wake = picture.by_id["{team.name}-wake"]
    expect wake.get("gradientUnits", 0) == "userSpaceOnUse"
    expect wake.get("cx", 0) == "{spore.x}" and wake.get("cy", 0) == "{spore.y}"
    expect wake.get("fx", 0) is none and wake.get("fy", 0) is none

    // A gradient's first and last stops go on beyond its ends.
    stops = wake.children
    (behind, at_ring, ahead) = (stops[0], stops[stops.size - 2], stops[stops.size - 1])
    expect behind.get("stop-opacity", 0) == "0" and ahead.get("stop-opacity", 0) == "0"
    expect at_ring.get("offset", 0) == "1" and at_ring.get("stop-opacity", 0) is none
  }
}

// Returns the times at which a shape, or what it's a part of, starts to fade in.
fn appearances(shape: Shape) -> List<F64> {
  [fade] = shape.lineage.flat_map(part => part.tracks).filter(found => found.name == "opacity")
    else panic("one thing fades it")
  List
    .filled_by(fade.times.size - 1, i => i)
    .filter(i => fade.values[i] == "0" and fade.values[i + 1] != "0")
    .map(i => fade.times[i] * fade.seconds)
}

fn places_of(kind: Str, spore: Spore) -> List<Place> {
  shapes = Scene(window.draw([spore], 1)).named(kind)

  // A puff is several specks, of which the first stands for it.
  shapes
    .filter(shape => shape.get("cx", 0) == shapes[0].get("cx", 0))
    .flat_map(shape => appearances(shape).map(seconds => shape.place(0, 0, seconds + 0.001)))
}

test "a flash marks a first touch, a puff marks a meeting, and a junction has neither" {
  spore = Spore { x: 30_000, y: 34_000 }
  (flashes, puffs) = (places_of("flash", spore), places_of("puff", spore))
  expect flashes.count(place => place == Place { x: 43_350, y: 34_000 }) == 1
  expect puffs.count(place => place == Place { x: 61_650, y: 34_000 }) == 1
  expect not (flashes + puffs).has(Place { x: 52_500, y: 24_850 })
}

test "as painted, a flash or a puff starts when the ring gets to it, and stays there" (
  spore: Spore,
) {
  picture = Scene(window.draw([spore], 1))
  for shape in picture.named("flash") + picture.named("puff") {
    expect not appearances(shape).is_empty()
    for seconds in appearances(shape) {
      place = shape.place(0, 0, seconds + 0.001)
      reached = 1 + apart(place, model.place_of(spore)) / 6000
      expect model.off_chalk(place) <= 1
      expect shape.strength("fill", reached - 0.001) == 0
        and shape.strength("fill", reached + 0.001) == 1
      expect shape.place(0, 0, reached + 0.699) == place
        and shape.strength("fill", reached + 0.701) == 0
    }
  }
}

test "as painted, a flash is a star and a puff is specks" {
  picture = Scene(window.draw([Spore.from_seed(1)], 1))
  (kind, tag) = each(("flash", "path"), ("puff", "circle"))
  shapes = picture.named(kind)
  expect not shapes.is_empty() and shapes.all(shape => shape.tag() == tag)
}
