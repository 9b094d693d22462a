import ./geometry { distance, point }
import ./model { apart }
import ./player { attribute, of_class, track, tracks, unprefixed }
import ./ring { Ring }
import ./scene { Bounds, Scene }
import ./spore { Spore }

test "a browser accepts every animation, and they all loop together for ever" (spore: Spore) {
  expect_to_loop_together(draw([spore], 1), F64(Ring(spore).seconds))
}

fn expect_to_loop_together(picture: Str, seconds: F64) {
  for found in tracks(picture) {
    // The mushrooms' gait has a short loop of its own, which has to close.
    is_gait = found.seconds == 0.5 and found.values.first() == found.values.last()
    expect is_gait or found.seconds == seconds
    expect found.loops == F64.infinity()
    expect found.times.size == found.values.size
    expect found.times.first() == 0.0 and found.times.last() == 1.0
    for i in 1..found.times.size { expect found.times[i - 1] <= found.times[i] }
  }
}

test "the ring widens steadily from the spore until it's past every corner" (spore: Spore) {
  [circle] = of_class(draw([spore], 1), "ring") else panic("there's one ring")
  expect attribute(circle, "cx") == "{spore.x}" and attribute(circle, "cy") == "{spore.y}"

  radius = track(circle, "r")
  for tenth in 0..=10 * Ring(spore).seconds {
    seconds = F64(tenth) / 10
    expect radius.at(seconds / radius.seconds)[0].is_near(max(seconds - 1, 0) * 6000, 0.01)
  }

  for corner in [
    point(-5000, -5000),
    point(110_000, -5000),
    point(-5000, 73_000),
    point(110_000, 73_000),
  ] {
    expect radius.at(1)[0] > distance(corner, spore.place()) + 15_000
  }
}

test "as painted, the ring is a circle around the spore, and shows on all of the grass" (
  spore: Spore,
) {
  picture = Scene(draw([spore], 1))
  center = model.place_of(spore)
  threads = picture.named("ring")
  for seconds in [1.5, 8.0, 15.9] {
    expect threads.any(
      thread => thread.strength("stroke", seconds) == 1
        and thread.number("stroke-width", seconds) > 200
    )

    for thread in threads {
      expect thread.center(seconds) == center and thread.strength("fill", seconds) == 0
      expect picture.clips(thread, seconds)
        == [Bounds { left: -5000, top: -5000, right: 110_000, bottom: 73_000 }]

      radius = thread.number("r", seconds)
      for (right, down) in [(radius, 0.0), (0.0, radius)] {
        on_ring = thread.place(center.x + right, center.y + down, seconds)
        expect apart(on_ring, center).is_near((seconds - 1) * 6000, 0.01)
      }
    }
  }
}

test "the chalk that's painted is all of the pitch's markings, and nothing else" {
  [_, white] =
    Scene(draw([Spore.from_seed(1)], 1)).named("chalk") else panic("it's lead, then white")
  expect white.strength("stroke", 0) == 1 and white.strength("fill", 0) == 0
  expect white.get("stroke", 0) == "#f1edda" and white.number("stroke-width", 0) > 200

  traced = white.trace(200, 0)
  for place in traced { expect model.off_chalk(place) <= 0.1 }

  for place in model.chalk_samples() {
    expect traced.any(near => (near.x - place.x).abs() < 120 and (near.y - place.y).abs() < 120)
  }
}

test "the whole pitch is in view, and the glass is behind the chalk, the ring and the mushrooms" {
  picture = draw([Spore.from_seed(1)], 1)
  expect attribute(picture, "viewBox") == "-10000 -10000 125000 88000"

  layers = ["pane", "left-goal", "right-goal", "chalk", "ring", "mushroom"]
  shapes = Scene(picture).shapes
  var order = shapes.filter_map(shape => layers.find_where(name => shape.is_named(name)))
  order.dedup()
  expect order == [0, 1, 2, 3, 4, 5]
  expect shapes[shapes.size - 1].is_named("mushroom")
}

test "as painted, the spore lands at the ring's center, on panes that lie where they were cut" (
  spore: Spore,
) {
  picture = Scene(draw([spore], 1))
  center = model.place_of(spore)
  [landed] = picture.shapes.filter(shape => shape.is_spore()) else panic("one spore")
  expect landed.center(1.001) == center and landed.strength("fill", 1.001) == 1
  expect landed.strength("fill", 0) == 0
  expect picture.named("pane").all(pane => pane.place(center.x, center.y, 0) == center)
}

test "as painted, the falling spore is solid, pale and larger than it lands" (spore: Spore) {
  [falling] =
    Scene(draw([spore], 1)).shapes.filter(shape => shape.is_spore()) else panic("one spore")
  expect falling.get("fill", 0) == "#fffde6"
  for seconds in [0.11, 0.3, 0.5, 0.8] {
    expect falling.strength("fill", seconds) == 1 and falling.strength("stroke", seconds) == 1
    expect apart(falling.place(560, 0, seconds), falling.center(seconds)) > 1400
  }
}

test "the loop's last frame is its first" (spore: Spore, seed: Int) {
  expect_to_end_as_it_began(draw([spore], seed))
}

fn expect_to_end_as_it_began(picture: Str) {
  for found in tracks(picture) {
    if found.name is "fill" | "opacity" | "visibility" {
      expect found.values.first() == found.values.last()
    }
  }

  // Whatever moves or grows is hidden at both ends. The ring and its wakes get there by leaving the
  // window, which other tests check.
  for line in picture.lines() {
    if tracks(line).any(found => found.values.first() != found.values.last()) {
      is_hidden = tracks(line)
        .any(found => found.name is "opacity" | "visibility" and found.values[0] is "0" | "hidden")
      expect is_hidden or line.contains("class=\"ring\"") or line.contains("class=\"wake\"")
    }
  }
}

test "a match loops as one, ends as it began, and has all that it refers to" (
  spores: Spores,
  seed: Int,
) {
  set_time_limit(120s)
  picture = draw(spores, seed)
  expect_to_loop_together(picture, model.loop_seconds(spores))
  expect_to_end_as_it_began(picture)
  expect_links_to_lead_somewhere(picture)
}

test "a window whose turns have a chosen length loops as one, and ends as it began" (
  spores: Spores,
  seed: Int,
  turn_seconds: TurnSeconds,
) {
  set_time_limit(120s)
  picture = draw(spores, seed, turn_seconds)
  expect_to_loop_together(picture, model.loop_seconds(spores, turn_seconds))
  expect_to_end_as_it_began(picture)
}

test "everything that the picture refers to is in it, once" (spore: Spore) {
  expect_links_to_lead_somewhere(draw([spore], 1))
}

fn all_between(picture: Str, opening: Str, closing: Str) -> List<Text> {
  picture.split_text(opening).list()[1..].map(rest => "{rest.cut_text(closing).0}")
}

fn ids_in(picture: Str) -> List<Text> { all_between(picture, " id=\"", "\"") }

fn expect_links_to_lead_somewhere(picture: Str) {
  links = Set.of(all_between(picture, "href=\"#", "\"") + all_between(picture, "url(#", ")"))
  expect ["ruby", "gleam"].all(name => links.any(link => link.ends_with(name)))

  ids = ids_in(picture)
  expect Set.of(ids).size == ids.size and Set.of(ids).has_all(links)
}

type Change = seed(Int) | turn(TurnSeconds?) | moved(Size, Spore) | added(Spore) | reversed

// A browser looks for an id in the whole page. The scene refuses every other way to reach outside a
// window, such as a style, a script or a `begin`.
test "windows that differ in any way share no id, so each keeps to its own links in one page" (
  spores: Spores,
  seed: Int,
  turn_seconds: TurnSeconds?,
  change: Change,
) {
  set_time_limit(120s)
  var other_spores: List<Spore> = spores, other_seed = seed, other_seconds = turn_seconds
  match change {
    :seed(chosen) => other_seed = chosen
    :turn(chosen) => other_seconds = chosen
    :moved(index, spore) => other_spores[index % spores.size] = spore
    :added(spore) => other_spores = spores.first_items(8) + [spore]
    :reversed => other_spores.reverse()
  }

  (one, other) = (draw(spores, seed, turn_seconds), draw(other_spores, other_seed, other_seconds))
  if other_spores == spores and other_seed == seed and other_seconds == turn_seconds {
    expect one == other
  } else {
    expect_to_keep_apart(one, other)
  }
}

fn expect_to_keep_apart(one: Str, other: Str) {
  for picture in [one, other] {
    _ = Scene(picture)
    expect_links_to_lead_somewhere(picture)
  }

  expect Set.of(ids_in(one)).intersection(Set.of(ids_in(other))).is_empty()
}

test "windows share no id if they differ only in where a digit is, or by a --turn of usual length" {
  (spore, other) = (Spore { x: 1, y: 11 }, Spore { x: 11, y: 1 })
  expect_to_keep_apart(draw([spore], 1), draw([other], 1))
  expect_to_keep_apart(draw([spore], 1, 11), draw([spore], 111))
  expect_to_keep_apart(draw([spore], 1), draw([spore], 1, Ring(spore).seconds))
}

test "the description lists every spore" {
  (first, second) = (Spore { x: 20_000, y: 10_500 }, Spore { x: 1, y: 34_000 })
  expect draw([first], 1).contains("pitch, from a spore at 20,10.5.</desc>")
  expect draw([first, second], 1).contains("from spores at 20,10.5 and then 0.001,34.</desc>")
}
