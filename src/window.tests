import ./geometry { distance, point }
import ./player { attribute, of_class, track, tracks }

test "a browser accepts every animation, and they all loop together" (spore: Spore) {
  for found in tracks(draw(spore, 1)) {
    // The mushrooms' gait has a short loop of its own, which has to close.
    is_gait = found.seconds == 0.5 and found.values.first() == found.values.last()
    expect is_gait or found.seconds == F64(Ring(spore).seconds)
    expect found.times.size == found.values.size
    expect found.times.first() == 0.0 and found.times.last() == 1.0
    for i in 1..found.times.size { expect found.times[i - 1] <= found.times[i] }
  }
}

test "the ring widens steadily from the spore until it's past every corner" (spore: Spore) {
  [circle] = of_class(draw(spore, 1), "ring") else panic("there's one ring")
  expect attribute(circle, "cx") == "{spore.x}" and attribute(circle, "cy") == "{spore.y}"

  radius = track(circle, "r")
  for tenth in 0..=10 * Ring(spore).seconds {
    seconds = F64(tenth) / 10
    expect radius.at(seconds / radius.seconds)[0].is_near(max(seconds - 1, 0) * 6000, 0.01)
  }

  for corner in [
    point(-5000, -5000),
    point(110_000, -5000),
    point(-5000, 73_000),
    point(110_000, 73_000),
  ] {
    expect radius.at(1)[0] > distance(corner, spore.place()) + 15_000
  }
}

test "the loop's last frame is its first" (spore: Spore, seed: Int) {
  picture = draw(spore, seed)
  for found in tracks(picture) {
    if found.name is "fill" | "opacity" | "visibility" {
      expect found.values.first() == found.values.last()
    }
  }

  // Whatever moves or grows is hidden at both ends. The ring and its wakes get there by leaving the
  // window, which other tests check.
  for line in picture.lines() {
    if tracks(line).any(found => found.values.first() != found.values.last()) {
      is_hidden = tracks(line)
        .any(found => found.name is "opacity" | "visibility" and found.values[0] is "0" | "hidden")
      expect is_hidden or line.contains("class=\"ring\"") or line.contains("class=\"wake\"")
    }
  }
}

test "everything that the picture refers to is in it, once" (spore: Spore) {
  picture = draw(spore, 1)
  var ids = Set<Text>()
  for (opening, closing) in [("href=\"#", "\""), ("url(#", ")")] {
    for rest in picture.split_text(opening).list()[1..] { ids.add(rest.cut_text(closing).0) }
  }

  expect ids.has("ruby") and ids.has("gleam")
  for id in ids { expect picture.count(" id=\"{id}\"") == 1 }
}
