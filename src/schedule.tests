// Plays matches, and compares each turn with its spore's window alone, which other files test.
import ./model { apart }
import ./player { Track, attribute, of_class, tracks, unprefixed }
import ./scene { Scene, Shape }
import ./window

test "each turn lasts as long as its spore's loop alone, and the next starts as it ends" {
  plan = Schedule([Spore { x: 20_000, y: 10_000 }, Spore { x: 11_000, y: 34_000 }])
  expect plan.turns.map(turn => (turn.number, turn.start)) == [(1, 0), (2, 22)]
  expect plan.seconds == 44 + 3
}

// Returns each stroke of a ring that touches the grass.
fn rings_on_grass(picture: Scene, seconds: F64) -> List<Shape> {
  picture.named("ring").filter(thread => {
    (center, radius) = (thread.center(seconds), thread.number("r", seconds))
    farthest =
      (max(center.x, 105_000 - center.x) + 5000).hypot(max(center.y, 68_000 - center.y) + 5000)
    radius > 0 and radius - thread.number("stroke-width", seconds) / 2 < farthest
  })
}

// Returns all that comes and goes in a turn and is on show, but for the trails and the panes.
fn on_show(picture: Scene, seconds: F64) -> List<Shape> {
  kinds = ["mushroom", "flash", "puff", "left-goal", "right-goal"]
  rings_on_grass(picture, seconds) + picture.shapes.filter(shape => {
    (shape.is_spore() or kinds.any(kind => shape.is_named(kind)))
      and shape.strength("fill", seconds) > 0
  })
}

fn expect_turn_to_look_as_alone(picture: Scene, spore: Spore, start: F64, moments: [F64]) {
  alone = Scene(unprefixed(window.draw([spore], 1)))
  for moment in moments {
    later = start + moment
    (shapes, expected) = (on_show(picture, later), on_show(alone, moment))
    expect shapes.size == expected.size
    for i, shape in shapes {
      same = expected[i]
      expect shape.get("d", 0) == same.get("d", 0) and shape.get("fill", 0) == same.get("fill", 0)
      expect shape.get("stroke", 0) == same.get("stroke", 0)
      expect shape.strength("fill", later).is_near(same.strength("fill", moment), 0.01)
      expect shape.number("r", later).is_near(same.number("r", moment), 0.01)
      expect apart(shape.center(later), same.center(moment)) < 1
      expect apart(shape.place(1000, 0, later), same.place(1000, 0, moment)) < 1
    }
  }
}

test "as painted, a turn looks as its spore's window does alone, and shows nothing of another" (
  first: Spore,
  second: Spore,
) {
  set_time_limit(120s)
  spores: Spores = [first, second]
  (picture, starts) = (Scene(unprefixed(window.draw(spores, 1))), model.starts(spores))
  for i, spore in spores {
    moments = [0.0382, 6.382, starts[i + 1] - starts[i] - 0.382]
    expect_turn_to_look_as_alone(picture, spore, starts[i], moments)
  }
}

test "all through a match of nine, each turn looks as its spore's window does alone" {
  set_time_limit(120s)
  spores = model.nine_spores()
  (picture, starts) = (Scene(unprefixed(window.draw(spores, 1))), model.starts(spores))
  for i, spore in spores {
    length = starts[i + 1] - starts[i]
    moments = [0.001, 0.03, 0.11, 0.23, 0.41, 0.62, 0.83, 0.97, 0.999].map(share => share * length)
    expect_turn_to_look_as_alone(picture, spore, starts[i], moments)
  }
}

test "no ring but its own is on the grass in a turn, and none as the next spore wakes" {
  spores = model.nine_spores()
  turn_seconds: TurnSeconds? = each(none, 10, 21, 60)
  picture = Scene(window.draw(spores, 1, turn_seconds))
  starts = model.starts(spores, turn_seconds)
  for i, spore in spores {
    expect rings_on_grass(picture, starts[i]).is_empty()
    expect rings_on_grass(picture, starts[i + 1] - 0.001).is_empty()
    for hundredth in 1..100 {
      seconds = starts[i] + (starts[i + 1] - starts[i]) * F64(hundredth) / 100
      for thread in rings_on_grass(picture, seconds) {
        expect thread.center(seconds) == model.place_of(spore)
      }
    }
  }
}

// Returns the shapes that a window of one spore has too, but for the panes.
fn without_trimmings(picture: Scene) -> List<Shape> {
  others = ["pane", "scoreboard", "full-time", "football"]
  picture.shapes.filter(shape => not others.any(name => shape.is_named(name)))
}

// Counts the shapes that a browser has to paint, even if they turn out clear or out of view.
fn painting_at(shapes: [Shape], seconds: F64) -> Int {
  shapes.count(shape => ["fill", "stroke"].any(paint => shape.strength(paint, seconds) > 0))
}

// In every frame, a browser works on each animation and each copy of a shape, hidden or not. A turn
// may add a few of its own, for its ring, spore, trails, goals and lamp. The turns may also need
// a few more actors between them than any does alone, however many turns there are.
fn expect_little_more_work_than_alone(spores: Spores, turn_seconds: TurnSeconds?) {
  picture = window.draw(spores, 1, turn_seconds)
  windows = spores.map(spore => window.draw([spore], 1, turn_seconds))
  expect windows.any(
    alone => picture.count("<animate") <= alone.count("<animate") + 50 + 15 * spores.size
  )

  (shapes, starts) = (without_trimmings(Scene(picture)), model.starts(spores, turn_seconds))
  each_alone = windows.map(alone => without_trimmings(Scene(alone)))
  expect each_alone.any(alone => shapes.size <= alone.size + 160 + 22 * spores.size)
  for i, alone in each_alone {
    expect painting_at(shapes, starts[i] + 6.382) == painting_at(alone, 6.382)
  }
}

test "a match gives a browser little more to do than one of its spores does alone" (
  spores: Spores,
  turn_seconds: TurnSeconds?,
) {
  set_time_limit(120s)
  expect_little_more_work_than_alone(spores, turn_seconds)
}

test "a match of nine gives a browser little more to do than one spore" {
  expect_little_more_work_than_alone(model.nine_spores(), each(none, 10, 60))
}

// Returns a track's keyframes, in seconds, without those that it rests at before and after.
fn keyframes(found: Track, start: F64 = 0) -> List<(F64, Text)> {
  List.filled_by(found.times.size - 2, i => {
    (start + found.times[i + 1] * found.seconds, found.values[i + 1])
  })
}

fn expect_same(found: [(F64, Text)], expected: [(F64, Text)]) {
  expect found.map(frame => frame.1) == expected.map(frame => frame.1)
  for i, frame in found { expect frame.0.is_near(expected[i].0, 1e-6) }
}

test "the glass is cut once, and each ring lights it as it would alone" {
  (spores, seed) = (model.nine_spores(), each(1, 54))
  (panes, starts) = (of_class(window.draw(spores, seed), "pane"), model.starts(spores))
  windows = spores.map(spore => of_class(window.draw([spore], seed), "pane"))
  expect windows.all(alone => alone.size == panes.size)
  for i, pane in panes {
    var expected = List<(F64, Text)>()
    for turn, alone in windows {
      expect attribute(pane, "d") == attribute(alone[i], "d")
      expected += tracks(alone[i]).flat_map(fill => keyframes(fill, starts[turn]))
    }

    expect_same(tracks(pane).flat_map(fill => keyframes(fill)), expected)
  }
}

// Returns each trail's outline and the gradient that colors it.
fn trails(picture: Scene) -> List<(Text?, Frozen<scene.Element>)> {
  picture.trails().map(shape => {
    paint = shape.get("stroke", 0) else panic("a trail is a stroke")
    (shape.get("d", 0), picture.by_id[paint.trim_prefix("url(#").trim_suffix(")")])
  })
}

test "each turn's trails follow its own ring" {
  spores = model.nine_spores()
  (found, starts) = (trails(Scene(window.draw(spores, 1))), model.starts(spores))
  expect found.size == 18
  for turn, spore in spores {
    for team, (outline, wake) in trails(Scene(window.draw([spore], 1))) {
      (painted, gradient) = found[2 * turn + team]
      expect painted == outline and gradient.children == wake.children
      expect ["cx", "cy"].all(name => gradient.get(name, 0) == wake.get(name, 0))
      for i, growth in wake.tracks {
        expect_same(keyframes(gradient.tracks[i]), keyframes(growth, starts[turn]))
      }
    }
  }
}

test "each turn's ring and trails are painted for as long as that ring grows, and no longer" {
  spores = model.nine_spores()
  turn_seconds: TurnSeconds? = each(none, 10, 21, 60)
  (picture, starts) =
    (Scene(window.draw(spores, 1, turn_seconds)), model.starts(spores, turn_seconds))
  threads = picture.named("ring").chunks(4).list()
  wakes = picture.trails()
  for i, spore in spores {
    (landed, grown) = (starts[i] + 1, min(starts[i] + model.usual_seconds(spore), starts[i + 1]))
    for shape in threads[i] + wakes[2 * i..2 * i + 2] {
      expect [landed + 1e-6, (landed + grown) / 2, grown - 1e-6].all(
        seconds => shape.strength("stroke", seconds) > 0
      )
      expect [0.0, landed - 1e-6, grown + 1e-6].all(
        seconds => shape.strength("stroke", seconds) == 0
      )
    }
  }
}

test "in a turn of any length, the spore lands in a second, and then all of the play has one pace" (
  spore: Spore,
  turn_seconds: TurnSeconds,
) {
  (found, usual) = (play(window.draw([spore], 1, turn_seconds)), play(window.draw([spore], 1)))
  haste = model.haste(spore, turn_seconds)
  expect found.size == usual.size
  for i, same in usual {
    expected = keyframes(same).map(((time, value)) => (min(time, 1 + (time - 1) / haste), value))
    expect_same(keyframes(found[i]), expected)
  }
}

// Returns all the tracks of one spore's window, but for the goals' glow and the mushrooms' gait.
fn play(picture: Str) -> List<Track> {
  picture.lines()
    .filter(line => not line.contains("-goal\""))
    .flat_map(line => tracks(line))
    .filter(found => found.transform != "rotate")
}

test "a chosen length changes nothing in a window but its times" (
  spores: Spores,
  seed: Int,
  turn_seconds: TurnSeconds,
) {
  set_time_limit(120s)
  expect untimed(window.draw(spores, seed, turn_seconds)) == untimed(window.draw(spores, seed))
}

fn untimed(picture: Str) -> List<Text> {
  var parts = List<Text>(), is_time = false
  for part in unprefixed(picture).split('"') {
    if not is_time { parts.push(part) }
    is_time = part is " keyTimes=" | " dur="
  }

  parts
}

test "choosing the length that a turn has anyway changes only the ids" (spore: Spore, seed: Int) {
  expect unprefixed(window.draw([spore, spore], seed, Ring(spore).seconds))
    == unprefixed(window.draw([spore, spore], seed))
}
