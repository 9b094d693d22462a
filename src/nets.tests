import ./model { Place, time_of_goal }
import ./player { lightness, of_class, track }
import ./scene { Bounds, Scene }
import ./schedule { Spores, TurnSeconds }
import ./spore { Spore }
import ./window

test "a goal is dark until the ring gets between its posts, and then glows" (
  spore: Spore,
  end: End,
) {
  scored = time_of_goal(spore, end.name)
  opacity = track(of_class(window.draw([spore], 1), "{end.name}-goal")[0], "opacity")
  for hundredth in 0..=100 {
    expect opacity.at((scored - 0.001) * F64(hundredth) / 100 / opacity.seconds) == [0.0]
  }

  expect opacity.at((scored + 0.001) / opacity.seconds)[0] > 0
  expect opacity.at((scored + 0.2) / opacity.seconds) == [1.0]
  expect opacity.at((scored + 1) / opacity.seconds) == [1.0]
  expect opacity.at(1 - 1.5 / opacity.seconds) == [1.0]
}

fn expect_to_glow_until_the_turn_ends(spore: Spore, end: End, turn_seconds: TurnSeconds) {
  (scored, over) = (time_of_goal(spore, end.name, turn_seconds), F64(turn_seconds))
  glow = of_class(window.draw([spore], 1, turn_seconds), "{end.name}-goal")[0]
  opacity = track(glow, "opacity")
  expect opacity.at((scored - 1e-6) / over) == [0.0] and opacity.at((scored + 1e-6) / over)[0] > 0
  for seconds in [scored + 0.2, (scored + over - 1) / 2, over - 1.2] {
    expect opacity.at(seconds / over) == [1.0]
  }

  expect opacity.at(1 - 1.1 / over)[0] < 1 and 0 < opacity.at(1 - 0.01 / over)[0] < 0.01
}

test "in a turn of any length, a goal glows until the last second or so" (
  spore: Spore,
  end: End,
  turn_seconds: TurnSeconds,
) {
  expect_to_glow_until_the_turn_ends(spore, end, turn_seconds)
}

test "even the latest goal glows until the last second or so, in the shortest turn and the longest" {
  spore = Spore { x: 0, y: each(0, 30_340, 34_000) }
  expect_to_glow_until_the_turn_ends(spore, :right, each(10, 60))
}

// Returns the part of an end's net that lies between two heights.
fn net_of(end: End, top: F64, bottom: F64) -> Bounds {
  left = if end is :left { -3400.0 } else { 105_000.0 }
  Bounds { left, right: left + 3400, top, bottom }
}

test "as painted, each net stands behind its posts" {
  (end, picture) = (each(End.all), Scene(window.draw([Spore.from_seed(1)], 1)))
  nets = picture.shapes
    .filter(shape => shape.tag() != "circle" and not (shape.get("d", 0) else "").contains("A"))
    .filter(shape => shape.bounds(0) == net_of(end, 30_340, 37_660))

  // They're the glass, the mesh and the frame.
  expect nets.map(shape => shape.tag()) == ["rect", "path", "rect"]
  expect nets[0].strength("fill", 0) == 1 and nets[1..].all(net => net.strength("stroke", 0) == 1)
}

// Judges the glow by the painted mushrooms alone.
fn expect_each_half_in_its_scorers_color(spore: Spore, end: End) {
  picture = Scene(window.draw([spore], 1))
  scored = time_of_goal(spore, end.name)
  line = if end is :left { 0.0 } else { 105_000.0 }

  // Of two that burst out a millimeter inside a post, one is past it within this microsecond.
  is_shared = 30_340 < spore.y < 37_660
  slack = if is_shared { 100.0 } else { 0.0 }
  scorers = picture.mushrooms(scored + 1e-6)
    .filter(((foot, _)) => foot.x == line and 30_340 - slack < foot.y < 37_660 + slack)
    .sorted_by(((foot, _)) => foot.y)
  expect scorers.size == if is_shared { 2 } else { 1 }

  glow = picture.named("{end.name}-goal")
  expect glow.all(shape => shape.strength("fill", scored - 0.001) == 0)

  later = scored + 0.2
  for (net, team) in [
    (net_of(end, 30_340, 34_000), scorers[0].1),
    (net_of(end, 34_000, 37_660), scorers[scorers.size - 1].1),
  ] {
    half = glow.filter(shape => (shape.bounds(later).top < 33_000) == (net.top < 33_000))
    expect half.any(shape => shape.bounds(later) == net and shape.strength("fill", later) == 1)
    expect half.all(shape => picture.team_of(shape, "fill") == team)
    expect half.all(shape => shape.place(0, 0, later) == Place { x: line, y: 34_000 })
  }
}

test "as painted, each half of a goal glows in the color of the mushroom that lit it" (
  spore: Spore,
) {
  for end in End.all { expect_each_half_in_its_scorers_color(spore, end) }
}

test "each half glows in its scorer's color in a shared goal, and after a first touch at a post" {
  spore = Spore { x: each(0, 11_000, 70_000), y: each(30_339, 30_340, 30_341, 34_000, 37_660) }
  for end in End.all { expect_each_half_in_its_scorers_color(spore, end) }
}

test "as painted, a ruby glow mixes no red into the grass, and is paler than a ruby cap" {
  glow = Scene(window.draw([Spore.from_seed(12)], 1)).named("ruby-blaze")
  lit = glow.filter(shape => shape.is_named("left-goal"))
  expect lit.size == 4
  for shape in lit {
    color = shape.get("fill", 8) else panic("it has no color")
    expect color.starts_with("#") and shape.strength("fill", 8) == 1
    expect lightness(color) > lightness(palette.tones(:ruby).body) + 0.12
  }
}

fn expect_a_football_for_each_goal_that_counts(spores: Spores, turn_seconds: TurnSeconds? = none) {
  picture = Scene(window.draw(spores, 1, turn_seconds))
  starts = model.starts(spores, turn_seconds)
  pieces = picture.named("football")
  for end in End.all {
    net = net_of(end, 30_340, 37_660)
    in_net = pieces.filter(piece => {
      Bounds { left, top, right, bottom } = piece.bounds(0)
      net.left <= left and right <= net.right and net.top <= top and bottom <= net.bottom
    })

    balls = in_net.filter(piece => piece.get("fill", 0) == "#f1edda")
    glows = picture.named("{end.name}-goal")
    expect balls.all(ball => ball.bounds(0).bottom - ball.bounds(0).top > 2500)

    for i, spore in spores {
      counts = spores.size > 1 and model.ends_that_count(spore).has(end.name)
      (scored, over) = (starts[i] + time_of_goal(spore, end.name, turn_seconds), starts[i + 1])

      // Times are written to within a microsecond, so the turn before has faded by then.
      for seconds in [starts[i] + 1e-6, scored - 0.001, scored + 0.05, scored + 1, over - 0.5] {
        glow = glows.map(shape => shape.strength("fill", seconds)).max_by(strength => strength)
        shown = balls.map(ball => ball.strength("fill", seconds)).filter(strength => strength > 0)
        expect shown.size == if counts and seconds > scored { 1 } else { 0 }
        expect shown.all(strength => strength == glow)
      }
    }
  }
}

test "as painted, a football shows in the net of a goal that counts, while it glows" (
  spores: Spores,
) {
  set_time_limit(120s)
  expect_a_football_for_each_goal_that_counts(spores)
}

test "each goal that counts has its football in a match of nine, even when both count" {
  expect_a_football_for_each_goal_that_counts(model.nine_spores())
}

test "each goal that counts has its football in turns that hurry, and in turns that rest" {
  expect_a_football_for_each_goal_that_counts(model.nine_spores(), each(10, 21, 60))
}

test "a window of one spore has no football" (spore: Spore, turn_seconds: TurnSeconds) {
  expect of_class(window.draw([spore], 1, turn_seconds), "football").is_empty()
  expect of_class(window.draw([spore], 1), "football").is_empty()
}
