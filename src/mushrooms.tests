// These play the finished SVG, and compare what's on show with the model.
import ./model { Place, apart }
import ./player { Track, of_class, track }
import ./scene { Scene }
import ./schedule { Spores, TurnSeconds }
import ./spore { Spore }
import ./window

// An element that's on show for one run after another.
data Actor { visibility: Track, motion: Track }

// Returns the shares of the loop at which it comes or goes.
fn Actor.changes(self) -> List<F64> { copy @visibility.times[1..@visibility.times.size - 1] }

// One turn, which lasts from one share of the loop until another.
data Replay { spore: Spore, from: F64, until: F64, radius: Track, actors: List<Actor> }

fn replays(spores: Spores, turn_seconds: TurnSeconds? = none) -> List<Replay> {
  (picture, starts) = (window.draw(spores, 1, turn_seconds), model.starts(spores, turn_seconds))
  rings = of_class(picture, "ring").map(line => track(line, "r"))
  everyone = of_class(picture, "mushroom")
    .map(line => Actor { visibility: track(line, "visibility"), motion: track(line, "transform") })

  List.filled_by(spores.size, i => {
    (from, until) = (starts[i] / rings[i].seconds, starts[i + 1] / rings[i].seconds)
    Replay { spore: spores[i], from, until, radius: rings[i], actors: everyone }
  })
}

fn Actor.place(self, progress: F64) -> Place {
  found = @motion.at(progress)
  Place { x: found[0], y: found[1] }
}

fn Replay.on_show(self, progress: F64) -> List<Place> {
  @actors.filter_map(one => if one.visibility.is_visible(progress) {
    one.place(progress)
  } else {
    none
  })
}

// Looks at every step of every mushroom: at its start, and at three moments on the way.
fn Replay.expect_on_ring_and_chalk(self) {
  center = model.place_of(@spore)
  for actor in @actors {
    times = actor.motion.times
    for i in 1..times.size {
      if not (@from <= times[i - 1] < @until) { continue }
      for share in [0.0, 0.25, 0.5, 0.75] {
        progress = times[i - 1] + (times[i] - times[i - 1]) * share
        if not actor.visibility.is_visible(progress) { continue }
        place = actor.place(progress)
        expect apart(place, center).is_near(@radius.at(progress)[0], 1)
        expect model.off_chalk(place) <= 1
      }
    }
  }
}

// Looks at 200 moments through the turn, and just before and after each mushroom comes or goes.
fn Replay.expect_every_crossing_taken(self) {
  var moments = List.filled_by(200, i => @from + (@until - @from) * (F64(i) + 0.382) / 200)
  (nudge, blur) = (1.382e-6 * (@until - @from), 1e-8 * (@until - @from))
  changes = @actors.flat_map(actor => actor.changes()).filter(time => @from <= time < @until)
  for time in changes { moments += [time - nudge, time + nudge] }

  for progress in moments {
    // Times are written to about 1e-8 of a turn, so within that of an event the file can't be
    // judged.
    if changes.any(time => time.is_near(progress, blur)) { continue }

    radius = @radius.at(progress)[0]
    var places = @on_show(progress)
    crossings = if radius > 0 { model.crossings(@spore, radius) } else { [] }
    expect places.size == crossings.size

    // Where the ring all but lies along the chalk, a millimeter off it is a hand's span along it.
    for crossing in crossings {
      nearest = places.find_min_by(place => apart(place, crossing)) else panic("they were counted")
      expect apart(places.remove(nearest), crossing) < 200
    }
  }
}

test "every mushroom is on the ring and the chalk, and every crossing has one" (spore: Spore) {
  set_time_limit(120s)
  game = replays([spore])[0]
  game.expect_on_ring_and_chalk()
  game.expect_every_crossing_taken()
}

test "mushrooms and crossings agree for spores on the markings, or a millimeter off them" {
  set_time_limit(120s)
  (x, y) = each(
    (52_500, 34_000),
    (52_501, 34_000),
    (11_000, 34_000),
    (11_001, 34_001),
    (0, 0),
    (1, 1),
    (16_500, 26_688),
    (0, 30_340),
    (52_500, 24_850),
    (105_000, 68_000),
  )
  game = replays([Spore { x, y }])[0]
  game.expect_on_ring_and_chalk()
  game.expect_every_crossing_taken()
}

test "mushrooms and crossings agree in every turn of a match" (spores: Spores) {
  set_time_limit(120s)
  for game in replays(spores) {
    game.expect_on_ring_and_chalk()
    game.expect_every_crossing_taken()
  }
}

test "mushrooms and crossings agree in the ninth turn as in the first, however long the loop" {
  set_time_limit(120s)
  for game in replays(each(model.nine_spores(), List.filled(9, Spore { x: 1, y: 1 }))) {
    game.expect_on_ring_and_chalk()
    game.expect_every_crossing_taken()
  }
}

test "mushrooms and crossings agree in the shortest turns, the longest, and where only some hurry" {
  set_time_limit(120s)
  for game in replays(model.nine_spores(), each(10, 21, 60)) {
    game.expect_on_ring_and_chalk()
    game.expect_every_crossing_taken()
  }
}

test "each mushroom is drawn in its team's color, in front of those that set off before it" {
  spore = Spore.from_seed(each(1..=4))
  (ring, picture) = (Ring(spore), Scene(window.draw([spore], 1)))
  line_up = teams.line_up(ring)
  for mushroom in line_up {
    (from, to) = (ring.radius_at(mushroom.run.from), ring.radius_at(mushroom.run.to))
    radius = from + (to - from) * 0.382
    running =
      line_up.filter(one => ring.radius_at(one.run.from) < radius < ring.radius_at(one.run.to))
    drawn = picture.mushrooms(1 + radius / 6000)
    expect drawn.size == running.size
    order = running.map(one => {
      drawn.find_where(
        ((foot, team)) => team == one.team and one.run.passes(geometry.point(foot.x, foot.y), 1, 1)
      ) else panic("it isn't drawn")
    })

    // The order only shows where two are near enough to touch.
    for j, later in order {
      for earlier in order[..j] {
        expect earlier < later or apart(drawn[earlier].0, drawn[later].0) > 7000
      }
    }
  }

  // Each figure is the color that it's named for.
  for team in Team.all {
    [glow, _stem, cap, ..] = picture.named(team.name) else panic("no {team.name} figure")
    expect picture.team_of(glow, "fill") == team and picture.team_of(cap, "fill") == team
  }
}

test "as painted, a toadstool stands upright with its foot on each crossing" (spore: Spore) {
  set_time_limit(120s)

  // A figure has two paths, its stem and then its cap.
  paths = Scene(window.draw([spore], 1)).named("mushroom").filter(shape => shape.tag() == "path")
  for moment in 0..20 {
    seconds = 1.0382 + 0.7 * F64(moment)
    var crossings = model.crossings(spore, (seconds - 1) * 6000)
    for figure in paths.chunks(2) {
      (stem, cap) = (figure[0], figure[1])
      if stem.strength("fill", seconds) == 0 { continue }
      expect stem.strength("fill", seconds) == 1 and cap.strength("fill", seconds) == 1

      foot = stem.place(0, 0, seconds)
      expect apart(foot, model.place_of(spore)).is_near((seconds - 1) * 6000, 1)
      expect model.off_chalk(foot) <= 1
      nearest = crossings.find_min_by(place => apart(place, foot)) else panic("one too many")
      expect apart(crossings.remove(nearest), foot) < 200

      // The outlines are drawn around that foot, however the figure is rocking.
      (low, high) = (stem.bounds(seconds), cap.bounds(seconds))
      expect foot.y < low.bottom < foot.y + 400 and low.top < foot.y - 1500
      expect ((low.left + low.right) / 2).is_near(foot.x, 100)
      expect low.top < high.bottom < foot.y - 1000 and high.top < low.top
      expect ((high.left + high.right) / 2).is_near(foot.x, 300)
    }

    expect crossings.is_empty()
  }
}

test "a figure and its glow fit in a square of its size, however it rocks" {
  picture = Scene("<svg>{figure(each(Team.all))}</svg>")
  corners = List
    .filled_by(10, i => 0.05 * F64(i))
    .flat_map(seconds => picture.shapes.flat_map(shape => {
      (center, radius) = (shape.center(seconds), shape.number("r", seconds))
      box = if shape.tag() == "path" { shape.bounds(seconds) } else { scene.bounds_of([center]) }
      reach = radius + shape.number("stroke-width", seconds) / 2
      [
        Place { x: box.left - reach, y: box.top - reach },
        Place { x: box.right + reach, y: box.bottom + reach },
      ]
    }))

  all = scene.bounds_of(corners)
  expect all.right - all.left < figure_size and all.bottom - all.top < figure_size
}

// The proofs don't cover this, and a browser ignores an animation whose times go backward.
test "a mushroom's keyframes are in order, even where events tie or nearly do" {
  set_time_limit(120s)
  for spore in model.awkward_spores() {
    game = Ring(spore)
    for mushroom in teams.line_up(game) {
      stops = route(game, mushroom.run)
      for i in 1..stops.size { expect stops[i - 1].radius < stops[i].radius }
    }
  }
}
