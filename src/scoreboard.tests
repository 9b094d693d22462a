// These read the scoreboard as it's painted, by the shapes of its numerals.
import ./model
import ./report
import ./scene { Bounds, Scene, Shape }
import ./schedule { Spores, TurnSeconds }
import ./sheets
import ./spore { Spore }
import ./window

// Each digit is five rows of three. A 1 is so narrow that it fills its own bounds.
const glyphs: List<Text> = [
  "### #.# #.# #.# ###",
  "### ### ### ### ###",
  "### ..# ### #.. ###",
  "### ..# ### ..# ###",
  "#.# #.# ### ..# ..#",
  "### #.. ### ..# ###",
  "### #.. ### #.# ###",
  "### ..# ..# ..# ..#",
  "### #.# ### #.# ###",
  "### #.# ### ..# ###",
]

fn read_number(shape: Shape) -> Text {
  outline = shape.get("d", 0) else panic("it isn't a path")
  bars = outline.split('M').list()[1..].map(bar => sheets.outlined(bar).bounds)

  // A digit is a group of bars with a clear gap on each side.
  var groups = List<List<Bounds>>()
  for bar in bars.sorted_by(one => one.left) {
    if edit groups.last() is some(group) and group.any(other => bar.left < other.right + 300) {
      group.push(bar)
    } else {
      groups.push([bar])
    }
  }

  groups.map(group => "{read_digit(group)}").join("")
}

fn read_digit(bars: [Bounds]) -> Int {
  Bounds { left, top, right, bottom } = scene.bounds_of(bars.flat_map(bar => [
    model.Place { x: bar.left, y: bar.top },
    model.Place { x: bar.right, y: bar.bottom },
  ]))
  rows = [0.05, 0.28, 0.5, 0.72, 0.95].map(
    down => [0.1, 0.5, 0.9]
      .map(along => {
        (x, y) = (left + (right - left) * along, top + (bottom - top) * down)
        if bars.any(bar => bar.left < x < bar.right and bar.top < y < bar.bottom) {
          "#"
        } else {
          "."
        }
      })
      .join("")
  )
  glyphs.find(rows.join(" ")) else panic("{rows} isn't a digit")
}

// Returns each score that's on show, left number first, and how strongly it's painted.
fn scores_at(numbers: [Shape], seconds: F64) -> List<(Text, F64)> {
  showing = numbers.filter(shape => shape.strength("fill", seconds) > 0)
  showing.chunks(2).map(pair => {
    expect pair[0].bounds(seconds).right < 52_500 and pair[1].bounds(seconds).left > 52_500
    ("{read_number(pair[0])}-{read_number(pair[1])}", pair[0].strength("fill", seconds))
  })
}

// Returns the exact time of each goal that counts, and the score that the report gives after it.
fn reported(spores: Spores, turn_seconds: TurnSeconds?) -> List<(F64, Text)> {
  var times = List<F64>()
  for i, spore in spores {
    start = model.starts(spores, turn_seconds)[i]
    for end in model.ends_that_count(spore) {
      times.push(start + model.time_of_goal(spore, end, turn_seconds))
    }
  }

  lines =
    report.write(spores, turn_seconds).lines().filter_map(line => "{try line.cut_text("goal, ").1}")
  expect lines.size == times.size
  List.filled_by(times.size, i => (times[i], lines[i]))
}

fn expect_to_follow_the_report(spores: Spores, turn_seconds: TurnSeconds? = none) {
  numbers = Scene(window.draw(spores, 1, turn_seconds)).named("score")
  (goals_so_far, end) = (reported(spores, turn_seconds), model.loop_seconds(spores, turn_seconds))
  var moments = List.filled_by(20, i => (end - 1) * (F64(i) + 0.382) / 20) + [0.0, end - 1.001]
  for (time, _) in goals_so_far { moments += [time - 1e-6, time + 1e-6] }
  for seconds in moments {
    latest = goals_so_far.last_where(((time, _)) => time <= seconds)?.1 else "0-0"
    expect scores_at(numbers, seconds) == [(latest, 1.0)]
  }

  // In the last second the final score fades out, and 0-0 fades in.
  [(going, half)] = scores_at(numbers, end - 0.75) else panic("one score at a time")
  expect going == goals_so_far[goals_so_far.size - 1].1 and half.is_near(0.5, 0.001)
  [(coming, nearly)] = scores_at(numbers, end - 0.001) else panic("one score at a time")
  expect coming == "0-0" and 0.99 < nearly < 1
}

test "the scoreboard shows just the goals that have counted so far, as the report does" (
  first: Spore,
  others: Spores,
) {
  set_time_limit(120s)
  expect_to_follow_the_report([first] + others.first_items(8))
}

const kickoff = Spore { x: 52_500, y: 34_000 }

test "the scoreboard follows the report through ties, a goal as the spore lands and scores to 18" {
  set_time_limit(120s)
  expect_to_follow_the_report(
    each(
      model.nine_spores(),
      List.filled(9, kickoff),
      [Spore { x: 0, y: 34_000 }] + List.filled(8, kickoff),
    )
  )
}

test "the scoreboard follows the report in turns that hurry, and in turns that rest" {
  set_time_limit(120s)
  expect_to_follow_the_report(model.nine_spores(), each(10, 21, 60))
}

test "each number is on its team's glass, and is 20 pixels tall in a window of 800" {
  picture = Scene(window.draw(List.filled(9, kickoff), 1))
  plaques = picture.named("scoreboard").filter(shape => picture.team_of(shape, "fill") is not none)
  for pair in picture.named("score").chunks(2) {
    for (number, team) in [(pair[0], Team.ruby), (pair[1], Team.amber)] {
      inner = number.bounds(0)
      expect (inner.bottom - inner.top) * 800 / 125_000 >= 20
      expect plaques.any(glass => {
        outer = glass.bounds(0)
        picture.team_of(glass, "fill") == team
          and outer.left + 300 < inner.left
          and inner.right < outer.right - 300
          and outer.top + 300 < inner.top
          and inner.bottom < outer.bottom - 300
      })
    }
  }
}

test "the scoreboard is in view, and clear of the chalk and of a mushroom on the touchline" {
  picture = Scene(window.draw(List.filled(9, Spore { x: 52_500, y: 0 }), 1))
  figures_on_show = picture.named("mushroom")
    .filter(shape => shape.tag() == "path" and shape.strength("fill", 3) > 0)

  // This is the highest that a cap's lead gets as it rocks.
  highest = List
      .filled_by(10, i => 3 + 0.05 * F64(i))
      .flat_map(seconds => figures_on_show.map(shape => shape.bounds(seconds).top - 115))
      .min_by(top => top)
    else panic("no mushrooms")
  expect highest < -4250
  for shape in picture.named("scoreboard") {
    half_lead = shape.number("stroke-width", 0) / 2
    expect shape.bounds(0).top - half_lead >= -10_000
    expect shape.bounds(0).bottom + half_lead < highest
  }

  // Only the mushrooms are painted after it, so nothing covers it either.
  first = picture.shapes.find_where(shape => shape.is_named("scoreboard")) else panic("no board")
  expect picture.shapes[first..].all(
    shape => shape.is_named("scoreboard") or shape.is_named("mushroom")
  )
}

test "there's a row of lamps, one for each spore, and only this turn's is lit" {
  spores: Spores = copy model.nine_spores()[..each(2, 3, 9)]
  turn_seconds: TurnSeconds? = each(none, 10, 60)
  picture = Scene(window.draw(spores, 1, turn_seconds))
  starts = model.starts(spores, turn_seconds)
  lights = picture.named("lamp").filter(shape => shape.get("fill", 0) == "#fffbe0")
  expect lights.size == spores.size
  for i in 1..lights.size {
    (before, after) = (lights[i - 1].bounds(0), lights[i].bounds(0))
    expect before.right < after.left and before.top == after.top
  }

  for turn in 0..spores.size {
    for seconds in [starts[turn] + 1e-6, starts[turn] + 8, starts[turn + 1] - 1e-6] {
      for i, light in lights {
        expect light.strength("fill", seconds) == if i == turn { 1 } else { 0 }
      }
    }
  }

  // None is lit at full time, until the first fades in with the 0-0.
  whistle = starts[spores.size]
  for seconds in [whistle + 1e-6, whistle + 2.4] {
    expect lights.all(light => light.strength("fill", seconds) == 0)
  }

  expect lights[0].strength("fill", whistle + 2.999) > 0.99 and lights[0].strength("fill", 0) == 1
}

test "a window of one spore has no scoreboard" (spore: Spore) {
  expect not window.draw([spore], 1).contains("score")
}
