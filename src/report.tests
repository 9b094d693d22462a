import ./model
import ./nets
import ./player { of_class }
import ./spore { Spore }

// Works the report out from the model of the pitch, in whole numbers. The colors are those that
// each goal glows in when its spore plays alone.
fn plain_report(spores: Spores, turn_seconds: TurnSeconds? = none) -> Text {
  starts = model.starts(spores, turn_seconds)
  var lines = "", ruby = 0, amber = 0
  for i, spore in spores {
    lines.add("spore {i + 1} at {spore}\n")
    usual = model.usual_seconds(spore).to_int() else panic("it's a whole number")
    (needed, given) = (usual - 1, min(usual, turn_seconds else usual) - 1)
    alone = nets.draw(Schedule([spore]))
    for end in model.ends_that_count(spore) {
      glow = of_class(alone, "{end}-goal")[0]
      colors = ["ruby", "amber"].filter(color => glow.contains("#{color}-"))
      if colors.has("ruby") { ruby += 1 }
      if colors.has("amber") { amber += 1 }

      // The ring grows by 60 mm in a hundredth of a second, times `needed` over `given`.
      squared_gap = model.squared_gap(spore, end) * given.pow(2)
      var hundredths = 0
      while ((60 * hundredths + 30) * needed).pow(2) <= squared_gap { hundredths += 1 }
      time = (starts[i] + 1 + F64(hundredths) / 100).to_fixed(2)
      lines.add("{time} s: {colors.join(" and ")} in the {end} goal, {ruby}-{amber}\n")
    }
  }

  verdict = if ruby == amber { "draw" } else if ruby > amber { "ruby wins" } else { "amber wins" }
  lines + "{verdict} {ruby}-{amber}, loop {model.loop_seconds(spores, turn_seconds)} s\n"
}

test "the report agrees with a plain model" (spores: Spores) {
  set_time_limit(120s)
  expect write(spores) == plain_report(spores)
}

test "the report agrees with the model for spores on the markings, or a millimeter off them" {
  set_time_limit(120s)
  for spores in model.awkward_spores().chunks(9) {
    expect write(copy spores) == plain_report(copy spores)
  }
}

test "the report agrees with the model for turns of any length" (
  spores: Spores,
  turn_seconds: TurnSeconds,
) {
  set_time_limit(120s)
  expect write(spores, turn_seconds) == plain_report(spores, turn_seconds)
}

test "every half of a hundredth rounds up, and a millimeter less rounds down" {
  for hundredth in 0..100 {
    (x, shown) = (60 * hundredth + 30, 101 + hundredth)
    spores: Spores = [Spore { x, y: 34_000 }, Spore { x: x - 1, y: 34_000 }]
    second_start = model.starts(spores)[1]
    [_, half, _, less, _] = write(spores).lines() else panic("each turn has one goal")
    expect half.starts_with("{(F64(shown) / 100).to_fixed(2)} s")
    expect less.starts_with("{(second_start + F64(shown - 1) / 100).to_fixed(2)} s")
  }
}

test "a half rounds up on the way to a post too" {
  // The post is 18 mm along and 24 across, and so 30 away.
  expect write([Spore { x: 104_982, y: 30_316 }]).lines()[1].starts_with("1.01 s")
}

test "a hurried goal's time is rounded as exactly, even where a half falls between millimeters" {
  (x, y, time) =
    each((220, 34_000, "1.02"), (219, 34_000, "1.01"), (76, 30_329, "1.01"), (76, 30_330, "1.00"))
  expect write([Spore { x, y }], 10).lines()[1].starts_with("{time} s")
}
