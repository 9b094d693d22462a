import ./player { attribute, numbers, of_class, track }
import ./spore { Spore }

fn lightness(color: Str) -> F64 { (colors.parse(color) else panic("not a color")).to_oklab().0 }

test "each pane is at its brightest while the ring is on it" (spore: Spore, seed: Int) {
  for pane in of_class(draw(Ring(spore), seed), "pane") {
    corners =
      attribute(pane, "d").trim_prefix("M").trim_suffix("Z").split(' ').map(pair => numbers(pair))
    passes = corners.map(at => 1 + (at[0] - F64(spore.x)).hypot(at[1] - F64(spore.y)) / 6000)

    fill = track(pane, "fill")
    peak = fill.values.find_max_by(color => lightness(color)) else panic("no colors")
    expect lightness(fill.values[peak]) > lightness(attribute(pane, "fill")) + 0.2
    expect passes.any(seconds => seconds <= fill.times[peak] * fill.seconds + 0.001)
    expect passes.any(seconds => seconds >= fill.times[peak] * fill.seconds - 0.001)

    // It doesn't stir before the ring gets there.
    expect fill.values[..2].all(color => color == attribute(pane, "fill"))
    expect passes.any(seconds => seconds <= fill.times[1] * fill.seconds + 0.001)
  }
}

test "there are many greens, and nothing but greens" (seed: Int) {
  fills =
    of_class(draw(Ring(Spore { x: 0, y: 0 }), seed), "pane").map(pane => attribute(pane, "fill"))
  expect Set.of(fills).size > 200
  for fill in fills {
    color = colors.parse(fill) else panic("not a color")
    expect color.green() > color.red() and color.green() > color.blue()
  }
}
