import ./player { attribute, numbers, of_class, track }
import ./spore { Spore }

fn lightness(color: Str) -> F64 { (colors.parse(color) else panic("not a color")).to_oklab().0 }

test "each pane is at its brightest while the ring is on it" (spore: Spore, seed: Int) {
  for pane in of_class(draw(Ring(spore), seed), "pane") {
    corners =
      attribute(pane, "d").trim_prefix("M").trim_suffix("Z").split(' ').map(pair => numbers(pair))
    passes = corners.map(at => 1 + (at[0] - F64(spore.x)).hypot(at[1] - F64(spore.y)) / 6000)

    fill = track(pane, "fill")
    peak = fill.values.find_max_by(color => lightness(color)) else panic("no colors")
    expect lightness(fill.values[peak]) > lightness(attribute(pane, "fill")) + 0.2
    expect passes.any(seconds => seconds <= fill.times[peak] * fill.seconds + 0.001)
    expect passes.any(seconds => seconds >= fill.times[peak] * fill.seconds - 0.001)

    // It doesn't stir before the ring gets there.
    expect fill.values[..2].all(color => color == attribute(pane, "fill"))
    expect passes.any(seconds => seconds <= fill.times[1] * fill.seconds + 0.001)
  }
}

test "there are many greens, and nothing but greens" (seed: Int) {
  fills =
    of_class(draw(Ring(Spore { x: 0, y: 0 }), seed), "pane").map(pane => attribute(pane, "fill"))
  expect Set.of(fills).size > 200
  for fill in fills {
    color = colors.parse(fill) else panic("not a color")
    expect color.green() > color.red() and color.green() > color.blue()
  }
}

// Returns the ring's radius when a pane starts to brighten. `corners` pick the pane out.
fn waking_radius(spore: Spore, corners: [Text]) -> F64 {
  panes = of_class(draw(Ring(spore), 1), "pane")
  [pane] = panes.filter(line => corners.all(corner => line.contains(corner))) else panic("not one")
  fill = track(pane, "fill")
  (fill.times[1] * fill.seconds - 1) * 6000
}

test "the pane that the spore lands in starts to brighten at once" {
  diamond: List<Text> = ["5500,16720", "11000,16720", "8250,19600"]
  expect waking_radius(Spore { x: 8250, y: 16_720 }, diamond).is_near(0, 1)
}
