import ./model { Place, apart }
import ./player { Track, attribute, lightness, of_class, track, tracks }
import ./sheets { Band }
import ./spore { Spore }
import ./window

fn radius_at_key(fill: Track, index: Int) -> F64 { (fill.times[index] * fill.seconds - 1) * 6000 }

// Returns the ring's radius when a pane starts to brighten.
fn waking_radius(fill: Track) -> F64 {
  lit = fill.values.find_where(color => color != fill.values[0]) else panic("it never lights")
  radius_at_key(fill, lit - 1)
}

fn brightest_radius(fill: Track) -> F64 {
  radius_at_key(fill, fill.values.find_max_by(color => lightness(color)) else panic("no colors"))
}

// Green that's narrower than this may count or not.
const sliver: F64 = 100

fn expect_light_to_keep_to_what_shows(spore: Spore, seed: Int) {
  center = model.place_of(spore)
  for pane in sheets.panes(window.draw([spore], seed)) {
    fill = pane.fill else {
      expect not pane.shows_in(Band { center }, sliver)
      continue
    }

    // Wherever the ring is, the green under it has begun to brighten. Outlines are rounded to the
    // millimeter.
    woken = waking_radius(fill)
    expect not pane.shows_in(Band { center, far: woken - 1 }, sliver)
    expect pane.shows_in(Band { center, far: woken + 100 }, 0)

    // If it's brightest halfway, this is where its green ends.
    left = 2 * brightest_radius(fill) - woken
    expect not pane.shows_in(Band { center, near: left + 1 }, sliver)
    expect pane.shows_in(Band { center, near: left - 100 }, 0)
  }
}

test "a pane wakes as the ring reaches the green that shows of it, and peaks halfway over that" (
  spore: Spore,
  seed: Int,
) {
  set_time_limit(120s)
  expect_light_to_keep_to_what_shows(spore, seed)
}

test "a pane's light keeps to what shows when that's only a sharp tip beyond the rose" {
  expect_light_to_keep_to_what_shows(Spore { x: 0, y: 0 }, 54)
}

test "a pane's light keeps to what shows, and not to tips under the chalk or strips behind a net" {
  seed = each(22, 84, 367, 741)
  expect_light_to_keep_to_what_shows(Spore.from_seed(seed), seed)
}

test "a pane's light keeps to what shows for a spore on the chalk, on the lead or in a goalmouth" {
  (x, y) =
    each((52_500, 34_000), (11_000, 34_000), (43_350, 34_000), (8250, 170), (105_000, 30_340))
  expect_light_to_keep_to_what_shows(Spore { x, y }, 1)
}

test "each pane is at its brightest while the ring is on it" (spore: Spore, seed: Int) {
  center = model.place_of(spore)
  for pane in of_class(draw(Schedule([spore]), seed), "pane") {
    // The tests above check that a pane that never lights shows no green.
    if tracks(pane).is_empty() { continue }

    landmarks = sheets.outlined(attribute(pane, "d")).landmarks(center)
    passes = landmarks.map(place => 1 + apart(place, center) / 6000)

    fill = track(pane, "fill")
    peak = fill.values.find_max_by(color => lightness(color)) else panic("no colors")
    expect lightness(fill.values[peak]) > lightness(attribute(pane, "fill")) + 0.2
    expect passes.any(seconds => seconds <= fill.times[peak] * fill.seconds + 0.001)
    expect passes.any(seconds => seconds >= fill.times[peak] * fill.seconds - 0.001)

    // It doesn't stir before the ring gets there.
    expect fill.values[..2].all(color => color == attribute(pane, "fill"))
    expect passes.any(seconds => seconds <= fill.times[1] * fill.seconds + 0.001)
  }
}

// Returns the changing color of the pane that can be seen at a place.
fn fill_at(spore: Spore, place: Place, seed: Int = 1) -> Track {
  [pane] = sheets.panes(window.draw([spore], seed)).filter(one => one.shows_at(place))
    else panic("not one")
  pane.fill else panic("it never lights")
}

test "the pane that the spore lands in starts to brighten at once" {
  fill = fill_at(Spore { x: 8250, y: 16_720 }, Place { x: 8250, y: 16_720 })
  expect waking_radius(fill).is_near(0, 1)
}

test "glass that lies partly behind something stays dark until the ring comes out to it" {
  // These are in the penalty arc's fan, on a petal of the rose, and behind a net.
  (spore, place, hidden_until) = each(
    (Spore { x: 11_000, y: 34_000 }, Place { x: 18_000, y: 34_000 }, 5500.0),
    (Spore { x: 52_500, y: 34_000 }, Place { x: 58_000, y: 35_500 }, 2890.0),
    (Spore { x: 0, y: 34_000 }, Place { x: -4200, y: 34_000 }, 3400.0),
  )
  expect waking_radius(fill_at(spore, place)) >= hidden_until - 1
}

// Half a meter of the ring's growth either way is close enough.
fn is_radius_at(radius: F64, seconds: F64) -> Bool { radius.is_near((seconds - 1) * 6000, 500) }

test "a pane beside the center circle doesn't light early for a tip that's under the chalk" {
  fill = fill_at(Spore.from_seed(367), Place { x: 61_100, y: 38_900 }, 367)
  expect is_radius_at(waking_radius(fill), 6.8) and is_radius_at(brightest_radius(fill), 6.92)
}

test "a pane beside the center circle doesn't peak late for a tip that's under the chalk" {
  fill = fill_at(Spore.from_seed(741), Place { x: 44_000, y: 39_000 }, 741)
  expect is_radius_at(brightest_radius(fill), 5.27)
}

test "a pane behind a net doesn't light early for a strip that's under the lead" {
  fill = fill_at(Spore.from_seed(84), Place { x: -4200, y: 32_400 }, 84)
  expect is_radius_at(waking_radius(fill), 13)
}

test "no pane has anything inside it to inherit its changing color, which slows Chromium" {
  for pane in of_class(draw(Schedule(model.nine_spores()), 1), "pane") {
    expect pane.cut('>').0.ends_with("/")
  }
}

test "there are many greens, and nothing but greens" (seed: Int) {
  fills = of_class(draw(Schedule([Spore { x: 0, y: 0 }]), seed), "pane")
    .map(pane => attribute(pane, "fill"))
  expect Set.of(fills).size > 200
  for fill in fills {
    color = colors.parse(fill) else panic("not a color")
    expect color.green() > color.red() and color.green() > color.blue()
  }
}
