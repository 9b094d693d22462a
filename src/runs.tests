import ./geometry { point }
import ./model
import ./spore { Spore }

// The number of crossings only changes when a run starts or ends, so this counts them once between
// each such moment and the next.
fn expect_a_run_for_every_crossing(spore: Spore) {
  ring = Ring(spore)
  spans = find(ring).map(run => (ring.radius_at(run.from), ring.radius_at(run.to)))
  expect spans.all(((start, end)) => start < end)

  moments = (spans.map(span => span.0) + spans.map(span => span.1) + [0.0, 130_000.0]).sorted_by(
    moment => moment
  )
  for i in 1..moments.size {
    // Moments that tie can differ by rounding, or by a cut that was too close to an end to make.
    if moments[i] - moments[i - 1] < 0.001 { continue }
    radius = moments[i - 1] + (moments[i] - moments[i - 1]) * 0.382
    expect spans.count(((start, end)) => start < radius < end)
      == model.crossings(spore, radius).size
  }
}

test "there's one run for each crossing" (spore: Spore) { expect_a_run_for_every_crossing(spore) }

test "there's one run for each crossing when events tie" {
  for spore in model.awkward_spores() { expect_a_run_for_every_crossing(spore) }
}

test "the first two runs lead both ways from the nearest chalk" {
  [a, b, ..] = find(Ring(Spore { x: 30_000, y: 4000 })) else panic("too few runs")
  expect a == Stroke { from: point(30_000, 0), to: point(1000, 0) }
  expect b == Stroke { from: point(30_000, 0), to: point(52_500, 0) }
}

test "a ring from the center spot never crosses the center circle" {
  expect find(Ring(Spore { x: 52_500, y: 34_000 })).all(run => run.center != pitch.center_spot)
}
