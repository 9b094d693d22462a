import ./geometry { point }
import ./player { of_class, unprefixed }
import ./spore { Spore }
import ./window

fn glow_of(spore: Spore, end: End) -> Text {
  of_class(unprefixed(window.draw([spore], 1)), "{end.name}-goal")[0]
}

test "a goal glows in the colors of whoever is first between its posts" (spore: Spore, end: End) {
  fairy_ring = Ring(spore)
  line = if end is :left { 0.0 } else { 105_000.0 }
  first_place = point(line, F64(spore.y.clamp(30_340, 37_660)))
  scorers = teams.line_up(fairy_ring).filter(one => {
    one.run.from == first_place and one.run.to.x == line and 30_340 <= one.run.to.y <= 37_660
  })

  expect scorers.size == if 30_340 < spore.y < 37_660 { 2 } else { 1 }
  for team in Team.all {
    expect glow_of(spore, end).contains("#{team.name}-") == scorers.any(one => one.team == team)
  }
}

test "rivals that burst out between the posts share the goal" {
  glow = glow_of(Spore { x: 11_000, y: 34_000 }, each(End.all))
  expect glow.contains("#ruby-") and glow.contains("#amber-")
}

test "of two that burst out at a post, only the one that runs inward scores" {
  glow = glow_of(Spore { x: 11_000, y: each(30_340, 37_660) }, :left)
  expect glow.contains("#ruby-") != glow.contains("#amber-")
}

test "both teams score their share, at both ends" {
  end = each(End.all)
  ruby_goals = List
    .filled_by(200, seed => Ring(Spore.from_seed(seed)))
    .count(game => { first_scorer(game, end, teams.line_up(game))?.team == :ruby })

  expect 70 <= ruby_goals <= 130
}
