import ./geometry { point }
import ./model
import ./pitch
import ./spore { Spore }

fn expect_colors_to_pass_on(spore: Spore) {
  mushrooms = line_up(Ring(spore))
  for mushroom in mushrooms {
    start = mushroom.run.from
    arriving = mushrooms.filter(other => other.run.to == start).map(other => other.team)
    leaving = mushrooms.filter(other => other.run.from == start).map(other => other.team)

    // A first touch brings both colors, and anywhere else some arriving color goes on.
    if arriving.is_empty() {
      expect leaving.has(:ruby) and leaving.has(:amber)
    } else {
      expect arriving.any(team => leaving.has(team))
    }

    // Nothing changes color in the middle of a line or a curve.
    for before in mushrooms.filter(other => other.run.to == start) {
      turn = before.run.last_heading() - mushroom.run.first_heading()
      if turn.length() < 1e-6 { expect before.team == mushroom.team }
    }

    // Two that set off in opposite directions are rivals. Any other has a color that led into it.
    twin = mushrooms.first_where(other => {
      other.run.from == start
        and (other.run.first_heading() + mushroom.run.first_heading()).length() < 1e-6
    })

    if twin is some(other) {
      expect other.team != mushroom.team
    } else if not arriving.is_empty() {
      expect arriving.has(mushroom.team)
    }
  }
}

test "a first touch brings a ruby and an amber, who keep their colors" (spore: Spore) {
  expect_colors_to_pass_on(spore)
}

test "a first touch brings both colors, and they pass on, even when events tie" {
  for spore in model.awkward_spores() { expect_colors_to_pass_on(spore) }
}

fn leaving(spore: Spore, place: Point) -> List<Team> {
  line_up(Ring(spore)).filter(one => one.run.from == place).map(one => one.team)
}

fn arriving(spore: Spore, place: Point) -> List<Team> {
  line_up(Ring(spore)).filter(one => one.run.to == place).map(one => one.team)
}

test "a mushroom that branches off has its parent's color" {
  // The ruby one runs along the top touchline, and the halfway line is on its right.
  expect leaving(Spore { x: 30_000, y: 0 }, point(52_500, 0)).size == 2
  expect leaving(Spore { x: 30_000, y: 0 }, point(52_500, 0)).all(team => team == :ruby)
}

test "a mushroom that runs squarely into a line splits into rivals" {
  teams = leaving(Spore { x: 52_500, y: 10_000 }, point(52_500, 68_000))
  expect teams.size == 2 and teams[0] != teams[1]
}

test "rivals close in around the center circle, and vanish where they meet" {
  spore = Spore { x: 30_000, y: 34_000 }
  far_side = pitch.center_spot + point(9150, 0)
  teams = arriving(spore, far_side)
  expect teams.size == 2 and teams[0] != teams[1]
  expect leaving(spore, far_side).is_empty()
}
