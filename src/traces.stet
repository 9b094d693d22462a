// What the mushrooms leave behind: color in the chalk, a flash where they burst out, and a puff of
// spores where they vanish.
import ./animation { Cue, at_radius, transform, tween }
import ./casting { Part }
import ./geometry { Extent, Point, bearing }
import ./palette { warm_light }
import ./ring { afterglow }
import ./schedule { Schedule, Turn }
import ./svg
import ./teams { Team }

// How far the ring grows while a flash or a puff lasts.
const spark_life: F64 = 4200

type Spark = flash | puff

data Script { place: List<Cue>, opacity: List<Cue>, scale: List<Cue> }

pub fn draw(plan: Schedule) -> Text {
  wakes = plan.turns.map(turn => {
    animation.while_growing(plan, turn, Team.all.map(team => trails(plan, turn, team)).join("\n"))
  })

  actors = casting.cast(Spark.all, plan.turns.map(turn => sparks(turn)))
  """
    {wakes.join("\n")}
    <defs>{flash()}{puff()}</defs>
    {actors.map(parts => actor(plan, parts)).join("\n")}
    """
}

// Returns them in order of time, which takes the fewest actors.
fn sparks(turn: Turn) -> List<Part<Spark, Script>> {
  starts = turn.mushrooms.map(mushroom => mushroom.run.from)
  ends = turn.mushrooms.map(mushroom => mushroom.run.to)
  flashes = only_in(starts, ends).map(place => spark(turn, :flash, place))
  puffs = only_in(ends, starts).map(place => spark(turn, :puff, place))
  (flashes + puffs).sorted_by(part => part.from)
}

// Returns, once each, the places that aren't among the others.
fn only_in(places: [Point], others: [Point]) -> List<Point> {
  var found = List<Point>()
  for place in places {
    if not others.has(place) { found.push_unique(place) }
  }

  found
}

// All of a team's runs are painted at once, with a gradient that's clear except in a band just
// inside the ring. So each trail ends exactly at its mushroom, without keyframes of its own.
fn trails(plan: Schedule, turn: Turn, team: Team) -> Text {
  (ring, id) = (turn.ring, turn.id("{team.name}-wake"))
  runs = turn.mushrooms.filter(mushroom => mushroom.team == team).map(mushroom => mushroom.run)
  (last, band) = (ring.last_radius(), F64(afterglow))
  outer = tween(plan, "r", [at_radius(turn, 0, "0"), at_radius(turn, last, svg.number(last))])
  inner =
    tween(plan, "fr", [at_radius(turn, band, "0"), at_radius(turn, last, svg.number(last - band))])
  color = "stop-color=\"{palette.tones(team).body}\""
  """
    <radialGradient id="{id}" class="wake" gradientUnits="userSpaceOnUse" cx="{ring.spore.x}" cy="{ring.spore.y}" r="0">{outer}{inner}
    <stop {color} stop-opacity="0"/><stop offset="0.65" {color}/><stop offset="1" {color}/><stop offset="1" {color} stop-opacity="0"/>
    </radialGradient>
    <path d="{svg.path_of(runs)}" fill="none" stroke="url(#{id})" stroke-width="600" stroke-linecap="round"/>
    """
}

fn spark(turn: Turn, kind: Spark, place: Point) -> Part<Spark, Script> {
  start = turn.ring.radius_at(place)
  (soon, end) = (start + spark_life / 4, start + spark_life)
  script = Script {
    place: [start, end].map(radius => at_radius(turn, radius, svg.pair(place))),
    opacity: [
      at_radius(turn, start, "0"),
      at_radius(turn, start + 1, "1"),
      at_radius(turn, soon, "1"),
      at_radius(turn, end, "0"),
    ],
    scale: [
      at_radius(turn, start, "0.3"),
      at_radius(turn, soon, "0.8"),
      at_radius(turn, end, "1.2"),
    ],
  }

  // Sparks are all one color, so it doesn't matter which is in front, or how far they spread.
  Part { figure: kind, from: start, until: end, extent: Extent([place]), script }
}

fn actor(plan: Schedule, parts: [Part<Spark, Script>]) -> Text {
  kind = parts[0].figure.name
  move = transform(plan, "translate", parts.flat_map(part => part.script.place))
  fade = tween(plan, "opacity", parts.flat_map(part => part.script.opacity))
  spread = transform(plan, "scale", parts.flat_map(part => part.script.scale))
  "<g class=\"{kind}\">{move}<use href=\"#{kind}\" opacity=\"0\">{fade}{spread}</use></g>"
}

// A star with eight points, of which every other one is long.
fn flash() -> Text {
  corners = List.filled_by(16, i => {
    reach: F64 = if i % 4 == 0 { 5200 } else if i % 2 == 0 { 3400 } else { 1100 }
    bearing(F64(i) / 16) * reach
  })

  "<path id=\"flash\" d=\"{svg.polygon(corners)}\" fill=\"{warm_light}\"/>"
}

fn puff() -> Text {
  specks = List.filled_by(14, i => {
    at = bearing(F64(i) / 14) * if i % 2 == 0 { 3600 } else { 2300 }
    "<circle cx=\"{svg.number(at.x)}\" cy=\"{svg.number(at.y)}\" r=\"380\"/>"
  })

  "<g id=\"puff\" fill=\"{warm_light}\">{specks.join("")}</g>"
}
