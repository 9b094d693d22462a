// The scoreboard, which is set into the top border.
import ./animation { Cue, at_time }
import ./convex
import ./geometry { Extent, Point, point }
import ./goals { Goal }
import ./numerals
import ./ornaments
import ./palette { border_lead, lead, warm_light }
import ./pitch
import ./schedule { Schedule, Turn }
import ./score { Score }
import ./svg
import ./teams { Team }

// It's as tall as the border and its outer lead. A mushroom on the touchline stops short of it.
const center: Point = point(pitch.center_spot.x, -7400)
const half_height: F64 = 2330

// Each team has a plaque at one end, and the lamps are between them. The board takes the place of
// five of the border's jewels.
const half_width: F64 = 19_900
const plaque_half_width: F64 = 3900

// A score, and the time from the loop's start for which it's the latest.
data Spell { score: Score, from: F64, until: F64 }

pub fn draw(plan: Schedule) -> Text {
  counted = goals.all_that_count(plan)
  """
    <g class="scoreboard" stroke="{lead}" stroke-width="{border_lead}">
    {plan.turns.map(turn => lamp(plan, turn)).join("\n")}
    {Team.all.map(team => panel(plaque(team), plaque_half_width, palette.tones(team).body)).join("\n")}
    {spells(counted, F64(plan.seconds)).map(spell => figures(plan, spell)).join("\n")}
    </g>
    """
}

pub fn hides(place: Point) -> Bool {
  (place.x - center.x).abs() < half_width and (place.y - center.y).abs() < half_height
}

// Returns 0-0, and then the score after each goal. Where two goals tie, the score between them
// lasts for no time.
fn spells(counted: [Goal], end: F64) -> List<Spell> {
  require every i in 1..counted.size { counted[i - 1].time <= counted[i].time }

  // Whenever a score is on show, it's that of just the goals that have counted by then.
  claim every spell in result {
    every now: F64 {
      if spell.from <= now < spell.until {
        spell.score.ruby == points(counted, :ruby, now)
          and spell.score.amber == points(counted, :amber, now)
      }
    }
  }

  // Each takes over from the one before, from the loop's start to its end.
  claim result.size > 0 and result[0].from == 0 and identical(result[result.size - 1].until, end)
  claim every i in 1..result.size { identical(result[i].from, result[i - 1].until) }

  prove every i in 0..=counted.size {
    every now: F64 {
      if is_after_just(counted, i, now) { has_points(counted, i, now) }
    }
  } by {
    only_earlier_goals_count(counted, i, now)
  }

  List.filled_by(counted.size + 1, i => Spell {
    score: Score(counted[..i]),
    from: if i == 0 { 0 } else { counted[i - 1].time },
    until: if i == counted.size { end } else { counted[i].time },
  })
}

spec fn points(counted: [Goal], team: Team, now: F64) -> Int {
  counted.count(goal => goal.time <= now and (goal.upper == team or goal.lower == team))
}

// Whether a time is after the first `so_far` goals, and before the next.
spec fn is_after_just(counted: [Goal], so_far: Int, now: F64) -> Bool {
  (so_far == 0 or counted[so_far - 1].time <= now)
    and (so_far == counted.size or now < counted[so_far].time)
}

spec fn has_points(counted: [Goal], so_far: Int, now: F64) -> Bool {
  points(counted, :ruby, now) == counted[..so_far].count(goal => goal.is_lit_by(:ruby))
    and points(counted, :amber, now) == counted[..so_far].count(goal => goal.is_lit_by(:amber))
}

proof fn only_earlier_goals_count(counted: [Goal], so_far: Int, now: F64) {
  require every i in 1..counted.size { counted[i - 1].time <= counted[i].time }
  require 0 <= so_far <= counted.size, is_after_just(counted, so_far, now)
  claim has_points(counted, so_far, now)

  if counted.size > 0 {
    only_earlier_goals_count(counted[..counted.size - 1], min(so_far, counted.size - 1), now)
  }
}

fn figures(plan: Schedule, spell: Spell) -> Text {
  ruby = numerals.outline(spell.score.ruby, plaque(:ruby))
  amber = numerals.outline(spell.score.amber, plaque(:amber))
  glass = "<path d=\"{ruby}\" fill=\"{warm_light}\"/><path d=\"{amber}\" fill=\"{lead}\"/>"
  shown(plan, "score", spell.from, spell.until, "<g stroke=\"none\">{glass}</g>")
}

// Each lamp has an equal share of the glass between the plaques.
fn lamp(plan: Schedule, turn: Turn) -> Text {
  count = plan.turns.size
  reach = (half_width - 2 * plaque_half_width) / F64(count)
  middle = center + point(reach * F64(2 * turn.number - 1 - count), 0)
  bulb = convex.regular(middle, 1050, 16, 0)
  light = "<path d=\"{svg.polygon(bulb)}\" fill=\"{warm_light}\"/>"
  glass = panel(middle, reach, "#182f86")
  lit = shown(
    plan,
    "lit",
    F64(turn.start),
    F64(turn.end()),
    panel(middle, reach, "#5aa9f5") + light,
  )
  "<g class=\"lamp\" stroke-width=\"200\">{glass}{ornaments.piece(bulb, "#46547f")}{lit}</g>"
}

// Shows something from the very instant of one time until that of another. So that the loop has no
// jump, what's on show at its end fades out in the last second, and what's there at its start fades
// back in.
fn shown(plan: Schedule, class: Str, from: F64, until: F64, markup: Str) -> Text {
  end = F64(plan.seconds)
  var cues = List<Cue>()
  if from > 0 { cues += [at_time(from, "0"), at_time(from, "1")] }
  if until < end {
    cues += [at_time(until, "1"), at_time(until, "0")]
  } else {
    cues += [at_time(end - 1, "1"), at_time(end - 0.5, "0")]
  }

  if from == 0 { cues += [at_time(end - 0.5, "0"), at_time(end, "1")] }
  fade = animation.tween(plan, "opacity", cues)
  "<g class=\"{class}\" opacity=\"{cues[0].value}\">{fade}{markup}</g>"
}

// Returns the center of a team's plaque.
fn plaque(team: Team) -> Point {
  reach = point(half_width - plaque_half_width, 0)
  if team is :ruby { center - reach } else { center + reach }
}

fn panel(middle: Point, reach: F64, color: Str) -> Text {
  half = point(reach, half_height)
  ornaments.piece(Extent { low: middle - half, high: middle + half }.corners(), color)
}
