// Tells a match in words.
import ./goals { Goal }
import ./ring { speed }
import ./schedule { Schedule, Spores, Turn, TurnSeconds }
import ./score { Score }
import ./teams { Team }

pub fn write(spores: Spores, turn_seconds: TurnSeconds? = none) -> Text uses nothing {
  plan = Schedule(spores, turn_seconds)
  var lines = "", counted = List<Goal>()
  for turn in plan.turns {
    lines.add("spore {turn.number} at {turn.ring.spore}\n")
    for goal in goals.that_count(turn) {
      counted.push(goal)
      colors = Team.all.filter(team => goal.is_lit_by(team)).map(team => team.name).join(" and ")
      lines.add("{time_of(turn, goal)} s: {colors} in the {goal.end.name} goal, {Score(counted)}\n")
    }
  }

  final = Score(counted)
  verdict = if final.winner() is some(team) { "{team.name} wins" } else { "draw" }
  lines + "{verdict} {final}, loop {plan.seconds} s\n"
}

// Rounds to the nearest hundredth of a second, with halves up. `goal.time` can fall just short of a
// half, so this counts in ticks, of which a half is a whole number at any pace.
fn time_of(turn: Turn, goal: Goal) -> Text {
  ticks_per_second = (turn.ring.seconds - 1) * speed
  since_landing = (goal.radius * F64(turn.growing_seconds())).floor().to_int()
    else panic("a goal is on the pitch")
  ticks = (turn.start + 1) * ticks_per_second + since_landing
  hundredths = (100 * ticks + ticks_per_second / 2) / ticks_per_second
  "{hundredths / 100}.{(hundredths % 100).zero_pad(2)}"
}
