// Tells a match in words.
import ./goals { Goal }
import ./ring { first_radius, speed }
import ./schedule { Schedule, Spores, Turn }
import ./score { Score }
import ./teams { Team }

pub fn write(spores: Spores) -> Text uses nothing {
  plan = Schedule(spores)
  var lines = "", counted = List<Goal>()
  for turn in plan.turns {
    lines.add("spore {turn.number} at {turn.ring.spore}\n")
    for goal in goals.that_count(turn) {
      counted.push(goal)
      colors = Team.all.filter(team => goal.is_lit_by(team)).map(team => team.name).join(" and ")
      lines.add("{time_of(turn, goal)} s: {colors} in the {goal.end.name} goal, {Score(counted)}\n")
    }
  }

  final = Score(counted)
  verdict = if final.winner() is some(team) { "{team.name} wins" } else { "draw" }
  lines + "{verdict} {final}, loop {plan.seconds} s\n"
}

// Rounds to the nearest hundredth of a second, with halves up. It counts in millimeters of the
// ring's growth, where a half is a whole number, since `goal.time` can fall just short of one.
fn time_of(turn: Turn, goal: Goal) -> Text {
  radius = goal.radius.floor().to_int() else panic("a goal is on the pitch")
  grown = turn.start * speed + radius - first_radius
  hundredths = (100 * grown + speed / 2) / speed
  "{hundredths / 100}.{(hundredths % 100).zero_pad(2)}"
}
