// After the last turn, the border's jewels shine in the winner's color.
import ./animation { at_time }
import ./border { Jewel }
import ./goals
import ./palette { border_lead, lead }
import ./schedule { Schedule, full_time_seconds }
import ./score { Score }
import ./scoreboard
import ./svg
import ./teams { Team }

pub fn draw(plan: Schedule) -> Text {
  winner = Score(goals.all_that_count(plan)).winner()
  (whistle, end) = (F64(plan.seconds - full_time_seconds), F64(plan.seconds))
  fade = animation.tween(plan, "opacity", [
    at_time(whistle, "0"),
    at_time(whistle + 0.2, "1"),
    at_time(end - 1, "1"),
    at_time(end, "0"),
  ])

  // A hidden jewel's halo would show around the scoreboard.
  jewels = border.jewels().filter(jewel => not scoreboard.hides(jewel.center))

  // In a draw each jewel keeps its own color, and so they alternate.
  """
    <defs>
    {Team.all.map(team => radiance(team)).join("\n")}
    </defs>
    <g class="full-time" opacity="0">{fade}
    {jewels.map(jewel => shining(jewel, winner else jewel.team)).join("\n")}
    </g>
    """
}

fn radiance(team: Team) -> Text {
  tones = palette.tones(team)
  """
    <radialGradient id="{team.name}-shine"><stop offset="0.1" stop-color="{tones.bright}"/><stop offset="0.75" stop-color="{tones.body}"/></radialGradient>
    <radialGradient id="{team.name}-halo"><stop offset="0.55" stop-color="{tones.bright}"/><stop offset="1" stop-color="{tones.body}" stop-opacity="0"/></radialGradient>
    """
}

fn shining(jewel: Jewel, team: Team) -> Text {
  (x, y) = (svg.number(jewel.center.x), svg.number(jewel.center.y))
  halo = "<circle cx=\"{x}\" cy=\"{y}\" r=\"3200\" fill=\"url(#{team.name}-halo)\"/>"
  glass = "fill=\"url(#{team.name}-shine)\" stroke=\"{lead}\" stroke-width=\"{border_lead}\""
  "{halo}<path d=\"{svg.polygon(jewel.corners)}\" {glass}/>"
}
