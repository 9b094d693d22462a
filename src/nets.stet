// Paints the nets, the blaze of each goal that's lit, and a football in each that counts.
import ./animation { at_radius, at_time }
import ./geometry { Extent, bearing, point }
import ./goals { Goal }
import ./ornaments
import ./palette { lead, net_lead }
import ./pitch { End }
import ./schedule { Schedule, Turn }
import ./svg

// A glow fades for this long at the end of its turn, whatever the pace of play.
const fade_seconds: F64 = 7.0 / 6

// A blaze lights this half of a net, and is flipped to light the other.
const lower_half = Extent { low: pitch.net.at(0, 0.5), high: pitch.net.high }

pub fn draw(plan: Schedule) -> Text {
  """
    <defs>
    {ruby_blaze()}
    {amber_blaze()}
    </defs>
    {End.all.map(end => draw_end(plan, end)).join("\n")}
    """
}

// A goal is drawn with the middle of its line at the origin, and the pitch to the right.
fn draw_end(plan: Schedule, end: End) -> Text {
  """
    <g transform="translate({svg.pair(end.at(0, 0))}) scale({end.inward},1)">
    <rect {svg.rectangle(pitch.net)} fill="#7d9c9a"/>
    {plan.turns.map(turn => glow(plan, turn, end)).join("\n")}
    <path d="{mesh()}" fill="none" stroke="{lead}" stroke-width="130"/>
    <rect {svg.rectangle(pitch.net)} fill="none" stroke="{lead}" stroke-width="{net_lead}"/>
    {plan.turns.map(turn => football(plan, turn, end)).join("")}</g>
    """
}

fn glow(plan: Schedule, turn: Turn, end: End) -> Text {
  goal = goals.lit(turn, end)
  halves = "<use href=\"#{goal.upper.name}-blaze\" transform=\"scale(1,-1)\"/><use href=\"#{goal.lower.name}-blaze\"/>"
  "<g class=\"{end.name}-goal\" opacity=\"0\">{while_glowing(plan, turn, goal)}{halves}</g>"
}

// Returns a line that puts a ball in the net, or nothing if this goal has none in this turn.
fn football(plan: Schedule, turn: Turn, end: End) -> Text {
  if not plan.is_match { return "" }
  goal = goals.that_count(turn).first_where(counted => counted.end == end) else return ""
  place = "translate({pitch.net.at(0.5, 0.5).x - 150},0) scale(0.56)"
  ball = "<g transform=\"{place}\" stroke=\"{lead}\">{ornaments.football(point(0, 0))}</g>"
  "<g class=\"football\" opacity=\"0\">{while_glowing(plan, turn, goal)}{ball}</g>\n"
}

fn while_glowing(plan: Schedule, turn: Turn, goal: Goal) -> Text {
  over = F64(turn.end())
  animation.tween(plan, "opacity", [
    at_radius(turn, goal.radius, "0"),
    at_radius(turn, goal.radius + 900, "1"),
    at_time(over - fade_seconds, "1"),
    at_time(over, "0"),
  ])
}

// A blaze is the lower half of a glowing goal. Amber's is a pool of light, rays over the pitch, and
// the net itself.
fn amber_blaze() -> Text {
  tones = palette.tones(:amber)
  var rays = ""
  for i in 0..6 {
    way = bearing((F64(i) + 0.5) / 24)
    tip = way * if i % 2 == 0 { 17_000 } else { 13_000 }
    rays.add(
      "M0,0L{svg.pair(tip + way.perpendicular() * 1100)} {svg.pair(tip - way.perpendicular() * 1100)}Z"
    )
  }

  """
    <radialGradient id="amber-light" gradientUnits="userSpaceOnUse" cx="0" cy="0" r="15000">
    <stop offset="0.1" stop-color="{tones.bright}"/><stop offset="0.4" stop-color="{tones.body}" stop-opacity="0.8"/><stop offset="1" stop-color="{tones.body}" stop-opacity="0"/>
    </radialGradient>
    <g id="amber-blaze" fill="url(#amber-light)">
    <rect x="{-pitch.apron}" width="{15_000 + pitch.apron}" height="15000" fill-opacity="0.6"/>
    <path d="{rays}"/>
    <rect {svg.rectangle(lower_half)}/>
    </g>
    """
}

// Red light over green glass makes brown, so ruby's blaze has no pool. Its rays are solid splinters
// with clear grass between them, and are paler than a cap, so that a mushroom stands out.
fn ruby_blaze() -> Text {
  rays = List.filled_by(6, i => {
    way = bearing((F64(i) + 0.5) / 24)
    (tip, aside) = (way * if i % 2 == 0 { 14_000 } else { 10_500 }, way.perpendicular() * 450)
    svg.polygon([point(0, 0), tip / 2 + aside, tip, tip / 2 - aside])
  })

  """
    <g id="ruby-blaze" fill="{palette.tones(:ruby).bright}">
    <path d="{rays.join("")}"/>
    <rect {svg.rectangle(lower_half)}/>
    </g>
    """
}

// The net is leaded in diamonds, two deep and four wide.
fn mesh() -> Text {
  var zigzags = ""
  for row in 0..8 {
    (near, far) = if row % 2 == 0 { (row, row + 1) } else { (row + 1, row) }
    corners = List.filled_by(5, column => {
      across = F64(if column % 2 == 0 { near } else { far })
      svg.pair(pitch.net.at(1 - F64(column) / 4, across / 8))
    })

    zigzags.add("M{corners.join(" ")}")
  }

  zigzags
}
