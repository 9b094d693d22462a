// Decides who scores, and draws the nets and their glow.
import ./animation { at_radius, at_time }
import ./geometry { Point, bearing, point }
import ./ornaments
import ./palette { lead, net_lead }
import ./pitch { End, half_goal_width, net_depth }
import ./ring { Ring }
import ./schedule { Schedule, Turn }
import ./svg
import ./teams { Mushroom, Team }

// A glow fades for this long at the end of its turn, whatever the pace of play.
const fade_seconds: F64 = 7.0 / 6

// A goal as it's lit: when that is, by the ring's radius and in the loop, and its halves' colors.
pub data Goal { end: End, radius: F64, time: F64, upper: Team, lower: Team }

pub fn Goal.is_lit_by(self, team: Team) -> Bool { @upper == team or @lower == team }

// Returns the goal that's lit first in a turn, or both, left and then right, if they tie. A tie is
// exact, since each radius is the square root of a whole number of square millimeters.
pub fn that_count(turn: Turn) -> List<Goal> {
  claim result.size == 1
    or (result.size == 2 and result[0].end is :left and result[1].end is :right)

  // No mushroom gets between either pair of posts before a goal that counts.
  claim every goal in result {
    is_reached_at(turn, goal.end, goal.radius)
      and every end: End { not is_reached_before(turn, end, goal.radius) }
  }

  // A goal that's reached at the same instant as one that counts isn't left out.
  claim every end: End {
    if is_reached_at(turn, end, result[0].radius) {
      any goal in result { goal.end == end }
    }
  }

  (left, right) = (lit(turn, :left), lit(turn, :right))
  if left.radius < right.radius { return [left] }
  if right.radius < left.radius { return [right] }
  [left, right]
}

pub fn all_that_count(plan: Schedule) -> List<Goal> {
  plan.turns.flat_map(turn => that_count(turn))
}

spec fn is_reached_at(turn: Turn, end: End, radius: F64) -> Bool {
  any one in turn.mushrooms {
    is_in_goal(end, one) and turn.ring.radius_at(one.run.from) == radius
  }
}

spec fn is_reached_before(turn: Turn, end: End, radius: F64) -> Bool {
  any one in turn.mushrooms {
    is_in_goal(end, one) and turn.ring.radius_at(one.run.from) < radius
  }
}

fn lit(turn: Turn, end: End) -> Goal {
  claim result.end == end and is_reached_at(turn, end, result.radius)
  claim not is_reached_before(turn, end, result.radius)

  (ring, mushrooms) = (turn.ring, turn.mushrooms)
  scorer = first_scorer(ring, end, mushrooms) else panic("the ring sweeps all of the goal line")

  // Rivals that burst out between the posts both score, and each lights the half that it runs to.
  tied = mushrooms.filter(other => is_in_goal(end, other) and other.run.from == scorer.run.from)
  upper = tied.first_where(other => other.run.to.y < other.run.from.y) else scorer
  lower = tied.first_where(other => other.run.to.y > other.run.from.y) else scorer

  radius = ring.radius_at(scorer.run.from)
  Goal { end, radius, time: turn.time_at(radius), upper: upper.team, lower: lower.team }
}

// Returns the first mushroom to pass between an end's posts.
fn first_scorer(ring: Ring, end: End, mushrooms: [Mushroom]) -> Mushroom? {
  claim (result is none) == every mushroom in mushrooms { not is_in_goal(end, mushroom) }
  claim if result is some(scorer) {
    is_in_goal(end, scorer) and any mushroom in mushrooms { identical(mushroom, scorer) }
  }

  // Nobody got there sooner.
  claim if result is some(scorer) {
    every mushroom in mushrooms {
      not (is_in_goal(end, mushroom)
        and ring.radius_at(mushroom.run.from) < ring.radius_at(scorer.run.from))
    }
  }

  mushrooms
    .filter(mushroom => is_in_goal(end, mushroom))
    .min_by(mushroom => ring.radius_at(mushroom.run.from))
}

// The posts end strokes, so a run is wholly between them or wholly outside.
fn is_in_goal(end: End, mushroom: Mushroom) -> Bool {
  claim result
    == (is_between_posts(end, mushroom.run.from) and is_between_posts(end, mushroom.run.to))

  mouth = end.goalmouth()
  [mushroom.run.from, mushroom.run.to].all(
    tip => tip.x == mouth.from.x and mouth.from.y <= tip.y <= mouth.to.y
  )
}

// The measurements are from the Laws of the Game, and not from pitch.stet.
spec fn is_between_posts(end: End, place: Point) -> Bool {
  place.x == (if end is :left { 0.0 } else { 105_000.0 }) and 30_340 <= place.y <= 37_660
}

pub fn draw(plan: Schedule) -> Text {
  """
    <defs>
    {ruby_blaze()}
    {amber_blaze()}
    </defs>
    {End.all.map(end => draw_end(plan, end)).join("\n")}
    """
}

// A goal is drawn with the middle of its line at the origin, and the pitch to the right.
fn draw_end(plan: Schedule, end: End) -> Text {
  net = "x=\"{-net_depth}\" y=\"{-half_goal_width}\" width=\"{net_depth}\" height=\"{2 * half_goal_width}\""
  """
    <g transform="translate({svg.pair(end.at(0, 0))}) scale({end.inward},1)">
    <rect {net} fill="#7d9c9a"/>
    {plan.turns.map(turn => glow(plan, turn, end)).join("\n")}
    <path d="{mesh()}" fill="none" stroke="{lead}" stroke-width="130"/>
    <rect {net} fill="none" stroke="{lead}" stroke-width="{net_lead}"/>
    {plan.turns.map(turn => football(plan, turn, end)).join("")}</g>
    """
}

fn glow(plan: Schedule, turn: Turn, end: End) -> Text {
  goal = lit(turn, end)
  halves = "<use href=\"#{goal.upper.name}-blaze\" transform=\"scale(1,-1)\"/><use href=\"#{goal.lower.name}-blaze\"/>"
  "<g class=\"{end.name}-goal\" opacity=\"0\">{while_glowing(plan, turn, goal)}{halves}</g>"
}

// Returns a line that puts a ball in the net, or nothing if this goal has none in this turn.
fn football(plan: Schedule, turn: Turn, end: End) -> Text {
  if not plan.is_match { return "" }
  goal = that_count(turn).first_where(counted => counted.end == end) else return ""
  place = "translate({-net_depth / 2 - 150},0) scale(0.56)"
  ball = "<g transform=\"{place}\" stroke=\"{lead}\">{ornaments.football(point(0, 0))}</g>"
  "<g class=\"football\" opacity=\"0\">{while_glowing(plan, turn, goal)}{ball}</g>\n"
}

fn while_glowing(plan: Schedule, turn: Turn, goal: Goal) -> Text {
  over = F64(turn.end())
  animation.tween(plan, "opacity", [
    at_radius(turn, goal.radius, "0"),
    at_radius(turn, goal.radius + 900, "1"),
    at_time(over - fade_seconds, "1"),
    at_time(over, "0"),
  ])
}

// A blaze is the lower half of a glowing goal. Amber's is a pool of light, rays over the pitch, and
// the net itself.
fn amber_blaze() -> Text {
  tones = palette.tones(:amber)
  var rays = ""
  for i in 0..6 {
    way = bearing((F64(i) + 0.5) / 24)
    tip = way * if i % 2 == 0 { 17_000 } else { 13_000 }
    rays.add(
      "M0,0L{svg.pair(tip + way.perpendicular() * 1100)} {svg.pair(tip - way.perpendicular() * 1100)}Z"
    )
  }

  """
    <radialGradient id="amber-light" gradientUnits="userSpaceOnUse" cx="0" cy="0" r="15000">
    <stop offset="0.1" stop-color="{tones.bright}"/><stop offset="0.4" stop-color="{tones.body}" stop-opacity="0.8"/><stop offset="1" stop-color="{tones.body}" stop-opacity="0"/>
    </radialGradient>
    <g id="amber-blaze" fill="url(#amber-light)">
    <rect x="{-pitch.apron}" width="{15_000 + pitch.apron}" height="15000" fill-opacity="0.6"/>
    <path d="{rays}"/>
    <rect x="{-net_depth}" width="{net_depth}" height="{half_goal_width}"/>
    </g>
    """
}

// Red light over green glass makes brown, so ruby's blaze has no pool. Its rays are solid splinters
// with clear grass between them, and are paler than a cap, so that a mushroom stands out.
fn ruby_blaze() -> Text {
  rays = List.filled_by(6, i => {
    way = bearing((F64(i) + 0.5) / 24)
    (tip, aside) = (way * if i % 2 == 0 { 14_000 } else { 10_500 }, way.perpendicular() * 450)
    svg.polygon([point(0, 0), tip / 2 + aside, tip, tip / 2 - aside])
  })

  """
    <g id="ruby-blaze" fill="{palette.tones(:ruby).bright}">
    <path d="{rays.join("")}"/>
    <rect x="{-net_depth}" width="{net_depth}" height="{half_goal_width}"/>
    </g>
    """
}

// The net is leaded in diamonds, two deep and four wide.
fn mesh() -> Text {
  var zigzags = ""
  for row in 0..8 {
    (near, far) = if row % 2 == 0 { (row, row + 1) } else { (row + 1, row) }
    corners = List.filled_by(5, column => {
      across = F64(if column % 2 == 0 { near } else { far })
      svg.pair(point(-net_depth * F64(column) / 4, half_goal_width * (across / 4 - 1)))
    })

    zigzags.add("M{corners.join(" ")}")
  }

  zigzags
}
