// Decides who scores, and which goals count.
import ./geometry { Point }
import ./pitch { End }
import ./ring { Ring }
import ./schedule { Schedule, Turn }
import ./teams { Mushroom, Team }

// A goal as it's lit: when that is, by the ring's radius and in the loop, and its halves' colors.
pub data Goal { end: End, radius: F64, time: F64, upper: Team, lower: Team }

pub fn Goal.is_lit_by(self, team: Team) -> Bool { @upper == team or @lower == team }

// Returns the goal that's lit first in a turn, or both, left and then right, if they tie. A tie is
// exact, since each radius is the square root of a whole number of square millimeters.
pub fn that_count(turn: Turn) -> List<Goal> {
  claim result.size == 1
    or (result.size == 2 and result[0].end is :left and result[1].end is :right)

  // No mushroom gets between either pair of posts before a goal that counts.
  claim every goal in result {
    is_reached_at(turn, goal.end, goal.radius)
      and every end: End { not is_reached_before(turn, end, goal.radius) }
  }

  // A goal that's reached at the same instant as one that counts isn't left out.
  claim every end: End {
    if is_reached_at(turn, end, result[0].radius) {
      any goal in result { goal.end == end }
    }
  }

  (left, right) = (lit(turn, :left), lit(turn, :right))
  if left.radius < right.radius { return [left] }
  if right.radius < left.radius { return [right] }
  [left, right]
}

pub fn all_that_count(plan: Schedule) -> List<Goal> {
  plan.turns.flat_map(turn => that_count(turn))
}

spec fn is_reached_at(turn: Turn, end: End, radius: F64) -> Bool {
  any one in turn.mushrooms {
    is_in_goal(end, one) and turn.ring.radius_at(one.run.from) == radius
  }
}

spec fn is_reached_before(turn: Turn, end: End, radius: F64) -> Bool {
  any one in turn.mushrooms {
    is_in_goal(end, one) and turn.ring.radius_at(one.run.from) < radius
  }
}

// Returns an end's goal as it's lit in a turn, whether or not it counts.
pub fn lit(turn: Turn, end: End) -> Goal {
  claim result.end == end and is_reached_at(turn, end, result.radius)
  claim not is_reached_before(turn, end, result.radius)

  (ring, mushrooms) = (turn.ring, turn.mushrooms)
  scorer = first_scorer(ring, end, mushrooms) else panic("the ring sweeps all of the goal line")

  // Rivals that burst out between the posts both score, and each lights the half that it runs to.
  tied = mushrooms.filter(other => is_in_goal(end, other) and other.run.from == scorer.run.from)
  upper = tied.first_where(other => other.run.to.y < other.run.from.y) else scorer
  lower = tied.first_where(other => other.run.to.y > other.run.from.y) else scorer

  radius = ring.radius_at(scorer.run.from)
  Goal { end, radius, time: turn.time_at(radius), upper: upper.team, lower: lower.team }
}

// Returns the first mushroom to pass between an end's posts.
fn first_scorer(ring: Ring, end: End, mushrooms: [Mushroom]) -> Mushroom? {
  claim (result is none) == every mushroom in mushrooms { not is_in_goal(end, mushroom) }
  claim if result is some(scorer) {
    is_in_goal(end, scorer) and any mushroom in mushrooms { identical(mushroom, scorer) }
  }

  // Nobody got there sooner.
  claim if result is some(scorer) {
    every mushroom in mushrooms {
      not (is_in_goal(end, mushroom)
        and ring.radius_at(mushroom.run.from) < ring.radius_at(scorer.run.from))
    }
  }

  mushrooms
    .filter(mushroom => is_in_goal(end, mushroom))
    .min_by(mushroom => ring.radius_at(mushroom.run.from))
}

// The posts end strokes, so a run is wholly between them or wholly outside.
fn is_in_goal(end: End, mushroom: Mushroom) -> Bool {
  claim result
    == (is_between_posts(end, mushroom.run.from) and is_between_posts(end, mushroom.run.to))

  mouth = end.goalmouth()
  [mushroom.run.from, mushroom.run.to].all(
    tip => tip.x == mouth.from.x and mouth.from.y <= tip.y <= mouth.to.y
  )
}

// The measurements are from the Laws of the Game, and not from pitch.stet.
spec fn is_between_posts(end: End, place: Point) -> Bool {
  place.x == (if end is :left { 0.0 } else { 105_000.0 }) and 30_340 <= place.y <= 37_660
}
