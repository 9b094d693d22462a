// Draws the mushrooms, and moves each along its run in step with the ring.
import ./animation { Cue, at_radius }
import ./casting { Part }
import ./geometry { Extent, Marking, Point, Stroke, between, blend, distance }
import ./palette { lead }
import ./pitch
import ./proofs/strokes { is_piece, is_true_step }
import ./ring { Ring }
import ./runs
import ./schedule { Schedule, Turn }
import ./svg
import ./teams { Mushroom, Team }

// How far a mushroom may stray from the ring or the chalk halfway between two keyframes. Anywhere
// else it strays less than twice as far, since distance from a point is convex along a straight
// step. That leaves room for rounding within the promised millimeter.
const tolerance: F64 = 0.4

// A figure and its glow fit in a square this wide, however it rocks. So two can't touch if their
// feet are farther apart than that, along the pitch or across it.
const figure_size: F64 = 7000

pub fn draw(plan: Schedule) -> Text {
  actors = casting.cast(Team.all, plan.turns.map(turn => runners(turn)))
  """
    <defs>
    {Team.all.map(team => figure(team)).join("\n")}
    </defs>
    {actors.map(parts => actor(plan, parts)).join("\n")}
    """
}

// A mushroom's script is its places, from when it sets off until it arrives.
type Runner = Part<Team, List<Cue>>

fn runners(turn: Turn) -> List<Runner> {
  proved require identical(turn.mushrooms.map(mushroom => mushroom.run), runs.find(turn.ring))

  turn.mushrooms.map(mushroom => runner(turn, mushroom))
}

fn runner(turn: Turn, mushroom: Mushroom) -> Runner {
  proved require runs.is_on_chalk(mushroom.run)

  stops = route(turn.ring, mushroom.run)
  Part {
    figure: mushroom.team,
    from: stops[0].radius,
    until: stops[stops.size - 1].radius,
    extent: Extent(stops.map(stop => stop.place), figure_size / 2),
    script: stops.map(stop => at_radius(turn, stop.radius, svg.pair(stop.place))),
  }
}

// Between two runs, it moves unseen from the end of one to the start of the next.
fn actor(plan: Schedule, parts: [Runner]) -> Text {
  team = parts[0].figure
  spans = parts.map(one => (one.script[0].time, one.script[one.script.size - 1].time))
  show = animation.shown_during(plan, spans)
  move = animation.transform(plan, "translate", parts.flat_map(one => one.script))
  "<use class=\"mushroom\" href=\"#{team.name}\" visibility=\"hidden\">{show}{move}</use>"
}

// Where a mushroom is when the ring has this radius.
data Stop { radius: F64, place: Point }

// Returns a mushroom's keyframes. Each is a point of the chalk, at the time that the ring passes
// through that point.
fn route(ring: Ring, run: Stroke) -> List<Stop> {
  proved require runs.is_on_chalk(run)

  // It goes from one end of its run to the other, and is at each when the ring is.
  claim result.size >= 2
  claim identical(result[0].place, run.from) and identical(result[result.size - 1].place, run.to)
  claim every stop in result { identical(stop.radius, ring.radius_at(stop.place)) }

  // It's on both ring and chalk at every moment.
  claim every i in 1..result.size {
    every share: F64 {
      if 0 <= share <= 1 { is_on_ring_and_chalk(ring, result[i - 1], result[i], share) }
    }
  }

  places = [run.from] + steps(ring, run, 1)
  stops = places.map(place => Stop { radius: ring.radius_at(place), place })

  // Taking the steps one at a time keeps this proof quick.
  prove every i in 1..stops.size {
    any marking in pitch.chalk {
      is_true_step(ring.spore.place(), marking, places[i - 1], places[i])
    }
  }

  stops
}

// A player moves the mushroom evenly from one stop to the next, and widens the ring evenly too.
spec fn is_on_ring_and_chalk(ring: Ring, last: Stop, next: Stop, share: F64) -> Bool {
  place = between(last.place, next.place, share)
  (distance(place, ring.spore.place()) - blend(last.radius, next.radius, share)).abs() <= 0.81
    and any marking in pitch.chalk { marking.passes(place, 0.82, 0.01) }
}

// Returns where each straight, even step along a run ends. They're short on curves, and just after
// a first touch, where a mushroom is fastest. `depth` limits how far rounding can build up, and is
// never reached, since 20 halvings make any run shorter than the tolerance.
fn steps(ring: Ring, run: Stroke, depth: F64) -> List<Point> {
  require 1 <= depth <= 50
  claim result.size > 0 and identical(result[result.size - 1], run.to)
  claim every marking: Marking {
    if is_piece(marking, run, depth) { is_true_path(ring.spore.place(), marking, run.from, result) }
  }

  halfway = (run.from + run.to) / 2
  radius_then = (ring.radius_at(run.from) + ring.radius_at(run.to)) / 2
  middle = run.middle()
  if radius_then - ring.radius_at(halfway) <= tolerance and distance(halfway, middle) <= tolerance {
    prove every marking: Marking {
      if is_piece(marking, run, depth) {
        is_true_step(ring.spore.place(), marking, run.from, run.to)
      }
    } by {
      strokes.halfway_makes_true_step(ring.spore.place(), marking, run, depth)
    }

    return [run.to]
  }

  (first, second) = (Stroke { ..run, to: middle }, Stroke { ..run, from: middle })
  prove every marking: Marking {
    if is_piece(marking, run, depth) {
      is_piece(marking, first, depth + 1) and is_piece(marking, second, depth + 1)
    }
  } by {
    strokes.middle_is_on(marking, run, depth)
    strokes.stays_on(marking, run.from, depth)
  }

  steps(ring, first, depth + 1) + steps(ring, second, depth + 1)
}

spec fn is_true_path(spore: Point, marking: Marking, start: Point, places: [Point]) -> Bool {
  every i in 0..places.size {
    is_true_step(spore, marking, if i == 0 { start } else { places[i - 1] }, places[i])
  }
}

// A toadstool whose foot is at the origin. It rocks on that foot as it runs, twice a second, which
// fits a loop of whole seconds.
fn figure(team: Team) -> Text {
  tones = palette.tones(team)
  lean = if team is :ruby { 7 } else { -7 }
  """
    <radialGradient id="{team.name}-cap" cx="0.38" cy="0.3" r="0.75">
    <stop stop-color="{tones.bright}"/><stop offset="0.45" stop-color="{tones.body}"/><stop offset="1" stop-color="{tones.deep}"/>
    </radialGradient>
    <radialGradient id="{team.name}-glow">
    <stop stop-color="{tones.bright}" stop-opacity="0.95"/><stop offset="0.4" stop-color="{tones.body}" stop-opacity="0.55"/><stop offset="1" stop-color="{tones.body}" stop-opacity="0"/>
    </radialGradient>
    <g id="{team.name}">
    <circle r="2200" fill="url(#{team.name}-glow)"/>
    <g stroke="{lead}" stroke-width="230">
    <animateTransform attributeName="transform" type="rotate" keyTimes="0;0.5;1" values="{lean};{-lean};{lean}" dur="0.5s" repeatCount="indefinite"/>
    <path d="M-480,-2000C-480,-1200 -820,-700 -720,-200Q-620,260 0,260Q620,260 720,-200C820,-700 480,-1200 480,-2000Z" fill="#fff4d6"/>
    <path d="M-2150,-2050C-2150,-3500 -1100,-4250 0,-4250C1100,-4250 2150,-3500 2150,-2050Q2150,-1600 0,-1600Q-2150,-1600 -2150,-2050Z" fill="url(#{team.name}-cap)"/>
    <g fill="#fffaf0" stroke-width="110"><circle cx="-1150" cy="-2600" r="380"/><circle cx="-80" cy="-3450" r="430"/><circle cx="1180" cy="-2750" r="360"/><circle cx="150" cy="-2250" r="260"/></g>
    </g>
    </g>
    """
}
