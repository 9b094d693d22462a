// Draws the mushrooms, and moves each along its run in step with the ring.
import ./animation { key }
import ./geometry { Point, Stroke, distance }
import ./palette { lead }
import ./ring { Ring }
import ./svg
import ./teams { Mushroom, Team }

// How far a mushroom may stray from the ring or the chalk halfway between two keyframes. Anywhere
// else it strays less than twice as far, since distance from a point is convex along a straight
// step. That leaves room for rounding within the promised millimeter.
const tolerance: F64 = 0.4

pub fn draw(ring: Ring, mushrooms: [Mushroom]) -> Text {
  """
    <defs>
    {Team.all.map(team => figure(team)).join("\n")}
    </defs>
    {mushrooms.map(mushroom => runner(ring, mushroom)).join("\n")}
    """
}

// Each keyframe is a point of the chalk, at the time that the ring passes through that point.
fn runner(ring: Ring, mushroom: Mushroom) -> Text {
  run = mushroom.run
  places = [run.from] + steps(ring, run)
  keys = places.map(place => key(ring.radius_at(place), svg.pair(place)))
  show = animation.shown_between(ring, ring.radius_at(run.from), ring.radius_at(run.to))
  move = animation.transform(ring, "translate", keys)
  "<use class=\"mushroom\" href=\"#{mushroom.team.name}\" visibility=\"hidden\">{show}{move}</use>"
}

// Returns where each straight, even step along a run ends. They're short on curves, and just after
// a first touch, where a mushroom is fastest.
fn steps(ring: Ring, run: Stroke) -> List<Point> {
  halfway = (run.from + run.to) / 2
  radius_then = (ring.radius_at(run.from) + ring.radius_at(run.to)) / 2
  middle = run.middle()
  strays = max(radius_then - ring.radius_at(halfway), distance(halfway, middle))
  if strays <= tolerance { return [run.to] }

  steps(ring, Stroke { ..run, to: middle }) + steps(ring, Stroke { ..run, from: middle })
}

// A toadstool whose foot is at the origin. It rocks on that foot as it runs, twice a second, which
// fits a loop of whole seconds.
fn figure(team: Team) -> Text {
  tones = palette.tones(team)
  lean = if team is :ruby { 7 } else { -7 }
  """
    <radialGradient id="{team.name}-cap" cx="0.38" cy="0.3" r="0.75">
    <stop stop-color="{tones.bright}"/><stop offset="0.45" stop-color="{tones.body}"/><stop offset="1" stop-color="{tones.deep}"/>
    </radialGradient>
    <radialGradient id="{team.name}-glow">
    <stop stop-color="{tones.bright}" stop-opacity="0.95"/><stop offset="0.4" stop-color="{tones.body}" stop-opacity="0.55"/><stop offset="1" stop-color="{tones.body}" stop-opacity="0"/>
    </radialGradient>
    <g id="{team.name}">
    <circle r="2200" fill="url(#{team.name}-glow)"/>
    <g stroke="{lead}" stroke-width="230">
    <animateTransform attributeName="transform" type="rotate" keyTimes="0;0.5;1" values="{lean};{-lean};{lean}" dur="0.5s" repeatCount="indefinite"/>
    <path d="M-480,-2000C-480,-1200 -820,-700 -720,-200Q-620,260 0,260Q620,260 720,-200C820,-700 480,-1200 480,-2000Z" fill="#fff4d6"/>
    <path d="M-2150,-2050C-2150,-3500 -1100,-4250 0,-4250C1100,-4250 2150,-3500 2150,-2050Q2150,-1600 0,-1600Q-2150,-1600 -2150,-2050Z" fill="url(#{team.name}-cap)"/>
    <g fill="#fffaf0" stroke-width="110"><circle cx="-1150" cy="-2600" r="380"/><circle cx="-80" cy="-3450" r="430"/><circle cx="1180" cy="-2750" r="360"/><circle cx="150" cy="-2250" r="260"/></g>
    </g>
    </g>
    """
}
