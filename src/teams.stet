// Puts a mushroom on each run, and passes the colors on from one run to the next.
import ./geometry { Point, Stroke }
import ./ring { Ring }
import ./runs

pub type Team = ruby | amber

table rival(team: Team) -> Team {
  :ruby  => :amber
  :amber => :ruby
}

// A mushroom, for the length of one run. At a junction, those on the next runs take over from it.
pub data Mushroom { run: Stroke, team: Team }

// Returns the mushrooms in the order that they set off.
pub fn line_up(ring: Ring) -> List<Mushroom> {
  // Each run has one mushroom, and there are no others.
  claim identical(result.map(mushroom => mushroom.run), runs.find(ring))

  var mushrooms = List<Mushroom>()
  for run in runs.find(ring) {
    mushrooms.push(Mushroom { run, team: team_for(ring, run, mushrooms) })
  }

  mushrooms
}

// `earlier` has every mushroom that has set off, and so all those that arrive where this run
// starts.
fn team_for(ring: Ring, run: Stroke, earlier: [Mushroom]) -> Team {
  // If one mushroom has burst from a spot that none runs to, the next is its rival.
  claim if earlier.all(other => other.run.to != run.from) {
    if earlier.filter(other => other.run.from == run.from) is [first] { result != first.team }
  }

  // The first to leave a place that just one runs to, as at a corner, has that one's color.
  claim if earlier.all(other => other.run.from != run.from) {
    if earlier.filter(other => other.run.to == run.from) is [only] { result == only.team }
  }

  arrivals = earlier.filter(other => other.run.to == run.from)
  siblings = earlier.filter(other => other.run.from == run.from)
  parent = arrivals.max_by(other => alignment(run, other.run.last_heading()))

  // One that runs straight on keeps its color.
  if parent is some(other) and alignment(run, other.run.last_heading()) > same_line {
    return other.team
  }

  // Two that sprint apart along one line are rivals.
  twin = siblings.first_where(other => alignment(run, -other.run.first_heading()) > same_line)
  if twin is some(other) { return rival(other.team) }

  // One that turns a corner or branches off has the color of the one that turns least to lead it.
  if parent is some(other) { return other.team }

  // Two that burst from a corner are rivals too.
  if siblings.first() is some(other) { return rival(other.team) }

  is_clockwise = (run.from - ring.spore.place()).cross(run.first_heading()) > 0
  if is_clockwise { :ruby } else { :amber }
}

// Returns the cosine of the turn from a heading onto a run.
fn alignment(run: Stroke, heading: Point) -> F64 { run.first_heading().dot(heading) }

// Headings that are better aligned than this differ only by rounding.
const same_line: F64 = 0.999
