// Works out which of each pane can be seen, past other panes, the nets, the lead and the chalk.
import ./convex { Boxed }
import ./geometry { Point, Stroke, distance }
import ./leading { Pane }
import ./palette { chalk_lead, net_lead, pane_lead }
import ./pitch { End }

// Curves are followed by straight sides, which could leave slivers where the picture has none. So
// lead is taken to reach this much farther than it does, and green under 6 cm wide may be missed.
const overlap: F64 = 20

// A pane may be wholly hidden, or show its lead and no green. The green is in convex pieces.
pub data Exposure { is_hidden: Bool, green: List<List<Point>> }

// The panes are in order from the back to the front.
pub fn of_each(panes: [Pane]) -> List<Exposure> {
  (outlines, nets) = (panes.map(pane => pane.corners), End.all.map(end => end.net().corners()))
  glass = (outlines + nets).map(corners => Boxed(corners))
  leaded = outlines.map(corners => with_lead(corners, pane_lead))
    + nets.map(corners => with_lead(corners, net_lead))
    + pitch.chalk.flat_map(stroke => chalk_strips(stroke))

  List.filled_by(panes.size, i => Exposure {
    is_hidden: convex.uncovered(outlines[i], glass[i + 1..]).is_empty(),
    green: convex.uncovered(convex.shrunk(outlines[i], reach(pane_lead)), leaded[i + 1..]),
  })
}

fn with_lead(corners: [Point], width: F64) -> Boxed { Boxed(convex.grown(corners, reach(width))) }

fn reach(lead_width: F64) -> F64 { lead_width / 2 + overlap }

// An arc is halved until its pieces are all but straight.
fn chalk_strips(stroke: Stroke) -> List<Boxed> {
  middle = stroke.middle()
  if distance(middle, (stroke.from + stroke.to) / 2) <= overlap / 2 {
    return [with_lead([stroke.from, stroke.to], chalk_lead)]
  }

  chalk_strips(Stroke { ..stroke, to: middle }) + chalk_strips(Stroke { ..stroke, from: middle })
}
