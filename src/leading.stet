// Cuts the grass into panes: mown stripes of broken glass, diamond quarries in the areas, a fan in
// each penalty arc and a rose in the center circle.
import math { tau }
import random { Rng }
import ./convex
import ./geometry { Extent, Point, bearing, point }
import ./pitch { Area, End, apron }

// The family of greens that a pane is picked from.
pub type Glass = moss | emerald | lime | jade | pine

// A pane is convex, and its corners go clockwise.
pub data Pane { corners: List<Point>, glass: Glass }

// Returns the panes from the back to the front. The rose, the fans and the areas lie over others.
pub fn cut(edit rng: Rng) -> List<Pane> {
  var panes = surround(edit rng) + stripes(edit rng)
  for end in End.all {
    panes += fan(end)
    panes += quarries(end, pitch.penalty_area, 3, 7, [:jade, :emerald])
    panes += quarries(end, pitch.goal_area, 1, 3, [:lime, :moss])
  }

  panes + rose()
}

fn surround(edit rng: Rng) -> List<Pane> {
  (length, width, depth) = (F64(pitch.length), F64(pitch.width), F64(apron))
  var panes = List<Pane>()
  for top in [-depth, width] {
    side = Extent { low: point(-depth, top), high: point(length + depth, top + depth) }
    panes += shatter(edit rng, side, 22, 1, :pine)
  }

  for left in [-depth, length] {
    side = Extent { low: point(left, 0), high: point(left + depth, width) }
    panes += shatter(edit rng, side, 1, 13, :pine)
  }

  panes
}

// Two stripes are as deep as a penalty area, and four more reach the halfway line.
const stripe_edges: List<F64> = [0, 8250, 16_500, 25_500, 34_500, 43_500, 52_500]

fn stripes(edit rng: Rng) -> List<Pane> {
  var panes = List<Pane>()
  half_width = pitch.center_spot.y
  for end in End.all {
    for i in 1..stripe_edges.size {
      (back, front) = (stripe_edges[i - 1], stripe_edges[i])
      glass: Glass = if (i + Int(end)) % 2 == 0 { :moss } else { :emerald }
      if front > pitch.penalty_area.depth {
        stripe = Extent([end.at(back, -half_width), end.at(front, half_width)])
        panes += shatter(edit rng, stripe, 2, 13, glass)
      } else {
        for side in [-1.0, 1.0] {
          wing = Extent([
            end.at(back, side * half_width),
            end.at(front, side * pitch.penalty_area.half_width),
          ])
          panes += shatter(edit rng, wing, 2, 3, glass)
        }
      }
    }
  }

  panes
}

// Breaks a rectangle into irregular panes, one for each square of a grid.
fn shatter(edit rng: Rng, area: Extent, columns: Int, rows: Int, glass: Glass) -> List<Pane> {
  var sites = List<Point>()
  for column in 0..columns {
    for row in 0..rows {
      along = (F64(column) + 0.1 + 0.8 * rng.float()) / F64(columns)
      down = (F64(row) + 0.1 + 0.8 * rng.float()) / F64(rows)
      sites.push(area.at(along, down))
    }
  }

  sites.map(site => Pane { corners: cell(area, site, sites), glass })
}

// Leads an area in diamonds, with the two kinds of glass in alternate rows.
fn quarries(end: End, area: Area, deep: Int, wide: Int, kinds: [Glass; 2]) -> List<Pane> {
  bounds = Extent([end.at(0, -area.half_width), end.at(area.depth, area.half_width)])

  // The cells are cut as squares on their corners, and then stretched to fit the area.
  grid = Extent { low: point(0, 0), high: point(F64(2 * deep), F64(2 * wide)) }
  var sites = List<Point>()
  for column in 0..=2 * deep {
    for row in column % 2..=2 * wide by 2 { sites.push(point(F64(column), F64(row))) }
  }

  sites.map(site => Pane {
    corners: cell(grid, site, sites).map(at => bounds.at(at.x / grid.high.x, at.y / grid.high.y)),
    glass: if site.x.floor_mod(2) == 0 { kinds[0] } else { kinds[1] },
  })
}

// Returns the Voronoi cell of a site: the part of the area that's nearer to it than to the others.
fn cell(area: Extent, site: Point, sites: [Point]) -> List<Point> {
  var corners = area.corners()
  for other in sites {
    if other != site {
      corners = convex.trim(corners, (site + other) / 2, other - site)
    }
  }

  corners
}

// The wedges spread from the penalty spot, and the penalty area hides all but their tips.
fn fan(end: End) -> List<Pane> {
  arc = end.penalty_arc()
  spot = end.at(pitch.penalty_distance, 0)
  half_sweep = ((arc.to.y - spot.y) / pitch.circle_radius).asin() / tau
  first = (if end is :left { 0.0 } else { 0.5 }) - half_sweep
  List.filled_by(7, i => {
    (from, to) = (first + half_sweep * F64(2 * i) / 7, first + half_sweep * F64(2 * i + 2) / 7)
    Pane {
      corners: wedge(spot, pitch.circle_radius, from, to),
      glass: if i % 2 == 0 { :pine } else { :lime },
    }
  })
}

fn rose() -> List<Pane> {
  (center, radius) = (pitch.center_spot, pitch.circle_radius)
  var ground = List<Pane>(), petals = List<Pane>(), heart = List<Pane>()
  for i in 0..12 {
    (from, to) = (F64(i) / 12, F64(i + 1) / 12)
    ground.push(Pane {
      corners: wedge(center, radius, from - 1.0 / 24, to - 1.0 / 24),
      glass: :pine,
    })

    petals.push(Pane {
      corners: petal((from + to) / 2),
      glass: if i % 2 == 0 { :lime } else { :jade },
    })

    heart.push(Pane {
      corners: wedge(center, 2900, from, to),
      glass: if i % 2 == 0 { :emerald } else { :moss },
    })
  }

  ground + petals + heart
}

// A petal fills its twelfth of the rose at first, and then narrows to a point like a lancet.
fn petal(turn: F64) -> List<Point> {
  side = List.filled_by(7, i => (5600 + 3100 * F64(i) / 6, (1 - (F64(i) / 6).powi(2)) / 24))
  var corners: List<Point> = [pitch.center_spot]
  for (radius, spread) in side {
    corners.push(pitch.center_spot + bearing(turn - spread) * radius)
  }

  for (radius, spread) in reverse side[..6] {
    corners.push(pitch.center_spot + bearing(turn + spread) * radius)
  }

  corners
}

// `from` and `to` are shares of a whole turn.
fn wedge(center: Point, radius: F64, from: F64, to: F64) -> List<Point> {
  [center] + List.filled_by(5, i => center + bearing(from + (to - from) * F64(i) / 4) * radius)
}
