// A slow, plain model of which glass can be seen where, from the finished picture alone.
import ./model { Place, apart }
import ./player { Track, numbers }
import ./scene { Bounds, Scene, Shape }

// Something opaque with straight sides.
pub data Sheet { corners: List<Place>, bounds: Bounds }

fn Sheet.new(take corners: List<Place>) -> Sheet {
  Sheet { bounds: scene.bounds_of(corners), corners }
}

// A pane, its changing color, and the sheets that hide some of it.
pub data PaintedPane { sheet: Sheet, fill: Track, in_front: List<Sheet> }

pub fn panes(picture: Str) -> List<PaintedPane> {
  shapes = Scene(picture).shapes.filter(shape => shape.is_named("pane") or is_opaque(shape))
  sheets = shapes.map(shape => sheet_of(shape))

  var found = List<PaintedPane>()
  for i, shape in shapes {
    if not shape.is_named("pane") { continue }
    [fill] = shape.lineage[shape.lineage.size - 1].tracks else panic("only its color changes")

    // A neighbor that only touches the pane hides none of it.
    places = sheets[i].places()
    in_front = sheets[i + 1..].filter(other => {
      overlap(other.bounds, sheets[i].bounds) and places.any(place => other.covers(place))
    })

    found.push(PaintedPane { sheet: sheets[i], fill, in_front })
  }

  found
}

fn is_opaque(shape: Shape) -> Bool {
  shape.strength("fill", 0) == 1 and (shape.get("fill", 0) else "").starts_with("#")
}

fn sheet_of(shape: Shape) -> Sheet {
  if shape.get("d", 0) is some(outline) {
    return Sheet(outlined(outline).corners.map(at => shape.place(at.x, at.y, 0)))
  }

  Bounds { left, top, right, bottom } = shape.bounds(0)
  corners = [(left, top), (right, top), (right, bottom), (left, bottom)]
  Sheet(corners.map(((x, y)) => Place { x, y }))
}

// Reads the `d` of a polygon.
pub fn outlined(outline: Str) -> Sheet {
  pairs = outline.trim_prefix("M").trim_suffix("Z").split(' ').map(pair => numbers(pair))
  Sheet(pairs.map(at => Place { x: at[0], y: at[1] }))
}

fn overlap(a: Bounds, b: Bounds) -> Bool {
  a.left < b.right and b.left < a.right and a.top < b.bottom and b.top < a.bottom
}

// A place is inside if an odd number of sides pass to its right.
fn Sheet.covers(self, place: Place) -> Bool {
  var is_inside = false
  for i, a in @corners {
    b = @corners[(i + 1) % @corners.size]
    if (a.y > place.y) == (b.y > place.y) { continue }
    if a.x + (b.x - a.x) * (place.y - a.y) / (b.y - a.y) > place.x { is_inside = not is_inside }
  }

  is_inside
}

// Returns some places on the sheet, among which are its nearest to `center` and its farthest.
pub fn Sheet.landmarks(self, center: Place) -> List<Place> {
  var places = @corners
  for i, a in @corners {
    b = @corners[(i + 1) % @corners.size]
    share = ((center.x - a.x) * (b.x - a.x) + (center.y - a.y) * (b.y - a.y)) / apart(a, b).powi(2)
    if 0 < share < 1 { places.push(part_way(a, b, share)) }
  }

  if @covers(center) { places.push(center) }
  places
}

fn part_way(a: Place, b: Place, share: F64) -> Place {
  Place { x: a.x + (b.x - a.x) * share, y: a.y + (b.y - a.y) * share }
}

pub fn PaintedPane.shows_at(self, place: Place) -> Bool {
  @sheet.covers(place) and not @in_front.any(other => other.covers(place))
}

// Returns places all over the sheet: a fine grid, and one just inside each corner.
fn Sheet.places(self) -> List<Place> {
  Bounds { left, top, right, bottom } = @bounds
  grid = List.filled_by(400, i => Place {
    x: left + (right - left) * (F64(i % 20) + 0.382) / 20,
    y: top + (bottom - top) * (F64(i / 20) + 0.707) / 20,
  })

  count = F64(@corners.size)
  middle = Place { x: @corners.sum(at => at.x) / count, y: @corners.sum(at => at.y) / count }
  (grid + @corners.map(corner => part_way(corner, middle, 0.01))).filter(place => @covers(place))
}

pub fn PaintedPane.places_on_show(self) -> List<Place> {
  @sheet.places().filter(place => @shows_at(place))
}

// Whether some of the pane can be seen at a distance from `center` that passes a test. The nearest
// and farthest such places are `center` itself or on the side of some sheet, so it looks along the
// sides, every 50 mm.
pub fn PaintedPane.shows_where(self, center: Place, accepts: fn(F64) -> Bool) -> Bool {
  if accepts(0) and @sheet.covers(center) and @may_be_clear_at(center) { return true }

  for depth, sheet in [@sheet] + @in_front {
    for i, a in sheet.corners {
      b = sheet.corners[(i + 1) % sheet.corners.size]
      count = (apart(a, b) / 50).ceil().to_int() else panic("a side has a length")
      for step in 0..count {
        place = part_way(a, b, F64(step) / F64(count))
        if not accepts(apart(place, center)) { continue }
        if (depth == 0 or @sheet.covers(place)) and @may_be_clear_at(place) { return true }
      }
    }
  }

  false
}

// Outlines are rounded to the millimeter, so this gives a place at a sheet's side the benefit of
// the doubt.
fn PaintedPane.may_be_clear_at(self, place: Place) -> Bool {
  [(1.0, 1.0), (1.0, -1.0), (-1.0, 1.0), (-1.0, -1.0)].any(((right, down)) => {
    not @in_front.any(other => other.covers(Place { x: place.x + right, y: place.y + down }))
  })
}
