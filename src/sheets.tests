// A slow, plain model of which glass can be seen where, from the finished picture alone. Every
// solid fill or stroke that's painted after a pane hides it, whatever that's a part of.
import ./model { Place, apart }
import ./player { Track, numbers }
import ./scene { Bounds, Scene, Shape }

// Something opaque with straight sides.
pub data Sheet { corners: List<Place>, bounds: Bounds }

fn Sheet.new(take corners: List<Place>) -> Sheet {
  Sheet { bounds: scene.bounds_of(corners), corners }
}

// A straight piece of a stroke, which hides all that's within `reach` of it.
pub data Strip { from: Place, to: Place, reach: F64 }

// A pane, its changing color if it has one, and the sheets and strips that may hide some of it.
pub data PaintedPane { sheet: Sheet, fill: Track?, in_front: List<Sheet>, strips: List<Strip> }

pub fn panes(picture: Str) -> List<PaintedPane> {
  var found = List<PaintedPane>(), sheets = List<Sheet>(), strips = List<Strip>()
  for shape in reverse Scene(picture).shapes {
    if is_solid(shape, "stroke") { strips += strips_of(shape) }
    if shape.is_named("pane") {
      changes = shape.lineage[shape.lineage.size - 1].tracks
      expect changes.size <= 1 and changes.all(change => change.name == "fill")
      sheet = sheet_of(shape)
      in_front = sheets.filter(other => overlap(other.bounds, sheet.bounds))
      near = strips.filter(strip => overlap(strip.bounds(), sheet.bounds))
      found.push(PaintedPane { sheet, fill: changes.first(), in_front, strips: near })
    }

    if shape.is_named("pane") or is_solid(shape, "fill") { sheets.push(sheet_of(shape)) }
  }

  found
}

// At the loop's start there's only the empty pitch, and a ring that has no size.
pub fn is_solid(shape: Shape, paint: Str) -> Bool {
  shape.strength(paint, 0) == 1
    and (shape.get(paint, 0) else "").starts_with("#")
    and shape.get("r", 0) != "0"
}

fn sheet_of(shape: Shape) -> Sheet {
  if shape.get("d", 0) is some(outline) {
    return Sheet(outlined(outline).corners.map(at => shape.place(at.x, at.y, 0)))
  }

  Bounds { left, top, right, bottom } = shape.bounds(0)
  corners = [(left, top), (right, top), (right, bottom), (left, bottom)]
  Sheet(corners.map(((x, y)) => Place { x, y }))
}

fn strips_of(shape: Shape) -> List<Strip> {
  reach = shape.number("stroke-width", 0) / 2
  outline = shape.get("d", 0) else return sheet_of(shape).sides(reach)
  outline.split('M').list()[1..].flat_map(part => {
    places = if part.contains("A") {
      scene.trace_stroke(part, 100)
    } else {
      outlined(part.replace("L", " ")).corners
    }

    sides = Sheet(places.map(at => shape.place(at.x, at.y, 0))).sides(reach)
    if part.ends_with("Z") { sides } else { copy sides[..sides.size - 1] }
  })
}

// Reads the `d` of a polygon.
pub fn outlined(outline: Str) -> Sheet {
  pairs = outline.trim_prefix("M").trim_suffix("Z").split(' ').map(pair => numbers(pair))
  Sheet(pairs.map(at => Place { x: at[0], y: at[1] }))
}

fn overlap(a: Bounds, b: Bounds) -> Bool {
  a.left < b.right and b.left < a.right and a.top < b.bottom and b.top < a.bottom
}

fn Sheet.side(self, index: Int, reach: F64 = 0) -> Strip {
  Strip { from: @corners[index], to: @corners[(index + 1) % @corners.size], reach }
}

fn Sheet.sides(self, reach: F64) -> List<Strip> {
  List.filled_by(@corners.size, i => @side(i, reach))
}

fn Strip.bounds(self) -> Bounds {
  Bounds {
    left: min(@from.x, @to.x) - @reach,
    top: min(@from.y, @to.y) - @reach,
    right: max(@from.x, @to.x) + @reach,
    bottom: max(@from.y, @to.y) + @reach,
  }
}

fn Strip.nearest_to(self, place: Place) -> Place {
  (right, down) = (@to.x - @from.x, @to.y - @from.y)
  along = (place.x - @from.x) * right + (place.y - @from.y) * down
  share = if along <= 0 { 0.0 } else { min(along / (right * right + down * down), 1) }
  Place { x: @from.x + right * share, y: @from.y + down * share }
}

// A place is inside if an odd number of sides pass to its right.
fn Sheet.covers(self, place: Place) -> Bool {
  var is_inside = false
  for i, a in @corners {
    b = @corners[(i + 1) % @corners.size]
    if (a.y > place.y) == (b.y > place.y) { continue }
    if a.x + (b.x - a.x) * (place.y - a.y) / (b.y - a.y) > place.x { is_inside = not is_inside }
  }

  is_inside
}

// Returns how far inside the sheet a place is, which is negative if it's outside.
fn Sheet.depth_at(self, place: Place) -> F64 {
  var least = F64.infinity()
  for i in 0..@corners.size { least = min(least, apart(place, @side(i).nearest_to(place))) }
  if @covers(place) { least } else { -least }
}

// Returns some places on the sheet, among which are its nearest to `center` and its farthest.
pub fn Sheet.landmarks(self, center: Place) -> List<Place> {
  var places = @corners + @sides(0).map(side => side.nearest_to(center))
  if @covers(center) { places.push(center) }
  places
}

// Whether the pane's green shows for `room` all around a place. A negative `room` lets the place be
// that far under whatever hides it.
pub fn PaintedPane.shows_at(self, place: Place, room: F64 = 0) -> Bool {
  @sheet.depth_at(place) >= room
    and @strips.all(strip => apart(place, strip.nearest_to(place)) - strip.reach >= room)
    and @in_front.all(other => -other.depth_at(place) >= room)
}

// The places that are from `near` to `far` away from a center.
pub data Band { center: Place, near: F64 = 0, far: F64 = F64.infinity() }

fn Band.has(self, place: Place, slack: F64) -> Bool {
  @near - slack <= apart(place, @center) <= @far + slack
}

// Whether the pane shows green in a band, at a place where that's at least `width` across.
pub fn PaintedPane.shows_in(self, band: Band, width: F64) -> Bool {
  Bounds { left, top, right, bottom } = @sheet.bounds
  middle = Place { x: (left + right) / 2, y: (top + bottom) / 2 }
  @search(band, width / 2, middle, max(right - left, bottom - top) / 2)
}

// Quarters a square, down to a few millimeters, for as long as some of it could be such a place.
fn PaintedPane.search(self, band: Band, room: F64, middle: Place, half_side: F64) -> Bool {
  to_corner = half_side * 1.415
  if not (band.has(middle, to_corner) and @shows_at(middle, room - to_corner)) { return false }
  if band.has(middle, 0) and @shows_at(middle, room) { return true }

  step = half_side / 2
  half_side > 2
    and [(step, step), (step, -step), (-step, step), (-step, -step)].any(
      ((right, down)) => @search(
        band,
        room,
        Place { x: middle.x + right, y: middle.y + down },
        step,
      )
    )
}
