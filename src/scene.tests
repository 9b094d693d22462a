// Works out what a viewer paints, and where. It follows every group, `use`, transform and animation
// on the way to a shape, where the player looks at one tag alone.
import colors
import ./model { Place }
import ./player { Track, numbers }
import ./teams { Team }

// Anything else, such as `display`, `style`, `begin` or `additive`, could move, hide or stop a
// shape without this file knowing. So a picture that has it is refused until it's modeled here.
table known_attributes(tag: Str) -> Str? {
  "svg"                       => "xmlns viewBox"
  "title" or "desc" or "defs" => ""
  "g"                         => "transform clip-path"
  "use"                       => "transform href"
  "path"                      => "d"
  "circle"                    => "cx cy r"
  "rect"                      => "x y width height"
  "clipPath"                  => ""
  "radialGradient"            => "gradientUnits cx cy r fx fy"
  "stop"                      => "offset stop-color stop-opacity"
  "animate"                   => "href attributeName calcMode keyTimes values dur repeatCount"
  "animateTransform"          => "attributeName type keyTimes values dur repeatCount"
  else                        => none
}

const on_any_tag: List<Text> = [
  "id", "class", "visibility", "opacity", "fill", "fill-opacity",
  "stroke", "stroke-opacity", "stroke-width", "stroke-linecap", "stroke-linejoin",
]

pub data Element {
  tag: Text,
  attributes: Map<Text, Text>,
  tracks: List<Track> = [],
  children: List<Frozen<Element>> = [],
}

// One painting of a path, circle or rectangle. `lineage` leads from the root to that element.
pub data Shape { lineage: List<Frozen<Element>> }

// The shapes are in the order that they're painted.
pub data Scene { by_id: Map<Text, Frozen<Element>>, shapes: List<Shape> }

pub fn Scene.new(picture: Str) -> Scene {
  var by_id = Map<Text, Frozen<Element>>(), unclosed = List<Element>()
  for piece in picture.split('<').list()[1..] {
    tag = piece.cut('>').0
    if not tag.starts_with("/") { unclosed.push(opened(tag)) }
    if not (tag.starts_with("/") or tag.ends_with("/")) { continue }

    element = Frozen.of(unclosed.pop() else panic("<{tag}> closes nothing"))
    if element.attributes.get("id") is some(id) { by_id[id] = element }
    edit parent = unclosed.last() else return Scene { by_id, shapes: painted(by_id, [element]) }
    if element.tag == "animate" and element.attributes.get("href") is some(link) {
      // It may be outside its target, but only just after it.
      edit sibling = parent.children.last() else panic("{link} isn't modeled")
      id = link.trim_prefix("#")
      if sibling.attributes.get("id") != id { panic("{link} isn't modeled") }
      sibling.edit_value(animated => { animated.tracks += player.tracks(tag) })
      by_id[id] = sibling
    } else if element.tag.starts_with("animate") {
      parent.tracks += player.tracks(tag)
    } else {
      parent.children.push(element)
    }
  }

  panic("the picture isn't closed")
}

fn opened(markup: Str) -> Element {
  (tag, rest) = markup.trim_suffix("/").cut(' ')
  known = known_attributes(tag) else panic("<{tag}> isn't modeled")
  parts = (rest else "").split('"').list()
  var attributes = Map<Text, Text>()
  for i in 1..parts.size by 2 {
    name = parts[i - 1].trim().trim_suffix("=")
    if not (on_any_tag.has(name) or known.words().has(name)) {
      panic("{tag}'s {name} isn't modeled")
    }

    attributes[name] = parts[i]
  }

  Element { tag, attributes }
}

fn painted(by_id: Map<Text, Frozen<Element>>, lineage: List<Frozen<Element>>) -> List<Shape> {
  element = lineage[lineage.size - 1]
  match element.tag {
    "path" | "circle" | "rect" => [Shape { lineage }]
    "svg" | "g" => element.children.flat_map(child => painted(by_id, lineage + [child]))
    "use" => painted(by_id, lineage + [target(by_id, element.attributes["href"])])
    else => []
  }
}

// Finds what "#id" or "url(#id)" refers to.
fn target(by_id: Map<Text, Frozen<Element>>, link: Str) -> Frozen<Element> {
  by_id[link.trim_prefix("url(").trim_suffix(")").trim_prefix("#")]
}

// Returns the shapes that have this class or id, or are inside something that does. An id's prefix
// is left out.
pub fn Scene.named(self, name: Str) -> List<Shape> { @shapes.filter(shape => shape.is_named(name)) }

pub fn Shape.is_named(self, name: Str) -> Bool {
  @lineage.any(part => {
    part.attributes.get("class") == name
      or (part.attributes.get("id") is some(id) and id.split('_').last() == name)
  })
}

// A trail and a spore have no name, so they're known by a gradient and by a radius.
pub fn Scene.trails(self) -> List<Shape> {
  @shapes.filter(shape => (shape.get("stroke", 0) else "").ends_with("-wake)"))
}

pub fn Shape.is_spore(self) -> Bool { @get("r", 0) == "560" }

pub fn Shape.tag(self) -> Text { @lineage[@lineage.size - 1].tag }

// Returns an attribute's value this long after the picture was opened.
pub fn Element.get(self, name: Str, seconds: F64) -> Text? {
  for track in @tracks {
    if track.name == name and track.progress(seconds) is some(progress) {
      return track.text_at(progress)
    }
  }

  @attributes.get(name)
}

// The same for an attribute that a shape may inherit.
pub fn Shape.get(self, name: Str, seconds: F64) -> Text? {
  for part in reverse @lineage {
    if part.get(name, seconds) is some(value) { return value }
  }

  none
}

pub fn Shape.number(self, name: Str, seconds: F64) -> F64 {
  numbers(@get(name, seconds) else "0")[0]
}

// Returns how much a shape's "fill" or "stroke" covers what's behind it, from 0 to 1.
pub fn Shape.strength(self, paint: Str, seconds: F64) -> F64 {
  if @get("visibility", seconds) == "hidden" or (@get(paint, seconds) else "none") == "none" {
    return 0
  }

  var strength = numbers(@get("{paint}-opacity", seconds) else "1")[0]
  for part in @lineage {
    strength *= numbers(part.get("opacity", seconds) else "1")[0]
  }

  strength
}

// Returns where in the window a point of the shape's own coordinates is painted.
pub fn Shape.place(self, x: F64, y: F64, seconds: F64) -> Place {
  var place = Place { x, y }
  for part in reverse @lineage {
    transforms = part.get("transform", seconds) else continue
    for transform in reverse transforms.words().list() { place = moved(place, transform) }
  }

  place
}

fn moved(place: Place, transform: Str) -> Place {
  (kind, some(arguments)) = transform.trim_suffix(")").cut('(') else panic("{transform} is odd")
  (x, y) = (place.x, place.y)
  match (kind, numbers(arguments)) {
    ("translate", [right, down]) => Place { x: x + right, y: y + down }
    ("scale", [both]) => Place { x: x * both, y: y * both }
    ("scale", [wide, high]) => Place { x: x * wide, y: y * high }
    ("rotate", [degrees]) => {
      (cos, sin) = (degrees.to_radians().cos(), degrees.to_radians().sin())
      Place { x: x * cos - y * sin, y: x * sin + y * cos }
    }
    else => panic("{transform} isn't modeled")
  }
}

pub fn Shape.center(self, seconds: F64) -> Place {
  @place(@number("cx", seconds), @number("cy", seconds), seconds)
}

// Returns places along a path of separate lines and short arcs, about `spacing` apart.
pub fn Shape.trace(self, spacing: F64, seconds: F64) -> List<Place> {
  outline = @get("d", seconds) else panic("it isn't a path")
  outline.split('M')
    .list()[1..]
    .flat_map(stroke => trace_stroke(stroke, spacing))
    .map(at => @place(at.x, at.y, seconds))
}

pub fn trace_stroke(stroke: Str, spacing: F64) -> List<Place> {
  found = numbers(stroke.replace("L", ",").replace("A", ",").replace(" ", ","))
  from = Place { x: found[0], y: found[1] }
  to = Place { x: found[found.size - 2], y: found[found.size - 1] }
  (right, down, chord) = (to.x - from.x, to.y - from.y, model.apart(from, to))
  count = (chord / spacing).ceil().to_int() else panic("{stroke} has no length")
  shares = List.filled_by(count + 1, i => F64(i) / F64(count))
  if not stroke.contains("A") {
    return shares.map(share => Place { x: from.x + right * share, y: from.y + down * share })
  }

  [_, _, radius, other_radius, _, is_large, sweep, _, _] = found else panic("{stroke} is odd")
  if radius != other_radius or is_large != 0 { panic("{stroke} isn't modeled") }

  // A sweep of 1 is clockwise, which puts the center to the right of the chord.
  sign = 2 * sweep - 1
  aside = sign * (radius.powi(2) - chord.powi(2) / 4).sqrt() / chord
  center = Place { x: from.x + right / 2 - down * aside, y: from.y + down / 2 + right * aside }
  first = (from.y - center.y).atan2(from.x - center.x)
  angles = shares.map(share => first + share * sign * 2 * (chord / 2 / radius).asin())
  angles.map(angle => Place {
    x: center.x + radius * angle.cos(),
    y: center.y + radius * angle.sin(),
  })
}

// The least upright rectangle around something, in the window's coordinates.
pub data Bounds { left: F64, top: F64, right: F64, bottom: F64 }

// For a rectangle, or a path that has no arcs. A curve is bounded by its control points.
pub fn Shape.bounds(self, seconds: F64) -> Bounds {
  corners: List<Place> = if @get("d", seconds) is some(outline) {
    outline.split_in(ascii_set("MLCQZ "))
      .filter(pair => not pair.is_empty())
      .map(pair => @place(numbers(pair)[0], numbers(pair)[1], seconds))
  } else {
    (x, y) = (@number("x", seconds), @number("y", seconds))
    (width, height) = (@number("width", seconds), @number("height", seconds))
    [@place(x, y, seconds), @place(x + width, y + height, seconds)]
  }

  bounds_of(corners)
}

pub fn bounds_of(corners: [Place]) -> Bounds {
  (xs, ys) = (corners.map(at => at.x).sorted_by(x => x), corners.map(at => at.y).sorted_by(y => y))
  Bounds { left: xs[0], top: ys[0], right: xs[xs.size - 1], bottom: ys[ys.size - 1] }
}

// Returns the rectangles outside which the shape is cut off.
pub fn Scene.clips(self, shape: Shape, seconds: F64) -> List<Bounds> {
  var clips = List<Bounds>()
  for i, part in shape.lineage {
    link = part.attributes.get("clip-path") else continue
    [outline] = target(@by_id, link).children else panic("{link} isn't one shape")
    clips.push(Shape { lineage: shape.lineage[..=i] + [outline] }.bounds(seconds))
  }

  clips
}

// Returns the team that a shape's "fill" or "stroke" looks like, judged by every color in it.
pub fn Scene.team_of(self, shape: Shape, paint: Str) -> Team? {
  value = shape.get(paint, 0) else "none"
  if not value.starts_with("url(") { return team_of_color(value) }
  stops = target(@by_id, value).children.map(stop => team_of_color(stop.attributes["stop-color"]))
  if stops.all(team => team == stops[0]) { stops[0] } else { none }
}

fn team_of_color(text: Str) -> Team? {
  color = try colors.parse(text)
  (red, green, blue) = (Int(color.red()), Int(color.green()), Int(color.blue()))
  if red > blue + 100 and blue > green { return :ruby }
  if red > green > blue + 80 { :amber } else { none }
}

// Returns the foot and the cap's color of each mushroom that's on show.
pub fn Scene.mushrooms(self, seconds: F64) -> List<(Place, Team)> {
  var found = List<(Place, Team)>()
  for shape in @named("mushroom") {
    if shape.tag() != "path" or shape.strength("fill", seconds) == 0 { continue }
    if @team_of(shape, "fill") is some(team) { found.push((shape.place(0, 0, seconds), team)) }
  }

  found
}

test "a shape is placed by every group, use and animation on the way to it" {
  scene = Scene("""
    <svg><defs><g id="dot" transform="scale(2)"><circle cx="1" fill="red"/></g></defs>
    <g transform="translate(10,0) rotate(90)" opacity="0.5"><use href="#dot">
    <animateTransform attributeName="transform" type="translate" keyTimes="0;1" values="0,0;8,0" dur="4s" repeatCount="2"/>
    </use></g></svg>
    """)
  [dot] = scene.shapes else panic("only the use paints it")
  expect dot.is_named("dot") and dot.strength("fill", 0) == 0.5 and dot.strength("stroke", 0) == 0

  // After two loops the animation has stopped.
  (seconds, y) = each((0.0, 2.0), (1.0, 4.0), (7.0, 8.0), (9.0, 2.0))
  expect model.apart(dot.center(seconds), Place { x: 10, y }) < 1e-9
}
