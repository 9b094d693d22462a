// The pieces of SVG syntax. Nothing is escaped, since a window holds only numbers and the
// program's own words.
import ./geometry { Extent, Point, Stroke, distance }

// Writes a length to a tenth of a millimeter.
pub fn number(value: F64) -> Text { "{value.round_to(1)}" }

pub fn pair(at: Point) -> Text { "{number(at.x)},{number(at.y)}" }

// Puts a prefix on every id, and on every link to one.
pub fn prefix_ids(markup: Str, prefix: Str) -> Text {
  markup
    .replace(" id=\"", " id=\"{prefix}")
    .replace(" href=\"#", " href=\"#{prefix}")
    .replace("url(#", "url(#{prefix}")
}

// Returns the place and size of a `rect`. Its `y` is left out if it's 0, which is the default.
pub fn rectangle(extent: Extent) -> Text {
  (corner, size) = (extent.low, extent.high - extent.low)
  top = if corner.y == 0 { "" } else { " y=\"{number(corner.y)}\"" }
  "x=\"{number(corner.x)}\"{top} width=\"{number(size.x)}\" height=\"{number(size.y)}\""
}

// Returns the `d` of a closed shape, to the nearest millimeter.
pub fn polygon(corners: [Point]) -> Text {
  "M{corners.map(corner => pair(corner.map(length => length.round()))).join(" ")}Z"
}

// Returns the `d` of a path that draws these strokes.
pub fn path_of(strokes: [Stroke]) -> Text {
  strokes.map(stroke => "M{pair(stroke.from)}{course(stroke)}{pair(stroke.to)}").join("")
}

fn course(stroke: Stroke) -> Text {
  center = stroke.center else return "L"
  radius = number(distance(stroke.from, center))
  is_clockwise = (stroke.from - center).cross(stroke.to - center) > 0
  "A{radius},{radius} 0 0 {if is_clockwise { 1 } else { 0 }} "
}
