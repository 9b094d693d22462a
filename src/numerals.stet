// Cuts numbers from bars of glass, so that they need no font.
import ./geometry { Point, point, unit }
import ./svg

// A digit's bars lie on a grid this wide, and twice this high.
const cell: F64 = 1450
const thickness: F64 = 680
const spacing: F64 = 2700

// Each bar joins two points of the grid, whose origin is the digit's center.
table Bar     | from: (F64, F64) | to: (F64, F64) {
  top         | (-0.5, -1)       | (0.5, -1)
  middle      | (-0.5, 0)        | (0.5, 0)
  bottom      | (-0.5, 1)        | (0.5, 1)
  upper_left  | (-0.5, -1)       | (-0.5, 0)
  upper_right | (0.5, -1)        | (0.5, 0)
  lower_left  | (-0.5, 0)        | (-0.5, 1)
  lower_right | (0.5, 0)         | (0.5, 1)
  upper_stem  | (0, -1)          | (0, 0)
  lower_stem  | (0, 0)           | (0, 1)
}

const digits: List<List<Bar>> = [
  [:top, :upper_left, :upper_right, :lower_left, :lower_right, :bottom],
  [:upper_stem, :lower_stem],
  [:top, :upper_right, :middle, :lower_left, :bottom],
  [:top, :upper_right, :middle, :lower_right, :bottom],
  [:upper_left, :upper_right, :middle, :lower_right],
  [:top, :upper_left, :middle, :lower_right, :bottom],
  [:top, :upper_left, :middle, :lower_left, :lower_right, :bottom],
  [:top, :upper_right, :lower_right],
  [:top, :upper_left, :upper_right, :middle, :lower_left, :lower_right, :bottom],
  [:top, :upper_left, :upper_right, :middle, :lower_right, :bottom],
]

// Returns the `d` of a number's bars.
pub fn outline(number: Size, center: Point) -> Text {
  written = "{number}"
  var bars = ""
  for i, digit in written.bytes {
    middle = center + point((F64(i) - F64(written.size - 1) / 2) * spacing, 0)
    for bar in digits[digit - '0'] { bars.add(svg.polygon(bar.corners(middle))) }
  }

  bars
}

// A bar overlaps its neighbors, and has its corners cut off.
fn Bar.corners(self, center: Point) -> List<Point> {
  (start, end) = (center + point(@from.0, @from.1) * cell, center + point(@to.0, @to.1) * cell)
  along = unit(end - start) * (thickness / 2)
  across = along.perpendicular()
  [start - along, start - across, end - across, end + along, end + across, start + across]
}
