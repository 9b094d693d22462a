// A slow, plain model of ring and chalk, with its measurements from the Laws of the Game. It works
// on whole lines and circles, one radius at a time, and shares no geometry with the program.
import ./schedule { TurnSeconds }
import ./spore { Spore }

pub data Place { x: F64, y: F64 }

pub fn place_of(spore: Spore) -> Place { Place { x: F64(spore.x), y: F64(spore.y) } }

pub fn apart(a: Place, b: Place) -> F64 { (a.x - b.x).hypot(a.y - b.y) }

// A line along or across the pitch, as a box with no thickness.
data Line { left: F64, top: F64, right: F64, bottom: F64 }

// The part of a circle that's on the pitch, between `left` and `right`.
data Circle { x: F64, y: F64, radius: F64, left: F64 = 0, right: F64 = 105_000 }

fn box(left: F64, top: F64, right: F64, bottom: F64) -> List<Line> {
  [
    Line { left, right, top, bottom: top },
    Line { left, right, top: bottom, bottom },
    Line { left, right: left, top, bottom },
    Line { left: right, right, top, bottom },
  ]
}

const lines: List<Line> = box(0, 0, 105_000, 68_000)
  + [Line { left: 52_500, right: 52_500, top: 0, bottom: 68_000 }]
  + box(0, 13_840, 16_500, 54_160).filter(side => side.right > 0)
  + box(0, 24_840, 5500, 43_160).filter(side => side.right > 0)
  + box(88_500, 13_840, 105_000, 54_160).filter(side => side.left < 105_000)
  + box(99_500, 24_840, 105_000, 43_160).filter(side => side.left < 105_000)

const circles: List<Circle> = [
  Circle { x: 52_500, y: 34_000, radius: 9150 },
  Circle { x: 11_000, y: 34_000, radius: 9150, left: 16_500 },
  Circle { x: 94_000, y: 34_000, radius: 9150, right: 88_500 },
  Circle { x: 52_500, y: 34_000, radius: 500 },
  Circle { x: 11_000, y: 34_000, radius: 500 },
  Circle { x: 94_000, y: 34_000, radius: 500 },
  Circle { x: 0, y: 0, radius: 1000 },
  Circle { x: 0, y: 68_000, radius: 1000 },
  Circle { x: 105_000, y: 0, radius: 1000 },
  Circle { x: 105_000, y: 68_000, radius: 1000 },
]

// Returns every point where a ring of this radius crosses the chalk.
pub fn crossings(spore: Spore, radius: F64) -> List<Place> {
  Place { x, y } = place_of(spore)
  var found = List<Place>()

  // If the ring misses, a square root is NaN, and so the place fails its comparisons.
  for sign in [-1.0, 1.0] {
    for line in lines {
      place = if line.top == line.bottom {
        Place { x: x + sign * (radius.powi(2) - (line.top - y).powi(2)).sqrt(), y: line.top }
      } else {
        Place { x: line.left, y: y + sign * (radius.powi(2) - (line.left - x).powi(2)).sqrt() }
      }

      if line.left <= place.x <= line.right and line.top <= place.y <= line.bottom {
        found.push(place)
      }
    }

    for circle in circles {
      gap = (x - circle.x).hypot(y - circle.y)
      cosine = (gap.powi(2) + circle.radius.powi(2) - radius.powi(2)) / (2 * gap * circle.radius)
      angle = (y - circle.y).atan2(x - circle.x) + sign * cosine.acos()
      place = Place {
        x: circle.x + circle.radius * angle.cos(),
        y: circle.y + circle.radius * angle.sin(),
      }

      if circle.left <= place.x <= circle.right and 0 <= place.y <= 68_000 { found.push(place) }
    }
  }

  found
}

// Returns how far a place is from the nearest chalk.
pub fn off_chalk(place: Place) -> F64 {
  var least = F64.infinity()
  for line in lines {
    nearest = Place {
      x: place.x.clamp(line.left, line.right),
      y: place.y.clamp(line.top, line.bottom),
    }

    least = min(least, apart(place, nearest))
  }

  for circle in circles {
    if circle.left <= place.x <= circle.right and 0 <= place.y <= 68_000 {
      least = min(least, (apart(place, Place { x: circle.x, y: circle.y }) - circle.radius).abs())
    }
  }

  least
}

// Returns places all along the chalk, no more than a quarter of a meter apart.
pub fn chalk_samples() -> List<Place> {
  var places = List<Place>()
  for line in lines {
    (wide, high) = (line.right - line.left, line.bottom - line.top)
    count = ((wide + high) / 250).ceil().to_int() else panic("a line has a length")
    for i in 0..=count {
      share = F64(i) / F64(count)
      places.push(Place { x: line.left + wide * share, y: line.top + high * share })
    }
  }

  for circle in circles {
    for i in 0..240 {
      angle = (1.5 * F64(i)).to_radians()
      (x, y) = (circle.x + circle.radius * angle.cos(), circle.y + circle.radius * angle.sin())
      if circle.left <= x <= circle.right and 0 <= y <= 68_000 { places.push(Place { x, y }) }
    }
  }

  places
}

// Returns spores on the lines, junctions, posts and centers, and a millimeter to each side of them,
// where events tie or nearly do.
pub fn awkward_spores() -> List<Spore> {
  var spores = List<Spore>()
  for x in [0, 1000, 5500, 11_000, 16_500, 20_150, 43_350, 52_500, 94_000, 105_000] {
    for y in [0, 1000, 13_840, 24_840, 24_850, 26_688, 30_340, 34_000, 68_000] {
      for (right, down) in [(0, 0), (1, 0), (-1, 0), (0, 1), (0, -1), (1, 1)] {
        if 0 <= x + right <= 105_000 and 0 <= y + down <= 68_000 {
          spores.push(Spore { x: x + right, y: y + down })
        }
      }
    }
  }

  spores
}

// Returns a long match, most of whose spores are awkward.
pub fn nine_spores() -> List<Spore> {
  places = [
    (0, 0),
    (105_000, 68_000),
    (52_500, 34_000),
    (32_384, 55_146),
    (52_500, 10_000),
    (0, 30_340),
    (104_999, 1),
    (90_000, 20_000),
    (11_001, 34_001),
  ]
  places.map(((x, y)) => Spore { x, y })
}

// Unless its length is chosen, a turn has a second for the spore to land, and the whole seconds
// that the ring takes to get more than 15 meters past the grass.
pub fn usual_seconds(spore: Spore) -> F64 {
  along = F64(max(spore.x, 105_000 - spore.x) + 5000)
  across = F64(max(spore.y, 68_000 - spore.y) + 5000)
  reach = (along * along + across * across).sqrt() + 15_000
  1 + (reach / 6000).floor() + 1
}

// Returns how many times as fast as usual a game goes, once its spore has landed.
pub fn haste(spore: Spore, turn_seconds: TurnSeconds?) -> F64 {
  chosen = turn_seconds else return 1
  max((usual_seconds(spore) - 1) / F64(chosen - 1), 1)
}

// Returns when each turn starts, and then when the last one ends.
pub fn starts(spores: [Spore], turn_seconds: TurnSeconds? = none) -> List<F64> {
  var times: List<F64> = [0]
  for spore in spores {
    length = if turn_seconds is some(chosen) { F64(chosen) } else { usual_seconds(spore) }
    times.push(times[times.size - 1] + length)
  }

  times
}

pub fn loop_seconds(spores: [Spore], turn_seconds: TurnSeconds? = none) -> F64 {
  starts(spores, turn_seconds)[spores.size] + if spores.size > 1 { 3 } else { 0 }
}

// Returns the square of the distance from a spore to the "left" or "right" goalmouth.
pub fn squared_gap(spore: Spore, end: Str) -> Int {
  along = if end == "left" { spore.x } else { 105_000 - spore.x }
  across = max((spore.y - 34_000).abs() - 3660, 0)
  along * along + across * across
}

// Returns how many seconds into its turn a spore's ring gets between an end's posts.
pub fn time_of_goal(spore: Spore, end: Str, turn_seconds: TurnSeconds? = none) -> F64 {
  1 + F64(squared_gap(spore, end)).sqrt() / 6000 / haste(spore, turn_seconds)
}

pub fn ends_that_count(spore: Spore) -> List<Text> {
  ends: List<Text> = ["left", "right"]
  ends.filter(end => ends.all(other => squared_gap(spore, end) <= squared_gap(spore, other)))
}
