// Where the ring starts.
import random
import ./geometry { Point, point }
import ./pitch

type Along = Int where 0 <= it <= pitch.length
type Across = Int where 0 <= it <= pitch.width

// A place on the pitch. It's in whole millimeters, so that it's either exactly in line with a
// marking or clearly not.
pub data Spore { x: Along, y: Across }

// Returns the spore that a seed drops after `earlier` others. Each has a stream of its own,
// counting down from 0, since stream 1 cuts the glass.
pub fn Spore.from_seed(seed: Int, earlier: Size = 0) -> Spore {
  var rng = random.stream(seed, -earlier)
  Spore { x: rng.below(pitch.length + 1), y: rng.below(pitch.width + 1) }
}

pub fn Spore.place(self) -> Point { point(F64(@x), F64(@y)) }

// People write a spore in meters, as in "52.5,34".
pub Spore is Shown {
  fn text(self) -> Text { "{F64(@x) / 1000},{F64(@y) / 1000}" }
}

pub Spore is FromText {
  misfit = "must be X,Y in meters, from 0,0 at the top left corner to 105,68"

  fn read(text: Str) -> Spore? {
    (x, y) = text.cut(',')
    Spore { x: try Along.of(try millimeters(x)), y: try Across.of(try millimeters(try y)) }
  }
}

fn millimeters(meters: Str) -> Int? { (try meters.trim().to_float() * 1000).round().to_int() }
