// The ring, which is also its game's clock: all of the play is timed by the ring's radius.
import ./geometry { Point, distance }
import ./pitch
import ./spore { Spore }

// How many millimeters the radius grows in a second, unless a short turn hurries it.
pub const speed = 6000

// The spore takes a second to land, and during that second the radius counts up to 0.
pub const first_radius = -speed

// How far behind the ring the last of its light goes out.
pub const afterglow = 15_000

// `seconds` is how long its game takes at that speed, with the landing.
pub type Ring { pub readonly spore: Spore, pub readonly seconds: Int }

pub fn Ring.new(spore: Spore) -> Ring {
  claim result.spore == spore

  // By the end of the game, the ring and its afterglow have passed all of the grass.
  claim every x in -pitch.apron..=pitch.length + pitch.apron {
    every y in -pitch.apron..=pitch.width + pitch.apron {
      is_behind_afterglow(result, x - spore.x, y - spore.y)
    }
  }

  along = max(spore.x, pitch.length - spore.x) + pitch.apron
  across = max(spore.y, pitch.width - spore.y) + pitch.apron
  past_farthest_corner = (along * along + across * across).isqrt() + 1
  Ring { spore, seconds: (past_farthest_corner + afterglow - first_radius).ceil_div(speed) }
}

spec fn is_behind_afterglow(ring: Ring, x: Int, y: Int) -> Bool {
  dark_radius = first_radius + ring.seconds * speed - afterglow
  dark_radius > 0 and x * x + y * y < dark_radius * dark_radius
}

pub fn Ring.last_radius(self) -> F64 { F64(first_radius + @seconds * speed) }

// Returns the radius at which the ring passes through a point.
pub fn Ring.radius_at(self, place: Point) -> F64 { distance(place, @spore.place()) }

// Returns how much of the game has gone when the ring has this radius, from 0 to 1.
pub fn Ring.progress(self, radius: F64) -> F64 {
  (radius - F64(first_radius)) / F64(@seconds * speed)
}

expect Ring(Spore { x: 52_500, y: 34_000 }).seconds == 16
expect Ring(Spore { x: 105_000, y: 0 }).seconds == 26
