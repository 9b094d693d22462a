// Plays the spores in turn, in one loop. Times are in seconds from the loop's start.
import ./ring { Ring, first_radius, speed }
import ./runs
import ./spore { Spore }
import ./teams { Mushroom }

pub const max_spores = 9

// A match of two spores or more ends with this many seconds of full time.
pub const full_time_seconds = 3

pub type Spores = List<Spore> where 1 <= it.size <= max_spores

// A length that's chosen for every turn. Without one, each lasts as long as its ring needs.
pub type TurnSeconds = Int where 10 <= it <= 60, "has to be from 10 to 60"

// One spore's game, and its place in the loop.
pub type Turn {
  pub readonly number: Int,  // from 1
  pub readonly start: Int,
  pub readonly seconds: Int,
  pub readonly ring: Ring,
  pub readonly mushrooms: List<Mushroom>,
}
  // Each run has one mushroom, and there are no others.
  claim identical(@mushrooms.map(mushroom => mushroom.run), runs.find(@ring))

  // These limit how far a time can be off by rounding.
  claim 0 <= @start <= 60 * max_spores and 10 <= @seconds <= 60 and 10 <= @ring.seconds <= 60

pub type Schedule {
  pub readonly turns: List<Turn>,
  pub readonly seconds: Int,    // the length of the whole loop
  pub readonly is_match: Bool,  // one spore alone has no scoreboard, football or full time
}

pub fn Schedule.new(spores: Spores, turn_seconds: TurnSeconds? = none) -> Schedule {
  // Each spore has a turn, with the ring that it would have alone.
  claim result.turns.size == spores.size
  claim every i, turn in result.turns { turn.number == i + 1 and turn.ring == Ring(spores[i]) }

  // A length that's chosen holds wherever the spore lands.
  claim every turn in result.turns { turn.seconds == (turn_seconds else turn.ring.seconds) }

  // The next turn starts as one ends, and a match has three more seconds after the last.
  claim result.turns[0].start == 0
  claim every i in 1..spores.size {
    result.turns[i].start == result.turns[i - 1].start + result.turns[i - 1].seconds
  }

  claim result.seconds
      - (result.turns[spores.size - 1].start + result.turns[spores.size - 1].seconds)
    == if spores.size == 1 { 0 } else { 3 }

  // No two turns overlap, so only one ring is ever growing.
  claim every i, turn in result.turns {
    every later in result.turns[i + 1..] { turn.start + turn.seconds <= later.start }
  }

  rings = spores.map(spore => Ring(spore))
  lengths: List<Int> = rings.map(ring => turn_seconds else ring.seconds)
  is_match = spores.size > 1
  seconds = lengths.sum() + if is_match { full_time_seconds } else { 0 }
  turns = List.filled_by(rings.size, i => Turn {
    number: i + 1,
    start: lengths[..i].sum(),
    seconds: lengths[i],
    ring: rings[i],
    mushrooms: teams.line_up(rings[i]),
  })

  Schedule { turns, seconds, is_match }
}

pub fn Turn.end(self) -> Int { @start + @seconds }

// Returns how long the ring takes to reach its last radius, once the spore has landed. It hurries
// if the turn is too short for it, and otherwise the turn rests for any time that's left.
pub fn Turn.growing_seconds(self) -> Int { min(@seconds, @ring.seconds) - 1 }

// Returns when this turn's ring has a radius.
pub fn Turn.time_at(self, radius: F64) -> F64 {
  // The spore lands after a second, whatever the turn's length.
  claim if radius == 0 { (result - F64(@start + 1)).abs() <= 1e-9 }

  // No game spills into another turn, and none falls a nanosecond behind 6 meters a second.
  claim if -6000 <= radius <= @ring.last_radius() {
    F64(@start) - 1e-9 <= result <= F64(@start + @seconds) + 1e-9
      and result <= F64(@start + 1) + radius / 6000 + 1e-9
  }

  // With time to spare, it's no faster either.
  claim if @seconds >= @ring.seconds and -6000 <= radius <= @ring.last_radius() {
    result >= F64(@start + 1) + radius / 6000 - 1e-9
  }

  if radius > 0 and @seconds < @ring.seconds {
    return F64(@start + 1) + radius / @ring.last_radius() * F64(@growing_seconds())
  }

  F64(@start) + (radius - F64(first_radius)) / F64(speed)
}

// Returns an SVG id for something that each turn has one of. The first turn's has no number, so
// that a window of one spore, which has no turns to tell apart, has plain ids such as "ring".
pub fn Turn.id(self, name: Str) -> Text {
  if @number == 1 { name } else { "turn{@number}-{name}" }
}
