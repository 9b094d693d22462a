// Shares a few SVG elements among many things that come and go. A browser works on every animated
// element in every frame, even a hidden one, so a long match can't have one for each mushroom.
import ./geometry { Extent }

// An actor is an element that always shows the same figure, of which there are two.
pub type Figure = Int where 0 <= it <= 1

// Something that's on show while a turn's ring grows from one radius until another. Where
// the extents of two overlap, it matters which is in front.
pub data Part<T> { figure: Figure, from: F64, until: F64, extent: Extent, script: T }

// The ring grows at least this much between an actor's parts, so that rounding can't blur them.
const rest: F64 = 100

// Takes each turn's parts, from the back to the front. Returns the actors from the back to the
// front, each with the parts that it plays one after another.
pub fn cast<T: Copy>(turns: [List<Part<T>>]) -> List<List<Part<T>>> {
  var actors = List<List<Part<T>>>()
  for parts in turns {
    for i, actor in actors_for(parts) {
      actors.grow_to(actor + 1, [])
      actors[actor].push(parts[i])
    }
  }

  actors.filter(parts => not parts.is_empty())
}

// Returns the actor that plays each of a turn's parts, counting from the back.
fn actors_for<T>(parts: [Part<T>]) -> List<Int> {
  claim result.size == parts.size and is_well_cast(parts, result)

  var actors = List<Int>()
  for part in parts { actors.push(next_actor(parts, actors, part)) }

  actors
}

// No actor changes its figure, even from one turn to the next, or starts a part before it has
// finished another. Parts that could touch keep their order.
spec fn is_well_cast<T>(parts: [Part<T>], actors: [Int]) -> Bool {
  every j in 0..actors.size {
    actors[j] >= 0
      and actors[j] % 2 == parts[j].figure
      and every i in 0..j { can_follow(parts[i], actors[i], parts[j], actors[j]) }
  }
}

spec fn can_follow<T>(earlier: Part<T>, its_actor: Int, part: Part<T>, actor: Int) -> Bool {
  if part.from <= earlier.until {
    its_actor != actor and (its_actor < actor or earlier.extent.is_clear_of(part.extent))
  }
}

// Returns the hindmost actor that's free, has a part's figure, and is in front of those that it
// could touch. `actors` play the parts before it.
fn next_actor<T>(parts: [Part<T>], actors: [Int], part: Part<T>) -> Int {
  require actors.size <= parts.size
  claim result >= 0 and result % 2 == part.figure
  claim every i in 0..actors.size { can_follow(parts[i], actors[i], part, result) }

  var busy = List<Int>(), choice = 0
  for i, actor in actors {
    invariant every k in 0..i {
      if part.from <= parts[k].until {
        busy.has(actors[k]) and (actors[k] < choice or parts[k].extent.is_clear_of(part.extent))
      }
    }

    if part.from > parts[i].until + rest { continue }
    busy.push(actor)
    if not parts[i].extent.is_clear_of(part.extent) { choice = max(choice, actor + 1) }
  }

  while busy.has(choice) or choice % 2 != part.figure { choice += 1 }
  choice
}
