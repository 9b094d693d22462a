// Shares a few SVG elements among many things that come and go. A browser works on every animated
// element in every frame, even a hidden one, so a long match can't have one for each mushroom.
//
// Each element is an actor, who always shows the same figure, such as a ruby mushroom or a puff.
// The actors stand in a row from the back to the front, and take the figures in rotation: ruby,
// amber, ruby and so on. So an actor's place says what it shows, and each turn can be cast by
// itself without two turns wanting different figures from one actor.
import ./geometry { Extent }

// Something that's on show while a turn's ring grows from one radius until another. Where
// the extents of two overlap, it matters which is in front.
pub data Part<F, T> { figure: F, from: F64, until: F64, extent: Extent, script: T }

// The ring grows at least this much between an actor's parts, so that rounding can't blur them.
const rest: F64 = 100

// Takes all the figures, and each turn's parts from the back to the front. Returns the actors from
// the back to the front, each with the parts that it plays one after another.
pub fn cast<F: Equal + Copy, T: Copy>(
  figures: [F],
  turns: [List<Part<F, T>>],
) -> List<List<Part<F, T>>> {
  var actors = List<List<Part<F, T>>>()
  for parts in turns {
    for i, actor in actors_for(figures, parts) {
      actors.grow_to(actor + 1, [])
      actors[actor].push(parts[i])
    }
  }

  actors.filter(parts => not parts.is_empty())
}

// Returns the actor that plays each of a turn's parts, counting from the back.
fn actors_for<F: Equal, T>(figures: [F], parts: [Part<F, T>]) -> List<Int> {
  claim result.size == parts.size and is_well_cast(figures, parts, result)

  var actors = List<Int>()
  for part in parts { actors.push(next_actor(figures, parts, actors, part)) }

  actors
}

// No actor changes its figure, even from one turn to the next, or starts a part before it has
// finished another. Parts that could touch keep their order.
spec fn is_well_cast<F: Equal, T>(figures: [F], parts: [Part<F, T>], actors: [Int]) -> Bool {
  every j in 0..actors.size {
    actors[j] >= 0
      and figures[actors[j] % figures.size] == parts[j].figure
      and every i in 0..j { can_follow(parts[i], actors[i], parts[j], actors[j]) }
  }
}

spec fn can_follow<F, T>(
  earlier: Part<F, T>,
  its_actor: Int,
  part: Part<F, T>,
  actor: Int,
) -> Bool {
  if part.from <= earlier.until {
    its_actor != actor and (its_actor < actor or earlier.extent.is_clear_of(part.extent))
  }
}

// Returns the hindmost actor that's free, has a part's figure, and is in front of those that it
// could touch. `actors` play the parts before it.
fn next_actor<F: Equal, T>(
  figures: [F],
  parts: [Part<F, T>],
  actors: [Int],
  part: Part<F, T>,
) -> Int {
  require actors.size <= parts.size, figures.has(part.figure)
  claim result >= 0 and figures[result % figures.size] == part.figure
  claim every i in 0..actors.size { can_follow(parts[i], actors[i], part, result) }

  var busy = List<Int>(), choice = 0
  for i, actor in actors {
    invariant every k in 0..i {
      if part.from <= parts[k].until {
        busy.has(actors[k]) and (actors[k] < choice or parts[k].extent.is_clear_of(part.extent))
      }
    }

    if part.from > parts[i].until + rest { continue }
    busy.push(actor)
    if not parts[i].extent.is_clear_of(part.extent) { choice = max(choice, actor + 1) }
  }

  while busy.has(choice) or figures[choice % figures.size] != part.figure { choice += 1 }
  choice
}
