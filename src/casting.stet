// Shares a few SVG elements among many things that come and go. A browser works on every animated
// element in every frame, even a hidden one, so a long match can't have one for each mushroom.
import ./geometry { Extent }

// An actor is an element that always shows the same figure, of which there are two.
pub type Figure = Int where 0 <= it <= 1

// Something that's on show while a turn's ring grows from one radius until another. Where
// the extents of two overlap, it matters which is in front.
pub data Part<T> { figure: Figure, from: F64, until: F64, extent: Extent, script: T }

// The ring grows at least this much between an actor's parts, so that rounding can't blur them.
const rest: F64 = 100

// Takes each turn's parts, from the back to the front. Returns the actors from the back to the
// front, each with the parts that it plays one after another.
pub fn cast<T: Copy>(turns: [List<Part<T>>]) -> List<List<Part<T>>> {
  var actors = List<List<Part<T>>>()
  for parts in turns {
    for i, actor in actors_for(parts) {
      actors.grow_to(actor + 1, [])
      actors[actor].push(parts[i])
    }
  }

  actors.filter(parts => not parts.is_empty())
}

// Gives each part the hindmost actor that's free, has its figure, and is in front of the earlier
// parts that it could touch.
fn actors_for<T>(parts: [Part<T>]) -> List<Int> {
  claim result.size == parts.size

  // An actor has finished one part before it starts another.
  claim every j in 0..parts.size {
    every i in 0..j {
      if result[i] == result[j] { not is_busy(parts[i], parts[j]) }
    }
  }

  // Those that could touch keep their order.
  claim every j in 0..parts.size {
    every i in 0..j {
      if may_touch(parts[i], parts[j]) { result[i] < result[j] }
    }
  }

  // No actor changes its figure, even from one turn to the next.
  claim every i in 0..parts.size { result[i] >= 0 and result[i] % 2 == parts[i].figure }

  var actors = List<Int>()
  for part in parts {
    var busy = Set<Int>(), choice = 0
    for i, actor in actors {
      if is_busy(parts[i], part) { busy.add(actor) }
      if may_touch(parts[i], part) { choice = max(choice, actor + 1) }
    }

    while busy.has(choice) or choice % 2 != part.figure { choice += 1 }
    actors.push(choice)
  }

  actors
}

fn is_busy<T>(earlier: Part<T>, next: Part<T>) -> Bool { next.from <= earlier.until + rest }

fn may_touch<T>(earlier: Part<T>, next: Part<T>) -> Bool {
  is_busy(earlier, next) and not earlier.extent.is_clear_of(next.extent)
}
