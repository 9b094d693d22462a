import ./geometry { point }

type Figure = Int where 0 <= it <= 1
type Step = Int where 0 <= it <= 8

const both: List<Figure> = [0, 1]

// A part's figure, when it starts, how long it lasts and where it stands.
type Drawn = (Figure, Step, Step, Step)

// Each part's script is its turn, and its place in that turn's list.
fn numbered(turn: Int, drawn: [Drawn]) -> List<Part<Figure, (Int, Int)>> {
  List.filled_by(drawn.size, i => {
    (figure, start, length, x) = drawn[i]
    (from, until) = (50 * F64(start), 50 * F64(start + length))
    Part { figure, from, until, extent: Extent([point(F64(x), 0)], 1), script: (turn, i) }
  })
}

test "every part is played once, by an actor that has its figure and is free" (
  first: List<Drawn>,
  second: List<Drawn>,
) {
  turns = [numbered(0, first), numbered(1, second)]
  actors = cast(both, turns)
  played = actors.flat_map(parts => parts)
  expect played.sorted_by(part => part.script) == turns[0] + turns[1]
  for parts in actors {
    for i in 1..parts.size {
      (last, next) = (parts[i - 1], parts[i])
      expect last.figure == next.figure
      expect (last.script.0, last.until) < (next.script.0, next.from)
    }
  }

  // What's on show at one time and place is painted in the order that it was given.
  for step in 0..=16 {
    for x in 0..=8 {
      on_show = played.filter(part => {
        part.from <= 50 * F64(step) <= part.until
          and part.extent.low.x <= F64(x) <= part.extent.high.x
      })

      for _, parts in on_show.group_by(part => part.script.0) {
        expect parts.map(part => part.script).is_sorted()
      }
    }
  }
}

test "parts that don't meet share an actor, and so do turns" {
  parts = numbered(0, [(0, 0, 1, 0), (1, 0, 1, 0), (0, 4, 1, 0), (1, 8, 1, 0)])
  expect cast(both, [parts, parts, parts]).map(played => played.size) == [6, 6]
}

test "a relay on each side of the pitch needs few actors, however long it goes on" {
  parts = numbered(0, [(0, 0, 1, 0), (0, 2, 1, 8), (0, 4, 1, 0), (0, 6, 1, 8), (0, 8, 1, 0)])
  expect cast(both, [parts]).size == 2
}
