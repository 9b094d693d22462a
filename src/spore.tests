expect Spore.read("52.5,34") == Spore { x: 52_500, y: 34_000 }
expect Spore.read("105, 68") == Spore { x: 105_000, y: 68_000 }
expect Spore.read("0.0016,0") == Spore { x: 2, y: 0 }

expect Spore.from_seed(12) == Spore { x: 32_384, y: 55_146 }

test "a spore off the pitch, or one that isn't two numbers, is refused" {
  text =
    each("105.001,0", "0,68.001", "-0.001,0", "", "5", "5,", "1,2,3", "nan,1", "1,inf", "1e99,1")
  expect Spore.read(text) is none
}

test "a spore reads back from its text" (spore: Spore) { expect Spore.read("{spore}") == spore }

test "seeds scatter spores over every part of the pitch" {
  earlier = each(0..9)
  var squares = Set<(Int, Int)>()
  for seed in 0..300 {
    spore = Spore.from_seed(seed, earlier)
    squares.add((spore.x / 21_001, spore.y / 17_001))
  }

  expect squares.size == 5 * 4
}

test "neither a seed nor its neighbors drop the same spore twice" {
  spores = List.filled_by(9 * 20, i => Spore.from_seed(i / 9 - 10, i % 9))
  expect Set.of(spores).size == spores.size
}
