expect Spore.read("52.5,34") == Spore { x: 52_500, y: 34_000 }
expect Spore.read("105, 68") == Spore { x: 105_000, y: 68_000 }
expect Spore.read("0.0016,0") == Spore { x: 2, y: 0 }

test "a spore off the pitch, or one that isn't two numbers, is refused" {
  text =
    each("105.001,0", "0,68.001", "-0.001,0", "", "5", "5,", "1,2,3", "nan,1", "1,inf", "1e99,1")
  expect Spore.read(text) is none
}

test "a spore reads back from its text" (spore: Spore) { expect Spore.read("{spore}") == spore }

test "seeds scatter spores over every part of the pitch" {
  var squares = Set<(Int, Int)>()
  for seed in 0..300 {
    spore = Spore.from_seed(seed)
    squares.add((spore.x / 21_001, spore.y / 17_001))
  }

  expect squares.size == 5 * 4
}
