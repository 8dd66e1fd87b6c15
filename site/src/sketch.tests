test "the top story is written first" {
  town = town_of("^. 1= _~")
  expect town.quay == [true, false] and town.stories == 2 and town.blocks.size == 3
  expect town.find(:roof) == Cell { column: 0, story: 1 }
  expect town.find(:balcony) == Cell { column: 1, story: 0 }
}

test "any town reads back from its sketch" (blocks: List<(u8, u8, Block)>) {
  var town = Town { quay: [true, false, true, true], stories: 3 }
  for (column, story, block) in blocks {
    town.blocks[Cell { column: column % 4, story: story % 3 }] = block
  }

  expect parse(sketch_of(town)) == town
}

test "a malformed sketch is refused" {
  expect parse(each("", "RR", "R __", "RRR __", "?. __", "é __")) is none
}

test "each letter keeps the meaning that it has in old saves and links" {
  expect town_of(`R=\/()[]#^T1234btfhmj _____________________`).blocks.values() == [
    :room, :balcony, :stairs(:left), :stairs(:right), :arch(:left), :arch(:right), :ladder(:left),
    :ladder(:right), :stone, :roof, :tree, :home(:nora), :home(:leon), :home(:amir), :home(:iris),
    :shop(:bread), :shop(:tea), :shop(:fish), :shop(:hats), :shop(:maps), :shop(:jam),
  ]
}
