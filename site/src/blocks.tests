table letter(tile: Tile) -> Str {
  :air   => "."
  :solid => "#"
  :rung  => "H"
}

fn outline(block: Block) -> List<Text> {
  var rows = List<Text>()
  for up in reverse 0..block_size {
    var row = ""
    for across in 0..block_size { row.add(letter(block.tile(across, up))) }
    rows.push(row)
  }

  rows
}

expect outline(:room) == ["######", "......", "......", "......", "......", "......"]
expect outline(:stairs(:right)) == [".....#", "....##", "...###", "..####", ".#####", "######"]
expect outline(:arch(:left)) == ["######", "####..", "###...", "##....", "#.....", "#....."]
expect outline(:ladder(:left)) == ["H.....", "H.....", "H.....", "H.....", "H.....", "H....."]
expect outline(:roof) == ["......", "......", "......", "..##..", ".####.", "######"]
expect outline(:stone) == ["######", "######", "######", "######", "######", "######"]
expect outline(:tree) == ["......", "......", "......", "......", "......", "......"]

test "a balcony, a home and a shop have a room's shape" (family: Family, trade: Trade) {
  for block in [Block.balcony, :home(family), :shop(trade)] {
    expect outline(block) == outline(:room)
  }
}

test "turning a block mirrors it from left to right" (block: Block, across: Offset, up: Offset) {
  expect block.turned().tile(across, up) == block.tile(5 - across, up)
}

test "a reflection's name is spelled backward" {
  for family in Family.all {
    expect family.above.lower_ascii().bytes.reversed() == family.below.lower_ascii().bytes
  }
}
