table letter(tile: Tile) -> Str {
  :air   => "."
  :solid => "#"
  :rung  => "H"
}

fn outline(block: Block) -> List<Text> {
  var rows = List<Text>()
  for up in reverse 0..block_size {
    var row = ""
    for across in 0..block_size { row.add(letter(block.tile(across, up))) }
    rows.push(row)
  }

  rows
}

expect outline(:room) == ["######", "......", "......", "......", "......", "......"]
expect outline(:stairs(:right)) == [".....#", "....##", "...###", "..####", ".#####", "######"]
expect outline(:arch(:left)) == ["######", "####..", "###...", "##....", "#.....", "#....."]
expect outline(:ladder(:left)) == ["H.....", "H.....", "H.....", "H.....", "H.....", "H....."]
expect outline(:roof) == ["......", "......", "......", "..##..", ".####.", "######"]

test "turning a block mirrors it from left to right" (block: Block, across: Offset, up: Offset) {
  expect block.turned().tile(across, up) == block.tile(5 - across, up)
}

test "a reflection's name is spelled backward" {
  for family in Family.all {
    expect family.above.lower_ascii().bytes.reversed() == family.below.lower_ascii().bytes
  }
}
