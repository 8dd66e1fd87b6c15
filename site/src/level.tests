fn stars_of(sketch: Str, blocks_used: Int) -> Int {
  count_stars(Survey(town_of(sketch)), blocks_used, 2)
}

test "stars are for friends, then for shops, and then for thrift" {
  expect stars_of("1.2=b _____", 1) == 0
  expect stars_of("1=2.b _____", 1) == 1
  expect stars_of("1=2=b _____", 3) == 2
  expect stars_of("1=2=b _____", each(1, 2)) == 3
}
