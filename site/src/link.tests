import ./builder { build_at_random, code_of, harbor_sketch, in_harbor, small_town, street_puzzle }
import ./parcel { Parcel }

test "any harbor town comes out of its link as it went in" (seed: u16) {
  (level, built) = build_at_random(seed)
  project = if level == harbor { built } else { harbor.begin() }
  code = town_code(project)
  expect read_town_code(code) == project

  // An address leaves these letters as they are.
  expect code.bytes.all(letter => letter is 'a'..='z' | 'A'..='Z' | '0'..='9' | '-' | '_')
}

test "a link that's cut anywhere can't be read" (seed: u16) {
  (level, built) = build_at_random(seed)
  town = town_code(if level == harbor { built } else { harbor.begin() })
  for size in 0..town.size { expect read_town_code(town[..size]) is none }
  puzzle = code_of(Parcel { ..street_puzzle(), title: "{seed}" })
  for size in 0..puzzle.size { expect parcel.open_code(puzzle[..size]) is none }
}

test "a town's code may be written with base 64's padding" {
  code = codec.base64_url(harbor_sketch(small_town))
  expect read_town_code(code + "=") == in_harbor(small_town)
}
