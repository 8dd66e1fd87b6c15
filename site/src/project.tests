import ./builder { build_at_random, cells_of }
import ./sketch { sketch_of, town_of }

fn at(column: Int, story: Int) -> Cell { Cell { column, story } }

// Nora's home is given, and there are two of each block.
fn tiny_puzzle() -> Project {
  Project(town_of("... ... 1.. __~"), Map.of(Kind.all, kind => (kind, 2)))
}

test "each mistake is refused for its own reason" {
  var project = tiny_puzzle()
  expect project.place(at(0, 0), :room) fails Refusal.given
  expect project.remove(at(0, 0)) fails Refusal.given
  expect project.remove(at(1, 0)) fails Refusal.vacant
  expect project.place(at(2, 0), :room) fails Refusal.unsupported
  expect project.place(at(-1, 0), :balcony) fails Refusal.unsupported
  project.place(at(1, 0), :room)
  project.place(at(1, 1), :room)
  expect project.place(at(1, 2), :room) fails Refusal.out_of_stock
  expect project.place(at(1, 0), :tree) fails Refusal.load_bearing
  expect sketch_of(project.town) == "... .R. 1R. __~"
}

test "no family gets a second home, and no trade a second shop, whatever is in stock" {
  var project = tiny_puzzle()
  expect project.place(at(1, 0), :home(:nora)) fails Refusal.out_of_stock
  project.place(at(1, 0), :shop(:tea))
  project.place(at(1, 0), :shop(:tea))
  expect project.place(at(1, 1), :shop(:tea)) fails Refusal.out_of_stock
  project.place(at(1, 1), :shop(:jam))
  expect sketch_of(project.town) == "... .j. 1t. __~"
}

test "a block can be turned when none is left, and one that's replaced goes back into stock" {
  var project = tiny_puzzle()
  project.place(at(1, 0), :stairs(:left))
  project.place(at(0, 1), :stairs(:left))
  project.place(at(0, 1), :stairs(:right))
  expect project.remaining(:stairs) == 0
  project.place(at(1, 0), :room)
  expect project.remaining(:stairs) == 1 and project.blocks_used() == 2
}

test "removing a block brings down what it held, and nothing else" {
  var project = tiny_puzzle()
  expect project.adopt(town_of(".^. TR= 1R. __~"))
  project.remove(at(1, 0))
  expect sketch_of(project.town) == "... T.. 1.. __~"
}

test "a block that has a second support stays, until that goes too" {
  var project = tiny_puzzle()
  expect project.adopt(town_of("... R(= 1R. __~"))
  project.remove(at(1, 0))
  expect sketch_of(project.town) == "... R(= 1.. __~"
  project.remove(at(0, 1))
  expect project == tiny_puzzle()
}

fn after_changing_shore(sketch: Str, columns: [Int]) -> Text {
  town = town_of(sketch)
  var project = Project(Town { ..town, blocks: Map() }, Map.of(Kind.all, kind => (kind, 9)))
  expect project.adopt(town)
  for column in columns { project.change_shore(column) }
  sketch_of(project.town)
}

test "the shore may be all quay, or all water" {
  expect after_changing_shore("R=. _~~", [1, 2]) == "R=. ___"
  expect after_changing_shore("... _~_", [0, 2]) == "... ~~~"
}

test "digging takes back what that quay alone held up, homes and shops included" {
  expect after_changing_shore(".b.. =1(= TR.T ____", [1]) == ".... .... T..T _~__"

  // The stairs hang from a wall, and the balcony has one on its other side too.
  expect after_changing_shore(`R\ __`, [1]) == `R\ _~`
  expect after_changing_shore("R=R ___", [0]) == ".=R ~__"
}

test "filling a column again doesn't bring its blocks back" {
  expect after_changing_shore("R=R ___", [0, 2, 0, 2]) == "... ___"
}

test "the shore stays as it is where blocks were given" {
  var project = tiny_puzzle()
  expect project.change_shore(each(0..3)) fails Refusal.given
  expect project == tiny_puzzle()
}

test "a town that couldn't have been built isn't adopted" {
  var project = tiny_puzzle()
  sketch = each(
    "... ... 1.. ___",
    "... 1.. __~",
    "... ... R.. __~",
    "R.. ... 1.. __~",
    "... RR. 1R. __~",
    "... ... 11. __~",
  )
  expect not project.adopt(town_of(sketch))
}

test "the blocks used and those left agree with a count of the player's own" (seed: u16) {
  (level, project) = build_at_random(seed)
  given = town_of(level.given)
  free_cells = cells_of(given).filter(cell => not given.blocks.has(cell))
  built = free_cells.filter_map(cell => project.town.blocks.get(cell))
  expect project.blocks_used() == built.size
  for (kind, stocked) in level.stock {
    expect project.remaining(kind) == stocked - built.count(block => block.kind() == kind)
  }
}
