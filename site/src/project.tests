import ./builder { build_at_random, cells_of }
import ./sketch { sketch_of, town_of }

fn at(column: Int, story: Int) -> Cell { Cell { column, story } }

fn harbor() -> Project {
  Project(town_of("... ... 1.. __~"), Map.of(Kind.all, kind => (kind, 2)))
}

test "each mistake is refused for its own reason" {
  var project = harbor()
  expect project.place(at(0, 0), :room) fails Refusal.given
  expect project.remove(at(0, 0)) fails Refusal.given
  expect project.remove(at(1, 0)) fails Refusal.vacant
  expect project.place(at(2, 0), :room) fails Refusal.unsupported
  expect project.place(at(-1, 0), :balcony) fails Refusal.unsupported
  project.place(at(1, 0), :room)
  project.place(at(1, 1), :room)
  expect project.place(at(1, 2), :room) fails Refusal.out_of_stock
  expect project.place(at(1, 0), :tree) fails Refusal.load_bearing
  expect sketch_of(project.town) == "... .R. 1R. __~"
}

test "no family gets a second home, and no trade a second shop, whatever is in stock" {
  var project = harbor()
  expect project.place(at(1, 0), :home(:nora)) fails Refusal.out_of_stock
  project.place(at(1, 0), :shop(:tea))
  project.place(at(1, 0), :shop(:tea))
  expect project.place(at(1, 1), :shop(:tea)) fails Refusal.out_of_stock
  project.place(at(1, 1), :shop(:jam))
  expect sketch_of(project.town) == "... .j. 1t. __~"
}

test "a block can be turned when none is left, and one that's replaced goes back into stock" {
  var project = harbor()
  project.place(at(1, 0), :stairs(:left))
  project.place(at(0, 1), :stairs(:left))
  project.place(at(0, 1), :stairs(:right))
  expect project.remaining(:stairs) == 0
  project.place(at(1, 0), :room)
  expect project.remaining(:stairs) == 1 and project.blocks_used() == 2
}

test "removing a block brings down what it held, and nothing else" {
  var project = harbor()
  expect project.adopt(town_of(".^. TR= 1R. __~"))
  project.remove(at(1, 0))
  expect sketch_of(project.town) == "... T.. 1.. __~"
}

test "a block that has a second support stays, until that goes too" {
  var project = harbor()
  expect project.adopt(town_of("... R(= 1R. __~"))
  project.remove(at(1, 0))
  expect sketch_of(project.town) == "... R(= 1.. __~"
  project.remove(at(0, 1))
  expect project == harbor()
}

test "a town that couldn't have been built isn't adopted" {
  var project = harbor()
  sketch = each(
    "... ... 1.. ___",
    "... 1.. __~",
    "... ... R.. __~",
    "R.. ... 1.. __~",
    "... RR. 1R. __~",
    "... ... 11. __~",
  )
  expect not project.adopt(town_of(sketch))
}

test "the blocks used and those left agree with a count of the player's own" (seed: u16) {
  (level, project) = build_at_random(seed)
  given = town_of(level.given)
  free_cells = cells_of(given).filter(cell => not given.blocks.has(cell))
  built = free_cells.filter_map(cell => project.town.blocks.get(cell))
  expect project.blocks_used() == built.size
  for (kind, stocked) in level.stock {
    expect project.remaining(kind) == stocked - built.count(block => block.kind() == kind)
  }
}
