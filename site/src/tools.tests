import ./sketch { sketch_of, town_of }

fn after_clicks(sketch: Str, kind: Kind, clicks: [(Int, Int)]) -> Text {
  var project = Project(town_of(sketch), Map.of([kind], stocked => (stocked, 3)))
  for (column, story) in clicks { Tool.build(kind).apply(edit project, Cell { column, story }) }
  sketch_of(project.town)
}

test "a new block faces the wall, and a second click turns it" {
  expect after_clicks("R..R ____", :arch, [(1, 0), (2, 0)]) == "R()R ____"
  expect after_clicks("R..R ____", :arch, [(1, 0), (1, 0)]) == "R).R ____"
}

test "a ladder goes on the same side as the one under it" {
  expect after_clicks(". [ _", :ladder, [(0, 1)]) == "[ [ _"
}

test "each home goes to a family that has none" {
  expect after_clicks("2.. ___", :home, [(1, 0), (2, 0)]) == "213 ___"
  expect after_clicks("2.. ___", :home, [(1, 0), (1, 0)]) == "23. ___"
  expect after_clicks("134. ____", :home, [(3, 0), (3, 0)]) == "1342 ____"
}

test "a fifth home and a seventh shop are refused, even if a level stocks them" {
  expect after_clicks("1234. _____", :home, [(4, 0)]) fails Refusal.out_of_stock
  expect after_clicks("btfhmj. _______", :shop, [(6, 0)]) fails Refusal.out_of_stock
}

test "only the cells where a block would stand are offered" {
  project = Project(town_of("... R.. _~_"), Map.of([Kind.room], kind => (kind, 1)))
  expect Tool.build(:room).open_cells(project).map(cell => (cell.column, cell.story))
    == [(0, 1), (2, 0)]
  expect each(Tool.build(:arch), Tool.erase).open_cells(project).is_empty()
}
