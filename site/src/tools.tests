import ./builder { build_at_random, cells_of }
import ./sketch { sketch_of, town_of }

fn after_clicks(sketch: Str, kind: Kind, clicks: [(Int, Int)]) -> Text {
  var project = Project(town_of(sketch), Map.of([kind], stocked => (stocked, 3)))
  for (column, story) in clicks { Tool.build(kind).apply(edit project, Cell { column, story }) }
  sketch_of(project.town)
}

test "a new block faces the wall, and a second click turns it" {
  expect after_clicks("R..R ____", :arch, [(1, 0), (2, 0)]) == "R()R ____"
  expect after_clicks("R..R ____", :arch, [(1, 0), (1, 0)]) == "R).R ____"
}

test "a ladder goes on the same side as the one under it" {
  expect after_clicks(". [ _", :ladder, [(0, 1)]) == "[ [ _"
}

test "a block that replaces another faces so as to hold up what that one held" {
  (before, kind, after) = each(
    (".. =R __", Kind.stairs, `.. =\ __`),
    (".[ R= __", Kind.ladder, ".[ R[ __"),
    (".] R= __", Kind.ladder, ".] R] __"),
  )
  var project = Project(town_of(".. .. __"), Map.of(Kind.all, stocked => (stocked, 2)))
  expect project.adopt(town_of(before))
  expect Tool.build(kind).outcome(project, Cell { column: 1, story: 0 }) == town_of(after)
}

test "each home goes to a family that has none" {
  expect after_clicks("2.. ___", :home, [(1, 0), (2, 0)]) == "213 ___"
  expect after_clicks("2.. ___", :home, [(1, 0), (1, 0)]) == "23. ___"
  expect after_clicks("134. ____", :home, [(3, 0), (3, 0)]) == "1342 ____"
}

test "a fifth home and a seventh shop are refused, even if a level stocks them" {
  expect after_clicks("1234. _____", :home, [(4, 0)]) fails Refusal.out_of_stock
  expect after_clicks("btfhmj. _______", :shop, [(6, 0)]) fails Refusal.out_of_stock
}

test "only the cells where a block would stand are offered" {
  project = Project(town_of("... R.. _~_"), Map.of([Kind.room], kind => (kind, 1)))
  expect Tool.build(:room).open_cells(project).map(cell => (cell.column, cell.story))
    == [(0, 1), (2, 0)]
  expect each(Tool.build(:arch), Tool.shore, Tool.erase).open_cells(project).is_empty()
}

test "a click builds a new block wherever one of its kind would be allowed" (seed: u16) {
  set_time_limit(120s)
  (level, project) = build_at_random(seed)
  for (kind, _) in level.stock {
    for cell in cells_of(project.town) {
      // There a click would turn the block that's built already.
      if project.town.blocks.get(cell)?.kind() == kind { continue }
      built = Tool.build(kind).outcome(project, cell)?.blocks.get(cell)
      is_allowed = blocks_of(kind).any(block => project.refusal(cell, block) is none)
      expect built?.kind() == if is_allowed { some(kind) } else { none }
      expect project.refusal(cell, choose_block(project.town, cell, kind)) != :wrong_way
    }
  }
}

// What the player is told if a click is refused.
fn complaint(project: Project, kind: Kind, cell: Cell) -> Text? {
  var trial = copy project
  Tool.build(kind).apply(edit trial, cell) catch refusal { return explain(refusal, :build(kind)) }
  none
}

test "stairs that have a wall beside them aren't said to need one" {
  (sketch, reason) = each(
    (`R\. _~~`, "Turned around, that would have nothing to hold it up."),
    ("R(= _~~", "That block is holding another one up."),
  )
  var project = Project(town_of("... _~~"), Map.of(Kind.all, stocked => (stocked, 2)))
  expect project.adopt(town_of(sketch))
  expect complaint(project, :stairs, Cell { column: 1, story: 0 }) == reason
}
