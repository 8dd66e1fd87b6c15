// The one town that both populations share, and what holds its blocks up.
import ./blocks { Block, Kind, Side }

// Story 0 stands on the quay.
pub data Cell { column: Int, story: Int }

pub fn Cell.beside(self, side: Side) -> Cell { Cell { ..self, column: @column + side.step } }
pub fn Cell.under(self) -> Cell { Cell { ..self, story: @story - 1 } }

// `quay` says of each column whether it has ground. The others are open water.
pub data Town { quay: List<Bool>, stories: Size, blocks: Map<Cell, Block> = Map() }

pub fn Town.columns(self) -> Size { @quay.size }

pub fn Town.contains(self, cell: Cell) -> Bool {
  0 <= cell.column < @columns() and 0 <= cell.story < @stories
}

pub fn Town.count(self, kind: Kind) -> Int { @blocks.values().count(block => block.kind() == kind) }

pub fn Town.find(self, wanted: Block) -> Cell? {
  claim if result is some(cell) { @blocks.get(cell) == wanted }
  claim if result is none {
    every _, block in @blocks { block != wanted }
  }

  for cell, block in @blocks {
    if block == wanted { return cell }
  }

  none
}

pub fn Town.including(self, cell: Cell, block: Block) -> Town {
  var town = copy self
  town.blocks[cell] = block
  town
}

// No family has two homes, and no trade two shops.
pub spec fn has_distinct_owners(town: Town) -> Bool {
  every cell, block in town.blocks {
    every other, twin in town.blocks {
      if block is :home(_) | :shop(_) and twin == block { other == cell }
    }
  }
}

pub fn Town.repeats_an_owner(self) -> Bool {
  claim result == not has_distinct_owners(self)

  @blocks.any((cell, block) => @has_owner_elsewhere(cell, block))
}

// Whether this block's family or trade already has a place in another cell.
pub fn Town.has_owner_elsewhere(self, cell: Cell, block: Block) -> Bool {
  block.has_owner() and @blocks.any((other, twin) => twin == block and other != cell)
}

pub fn Town.has_wall(self, cell: Cell) -> Bool {
  @blocks.get(cell) is some(block) and block.kind().has_walls
}

// Whether the rest of the town would hold this block up. A block only hangs from a sturdier kind,
// so no two can hold each other in the air.
pub fn Town.holds(self, cell: Cell, block: Block) -> Bool {
  claim result == is_supported(self, cell, block)

  if not @contains(cell) { return false }
  match block {
    :balcony => @has_ledge(cell, :left) or @has_ledge(cell, :right)
    :stairs(side) | :arch(side) => @has_footing(cell) or @has_wall(cell.beside(side))
    :ladder(side) => {
      under = @blocks.get(cell.under())
      @has_footing(cell) or @has_wall(cell.beside(side)) or under == block or under == :balcony
    }
    :room | :stone | :roof | :tree | :home(_) | :shop(_) => @has_footing(cell)
  }
}

pub fn Town.stands(self) -> Bool {
  claim result == every cell, block in @blocks { is_supported(self, cell, block) }

  @blocks.all((cell, block) => @holds(cell, block))
}

pub fn Town.find_loose(self) -> Cell? {
  claim (result is none) == @stands()
  claim if result is some(cell) { @blocks.get(cell) is some(block) and not @holds(cell, block) }

  for cell, block in @blocks {
    if not @holds(cell, block) { return cell }
  }

  none
}

fn Town.has_footing(self, cell: Cell) -> Bool {
  if cell.story == 0 { return @quay.get(cell.column) == true }
  @blocks.get(cell.under()) is some(block) and block.kind().bears_weight
}

// Whether the neighbor on that side has a top corner that a balcony can hang from.
fn Town.has_ledge(self, cell: Cell, side: Side) -> Bool {
  neighbor = @blocks.get(cell.beside(side)) else return false
  neighbor.kind().bears_weight or neighbor == :stairs(side.opposite())
}

// The rules for support, as README.md gives them. They name each block and share no helper with the
// code above, so that one slip can't change both.
spec fn is_wall(block: Block?) -> Bool { block is some(:room | :stone | :home(_) | :shop(_)) }
spec fn is_firm(block: Block?) -> Bool { is_wall(block) or block is some(:arch(_)) }

spec fn is_supported(town: Town, cell: Cell, block: Block) -> Bool {
  if not (0 <= cell.column < town.quay.size and 0 <= cell.story < town.stories) { return false }
  left = town.blocks.get(Cell { ..cell, column: cell.column - 1 })
  right = town.blocks.get(Cell { ..cell, column: cell.column + 1 })
  under = town.blocks.get(Cell { ..cell, story: cell.story - 1 })
  is_on_floor = if cell.story == 0 { town.quay[cell.column] } else { is_firm(under) }
  match block {
    :balcony =>
      is_firm(left) or is_firm(right) or left == :stairs(:right) or right == :stairs(:left)
    :stairs(:left) | :arch(:left) => is_on_floor or is_wall(left)
    :stairs(:right) | :arch(:right) => is_on_floor or is_wall(right)
    :ladder(:left) => is_on_floor or is_wall(left) or under is some(:balcony | :ladder(:left))
    :ladder(:right) => is_on_floor or is_wall(right) or under is some(:balcony | :ladder(:right))
    else => is_on_floor
  }
}

// Whether a chain of blocks, with at most this many links, leads from a cell down to the quay.
spec fn is_grounded(town: Town, cell: Cell, links: Int) -> Bool {
  if links < 0 or not town.contains(cell) or not town.blocks.has(cell) { return false }
  (cell.story == 0 and town.quay[cell.column])
    or is_grounded(town, cell.under(), links - 1)
    or is_grounded(town, cell.beside(:left), links - 1)
    or is_grounded(town, cell.beside(:right), links - 1)
}

// How many links may lie between a block and the nearest one on its story that rests on something.
spec fn overhang(block: Block) -> Int {
  if is_wall(block) { 0 } else if block == :balcony { 2 } else { 1 }
}

// No group of blocks holds itself up in the air, or over the water.
pub proof fn nothing_floats(town: Town, cell: Cell, links: Int) {
  require town.stands() and town.blocks.has(cell)
  require links >= 3 * cell.story + overhang(town.blocks[cell])
  claim is_grounded(town, cell, links)
}

pub spec fn has_same_site(a: Town, b: Town) -> Bool { a.quay == b.quay and a.stories == b.stories }

// Whether the neighbor on that side is nearer to a footing than the block in this cell.
spec fn is_sturdier(town: Town, cell: Cell, side: Side) -> Bool {
  town.blocks.get(cell) is some(block)
    and town.blocks.get(cell.beside(side)) is some(neighbor)
    and overhang(neighbor) < overhang(block)
}

// A town that has each block of a plan that it could hold up has them all.
pub proof fn can_be_built_in_order(town: Town, plan: Town, cell: Cell) {
  require plan.stands() and has_same_site(town, plan) and plan.blocks.has(cell)
  require every other, block in plan.blocks {
    town.blocks.get(other) == block or not town.holds(other, block)
  }

  claim town.blocks.get(cell) == plan.blocks[cell]
  decreases 3 * cell.story + overhang(plan.blocks[cell])

  if plan.blocks.has(cell.under()) { can_be_built_in_order(town, plan, cell.under()) }
  if is_sturdier(plan, cell, :left) { can_be_built_in_order(town, plan, cell.beside(:left)) }
  if is_sturdier(plan, cell, :right) { can_be_built_in_order(town, plan, cell.beside(:right)) }
}
