// A town while it's being built: what the player was given, what they may add, and what stands now.
import ./blocks { Block, Kind }
import ./town { Cell, Town, has_distinct_owners }

pub type Refusal = given | unsupported | wrong_way | out_of_stock | load_bearing | vacant

pub type Project {
  pub readonly given: Town,
  pub readonly stock: Map<Kind, Size>,
  pub readonly town: Town,
}
  // Every block is held up, and the given ones need none of the player's for that.
  claim @town.stands() and @given.stands()
  // The survey only looks for one home for each family, and one shop for each trade.
  claim has_distinct_owners(@town)
  // What the player was given is still there.
  claim @town.quay == @given.quay and @town.stories == @given.stories
  claim every cell, block in @given.blocks { @town.blocks.get(cell) == block }
  // No more is built than was in stock.
  claim every kind: Kind {
    @town.count(kind) <= @given.count(kind) + (@stock.get(kind) else 0)
  }

// Whether a town keeps all of those rules. Nothing that does may be refused.
pub spec fn is_allowed(project: Project, town: Town) -> Bool {
  town.stands()
    and has_distinct_owners(town)
    and is_part_of(project.given, town)
    and every kind: Kind {
      town.count(kind) - project.given.count(kind) <= (project.stock.get(kind) else 0)
    }
}

pub spec fn is_part_of(part: Town, whole: Town) -> Bool {
  part.quay == whole.quay
    and part.stories == whole.stories
    and every cell, block in part.blocks { whole.blocks.get(cell) == block }
}

pub fn Project.new(given: Town, take stock: Map<Kind, Size>) -> Project {
  require given.stands() and not given.repeats_an_owner()
  claim identical(result.given, given) and identical(result.town, given) and result.stock == stock

  Project { given, stock, town: given }
}

pub fn Project.remaining(self, kind: Kind) -> Int {
  @given.count(kind) + (@stock.get(kind) else 0) - @town.count(kind)
}

pub fn Project.blocks_used(self) -> Int { @town.blocks.size - @given.blocks.size }

// Where blocks were given, as in every puzzle, so was the shore.
pub fn Project.has_fixed_shore(self) -> Bool { not @given.blocks.is_empty() }

// Why this block can't go there. It may take the place of one of the player's own.
pub fn Project.refusal(self, cell: Cell, block: Block) -> Refusal? {
  // Whatever the player is told is true.
  claim (result == :given) == @given.blocks.has(cell) and result != :vacant
  claim if result == :out_of_stock {
    @remaining(block.kind()) <= 0 or @town.has_owner_elsewhere(cell, block)
  }

  claim if result == :load_bearing { @town.blocks.has(cell) }
  claim if result == :wrong_way {
    @town.holds(cell, block.turned()) and not @town.holds(cell, block)
  }

  claim if result == :unsupported {
    every other: Block { other.kind() != block.kind() or not @town.holds(cell, other) }
  }

  if @given.blocks.has(cell) { return :given }
  is_exchange = @town.blocks.get(cell)?.kind() == block.kind()
  if @remaining(block.kind()) <= 0 and not is_exchange { return :out_of_stock }
  if @town.has_owner_elsewhere(cell, block) { return :out_of_stock }
  if not @town.holds(cell, block) {
    return if @town.holds(cell, block.turned()) { :wrong_way } else { :unsupported }
  }

  if not @town.including(cell, block).stands() { return :load_bearing }
  none
}

// A block is only refused if its cell was given, or if the town would then break a rule.
pub proof fn refuses_only_mistakes(project: Project, cell: Cell, block: Block, built: Town) {
  require identical(built, project.town.including(cell, block))
  claim (project.refusal(cell, block) is none)
    == (not project.given.blocks.has(cell) and is_allowed(project, built))

  prove built.blocks.get(cell) == block
  prove built.holds(cell, block) == project.town.holds(cell, block)
  prove if project.town.has_owner_elsewhere(cell, block) { not has_distinct_owners(built) }
  prove if project.town.blocks.get(cell)?.kind() != block.kind() {
    built.count(block.kind()) == project.town.count(block.kind()) + 1
  }
}

pub fn Project.place(edit self, cell: Cell, block: Block) {
  claim fails == ((old self).refusal(cell, block) is not none)
  claim identical(@given, old @given) and identical(@stock, old @stock)
  claim if fails { identical(self, old self) } else { @town.blocks.get(cell) == block }
  claim every other: Cell {
    other == cell or @town.blocks.get(other) == (old @town).blocks.get(other)
  }

  if @refusal(cell, block) is some(reason) { fail reason }
  @town = @town.including(cell, block)
}

// `rest` is some of the town's blocks, which would stand by themselves if this cell were empty.
pub spec fn stands_without(rest: Town, town: Town, cell: Cell) -> Bool {
  is_part_of(rest, town) and not rest.blocks.has(cell) and rest.stands()
}

pub spec fn keeps_what_stands(after: Town, before: Town, removed: Cell) -> Bool {
  every rest: Town {
    if stands_without(rest, before, removed) { is_part_of(rest, after) }
  }
}

// More blocks around it never loosen one.
proof fn stays_held(part: Town, whole: Town, cell: Cell) {
  require part.stands() and is_part_of(part, whole)
  claim if part.blocks.get(cell) is some(block) { whole.holds(cell, block) }
}

// What's left of a town once every block that isn't held up has gone.
fn settled(town: Town) -> Town {
  claim result.stands() and is_part_of(result, town)
  claim every kind: Kind { result.count(kind) <= town.count(kind) }
  claim every rest: Town {
    if rest.stands() and is_part_of(rest, town) { is_part_of(rest, result) }
  }

  claim terminates

  var left = copy town
  while left.find_loose() is some(loose) {
    decreases left.blocks.size
    invariant is_part_of(left, town)
    invariant every kind: Kind { left.count(kind) <= town.count(kind) }
    invariant every rest: Town {
      if rest.stands() and is_part_of(rest, town) { is_part_of(rest, left) }
    }

    prove every rest: Town {
      if rest.stands() and is_part_of(rest, town) { not rest.blocks.has(loose) }
    } by {
      if rest.stands() and is_part_of(rest, town) { stays_held(rest, left, loose) }
    }

    left.blocks.swap_remove(loose)
  }

  left
}

// Takes a block back into stock, with everything that it alone was holding up.
pub fn Project.remove(edit self, cell: Cell) {
  claim succeeds == ((old @town).blocks.has(cell) and not @given.blocks.has(cell))
  claim identical(@given, old @given) and identical(@stock, old @stock)
  claim if fails { identical(self, old self) } else { not @town.blocks.has(cell) }
  claim every other, block in @town.blocks { (old @town).blocks.get(other) == block }
  claim keeps_what_stands(@town, old @town, cell)
  claim terminates

  if not @town.blocks.has(cell) { fail Refusal.vacant }
  if @given.blocks.has(cell) { fail Refusal.given }
  var town = copy @town
  town.blocks.swap_remove(cell)
  @town = settled(town)
}

// Takes back all of the player's blocks.
pub fn Project.cleared(self) -> Project {
  claim identical(result.given, @given) and identical(result.stock, @stock)
  claim identical(result.town.blocks, @given.blocks) and result.town.quay == @town.quay

  Project { ..self, town: @given }
}

// Digs a column's quay away, with everything that it alone was holding up, or fills its open water.
pub fn Project.change_shore(edit self, column: Int) {
  require 0 <= column < @town.columns()

  spec before = old @town
  claim succeeds == (old @given).blocks.is_empty()
  claim if fails { identical(self, old self) }
  claim identical(@stock, old @stock) and identical(@given.blocks, (old @given).blocks)
  claim @town.columns() == before.columns() and @town.stories == before.stories
  claim if succeeds {
    every other, has_ground in @town.quay {
      (has_ground != before.quay[other]) == (other == column)
    }
  }

  // No block is added or altered, and none goes that could stand on the new shore.
  claim every cell, block in @town.blocks { before.blocks.get(cell) == block }
  claim every rest: Town {
    if rest.stands() and is_part_of(rest, Town { ..before, quay: @town.quay }) {
      is_part_of(rest, @town)
    }
  }

  // Filling never costs a block.
  claim if not before.quay[column] {
    every cell, block in before.blocks { @town.blocks.get(cell) == block }
  }

  if @has_fixed_shore() { fail Refusal.given }
  @given.quay[column] = not @given.quay[column]
  @town = settled(Town { ..@town, quay: @given.quay })
}

// Takes on a town that was saved or shared. Returns false if it couldn't have been built here.
pub fn Project.adopt(edit self, town: Town) -> Bool {
  claim result == is_allowed(old self, town)
  claim identical(@given, old @given) and identical(@stock, old @stock)
  claim if result { identical(@town, town) } else { identical(self, old self) }

  is_buildable = town.quay == @given.quay
    and town.stories == @given.stories
    and town.stands()
    and not town.repeats_an_owner()
    and @given.blocks.all((cell, block) => town.blocks.get(cell) == block)
    and Kind.all.all(kind => town.count(kind) <= @given.count(kind) + (@stock.get(kind) else 0))
  if is_buildable { @town = town }
  is_buildable
}
