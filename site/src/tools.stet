// What a click does with each tool, and what the player is told about it.
import ./blocks { Block, Family, Kind, Side, Trade }
import ./project { Project, Refusal }
import ./town { Cell, Town }

pub type Tool = build(Kind) | shore | erase

pub fn Tool.label(self) -> Text {
  match self {
    :build(kind) => kind.label
    :shore => "Shore"
    :erase => "Remove"
  }
}

// The cell that this tool would work on. The waterline counts as the story under the first, and
// only the shore can be changed from there.
pub fn Tool.aim(self, town: Town, pointed: Cell) -> Cell? {
  cell = if self == :shore and pointed.story == -1 { Cell { ..pointed, story: 0 } } else { pointed }
  if town.contains(cell) { cell } else { none }
}

pub fn Tool.apply(self, edit project: Project, cell: Cell) {
  match self {
    :build(kind) => project.place(cell, choose_block(project.town, cell, kind))
    :shore => project.change_shore(cell.column)
    :erase => project.remove(cell)
  }
}

// The town that a click would leave, or none if it would be refused.
pub fn Tool.outcome(self, project: Project, cell: Cell) -> Town? {
  var trial = copy project
  @apply(edit trial, cell) catch _ { return none }
  trial.town
}

// The empty cells in which this tool can build.
pub fn Tool.open_cells(self, project: Project) -> List<Cell> {
  var cells = List<Cell>()
  if self is not :build(_) { return cells }
  for column in 0..project.town.columns() {
    for story in 0..project.town.stories { cells.push(Cell { column, story }) }
  }

  cells.filter(cell => not project.town.blocks.has(cell) and @outcome(project, cell) is not none)
}

pub fn blocks_of(kind: Kind) -> List<Block> {
  claim result.size > 0 and every block in result { block.kind() == kind }

  match kind {
    :room => [:room]
    :balcony => [:balcony]
    :stairs => [:stairs(:right), :stairs(:left)]
    :arch => [:arch(:right), :arch(:left)]
    :ladder => [:ladder(:right), :ladder(:left)]
    :stone => [:stone]
    :roof => [:roof]
    :tree => [:tree]
    :home => Family.all.map(family => Block.home(family))
    :shop => Trade.all.map(trade => Block.shop(trade))
  }
}

// A new block faces a wall if it can, and a second click turns it. A home or a shop goes to the
// next owner who hasn't got one.
pub fn choose_block(town: Town, cell: Cell, kind: Kind) -> Block {
  var choices = blocks_of(kind)
  if choices.find_where(block => town.blocks.get(cell) == block) is some(current) {
    choices = choices[current + 1..] + choices[..current + 1]
  } else {
    choices.sort_by(block => {
      (
        not town.holds(cell, block),
        loosens_others(town, cell, block),
        not faces_a_wall(town, cell, block),
      )
    })
  }

  if kind is not :home | :shop { return choices[0] }
  choices.first_where(block => (town.find(block) else cell) == cell) else choices[0]
}

// A block that takes another's place may only hold up the same neighbors when it faces one way.
fn loosens_others(town: Town, cell: Cell, block: Block) -> Bool {
  town.blocks.has(cell) and not town.including(cell, block).stands()
}

fn faces_a_wall(town: Town, cell: Cell, block: Block) -> Bool {
  block.side() is some(side) and town.has_wall(cell.beside(side))
}

pub table advice(tool: Tool) -> Str {
  :build(:room)    => "A room is walked through on its floor above, and on its ceiling below."
  :build(:balcony) => "A balcony hangs beside a building. Its underside is a street in the puddle."
  :build(:stairs)  => "Stairs climb above, and are flat below. Click them again to turn them."
  :build(:arch)    => "Half an arch is flat above, and a slope below. Click it again to turn it."
  :build(:ladder)  => "A ladder works in both towns. Click it again to move it to the other side."
  :build(:stone)   => "Stone is solid. It holds anything up, and stands in everyone's way."
  :build(:roof)    => "A pitched roof is a little hill for the people above."
  :build(:tree)    => "A tree does nothing at all, in both towns."
  :build(:home)    => "A family moves in, and so does its reflection. Click again for another."
  :build(:shop)    => "A shop scores double with customers in both towns. Click again for another."
  :shore           => "Fills a column's water, or digs out its quay and whatever that held up."
  :erase           => "Takes back a block, and whatever it held up. A right click does that too."
}

pub table explain(refusal: Refusal, tool: Tool) -> Str {
  :given        | _                => "That was here before you, and it stays."
  :out_of_stock | _                => "There are none of those left. Remove one to use it again."
  :load_bearing | _                => "That block is holding another one up."
  :vacant       | _                => "There's nothing there to remove."
  :wrong_way    | _                => "Turned around, that would have nothing to hold it up."
  :unsupported  | :build(:balcony) => "A balcony needs a wall, an arch or the top step beside it."
  :unsupported  | :build(:stairs)  => "Stairs need a firm floor under them, or a wall beside them."
  :unsupported  | :build(:arch)    => "An arch needs a firm floor under it, or a wall at its foot."
  :unsupported  | :build(:ladder)  => "A ladder needs something to stand on, or a wall beside it."
  :unsupported  | _                => "That has to stand on the quay, a flat roof or an arch."
}
