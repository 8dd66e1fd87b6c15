// The page has two modes: playing a level, and making a puzzle. Each takes the same moves, and
// describes a scene for the page to show.
import ./blocks { Block }
import ./project { Project }
import ./tools { Tool }
import ./town { Cell, Town }

pub type Move = use_tool(Tool, Cell) | undo | redo | clear

pub data Scene {
  project: Project,
  // These are out of the town, and are drawn in outline.
  lifted: Map<Cell, Block>,
  tool: Tool,
  toolbox: List<Tool>,
  // The town that a click on a cell would leave, or none if it would be refused.
  outcome: fn(Cell) -> Town?,
  // What the keys do in the town, for a screen reader.
  keys: Text,
  can_undo: Bool,
  can_redo: Bool,
  can_clear: Bool,
}
