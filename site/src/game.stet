// The state of the game, and everything that the player can do to it.
import widgets/toasts
import ./level { count_stars }
import ./puzzles { puzzles }
import ./survey { Survey }
import ./tools { Tool, explain }
import ./town { Cell }

pub var level = puzzles[0]
pub var project = puzzles[0].begin()
pub var tool = Tool.build(puzzles[0].stock[0].0)

// The cell that the player is pointing at.
pub var cursor: Cell? = none

pub live survey = Survey(@project.town)
pub live par = @level.par()

pub live stars = if @par is some(par) {
  count_stars(@survey, @project.blocks_used(), par)
} else {
  0
}

pub live toolbox = @level.stock.map(((kind, _)) => Tool.build(kind)) + [Tool.erase]

pub fn pick(chosen: Tool) { @tool = chosen }

pub fn point_at(cell: Cell?) {
  @cursor = if cell is some(target) and @project.town.contains(target) { cell } else { none }
}

pub fn use_tool(used: Tool) {
  cell = @cursor else return
  used.apply(edit @project, cell) catch refusal { toasts.show(explain(refusal, used)) }
}
