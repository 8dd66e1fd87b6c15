// The next click on the way to a puzzle's answer.
import ./project { Project }
import ./tools { Tool }
import ./town { Cell, Town, can_be_built_in_order, has_same_site }

pub data Hint { tool: Tool, cell: Cell }

// Blocks that aren't in the answer go first, since they may be needed elsewhere.
pub fn next_hint(project: Project, answer: Town) -> Hint? {
  // Hints never run out before the answer is built.
  claim if result is none and answer.stands() and has_same_site(project.town, answer) {
    every cell: Cell { project.town.blocks.get(cell) == answer.blocks.get(cell) }
  }

  town = project.town
  for cell, block in town.blocks {
    if answer.blocks.get(cell)?.kind() != block.kind() { return Hint { tool: :erase, cell } }
  }

  for cell, block in answer.blocks {
    if town.blocks.get(cell) == block or not town.holds(cell, block) { continue }
    tool = Tool.build(block.kind())

    // A ladder can't be turned while another stands on it.
    return Hint { tool: if tool.outcome(project, cell) is none { :erase } else { tool }, cell }
  }

  prove every cell, block in answer.blocks {
    if answer.stands() and has_same_site(town, answer) { town.blocks.get(cell) == block }
  } by {
    if answer.stands() and has_same_site(town, answer) { can_be_built_in_order(town, answer, cell) }
  }

  none
}

pub fn Hint.wording(self, town: Town) -> Text {
  if @tool == :erase { return "Hint: take back the marked block." }
  if town.blocks.has(@cell) { return "Hint: click the marked block to turn it." }
  "Hint: build the {@tool.label().lower_ascii()} in the marked place."
}
