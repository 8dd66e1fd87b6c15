// Towns that a player might build, for the tests that take generated inputs.
import random
import ./harbor { harbor }
import ./level { Level }
import ./progress { Progress }
import ./project { Project }
import ./puzzles { puzzles }
import ./tools { Tool }
import ./town { Cell, Town }

// A level, and what's left in it by some random clicks. Half of them are in the harbor.
pub fn build_at_random(seed: u16) -> (Level, Project) {
  var rng = random.new(seed)
  level = if rng.below(2) == 0 { harbor } else { puzzles[rng.below(puzzles.size)] }
  var project = Progress {}.resume(level)
  tools = level.stock.map(((kind, _)) => Tool.build(kind)) + [Tool.erase]
  cells = cells_of(project.town)
  for _ in 0..rng.below(150) {
    tool = tools[rng.below(tools.size)]
    tool.apply(edit project, cells[rng.below(cells.size)]) catch _ { continue }
  }

  (level, project)
}

pub fn cells_of(town: Town) -> List<Cell> {
  List.filled_by(town.columns() * town.stories, i => {
    Cell { column: i % town.columns(), story: i / town.columns() }
  })
}
