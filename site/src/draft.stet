// A puzzle while it's being made: a finished harbor town, and what's left of it after some lifts.
import ./blocks { Kind }
import ./project { Project }
import ./survey { Survey }
import ./town { Cell, Town }

// What keeps a town from being the answer to a puzzle.
pub table Lack | wording: Str {
  homes        | "A puzzle needs two homes."
  second_home  | "A puzzle needs a second home."
  shop         | "A puzzle needs a shop."
  routes       | "Not everyone is reached in both towns. A puzzle needs the highest score."
}

pub fn lacks(built: Project) -> List<Lack> {
  survey = Survey(built.town)
  var found = List<Lack>()
  if built.town.count(:home) == 0 { found.push(:homes) }
  if built.town.count(:home) == 1 { found.push(:second_home) }
  if built.town.count(:shop) == 0 { found.push(:shop) }
  if survey.score() < survey.highest_score() { found.push(:routes) }
  found
}

pub table LiftRefusal | wording: Str {
  vacant              | "There's nothing there to lift."
  owned               | "Homes and shops stay where they are."
  holds_owned         | "That holds up a home or a shop, so it stays."
}

pub type Draft { pub readonly answer: Town, pub readonly left: Project }

pub fn Draft.new(built: Project) -> Draft { Draft { answer: built.town, left: built } }

// Lifts a block, with everything that it alone was holding up.
pub fn Draft.lift(edit self, cell: Cell) {
  block = @left.town.blocks.get(cell) else fail LiftRefusal.vacant
  if block.has_owner() { fail LiftRefusal.owned }
  var rest = copy @left
  rest.remove(cell) catch _ { panic("nothing is given in the harbor") }
  if not keeps_owners(rest.town, @answer) { fail LiftRefusal.holds_owned }
  @left = rest
}

// The town that a lift would leave, or none if it would be refused.
pub fn Draft.outcome(self, cell: Cell) -> Town? {
  var trial = copy self
  trial.lift(cell) catch _ { return none }
  trial.left.town
}

pub fn Draft.lifted(self, kind: Kind) -> Int { @answer.count(kind) - @left.town.count(kind) }

pub fn Draft.par(self) -> Int { @answer.blocks.size - @left.town.blocks.size }

pub fn keeps_owners(left: Town, answer: Town) -> Bool {
  answer.blocks.all((cell, block) => not block.has_owner() or left.blocks.get(cell) == block)
}
