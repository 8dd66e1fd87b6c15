// A puzzle while it's being made: a finished harbor town, and what's left of it after some lifts.
import ./blocks { Kind }
import ./project { Project, is_part_of, keeps_what_stands, stands_without }
import ./survey { Survey, all_friends_meet, all_shops_double }
import ./town { Cell, Town }

// What keeps a town from being the answer to a puzzle.
pub table Lack | wording: Str {
  homes        | "A puzzle needs two homes."
  second_home  | "A puzzle needs a second home."
  shop         | "A puzzle needs a shop."
  routes       | "Not everyone is reached in both towns. A puzzle needs the highest score."
}

pub spec fn is_finished(town: Town) -> Bool {
  town.count(:home) >= 2
    and town.count(:shop) >= 1
    and all_friends_meet(town)
    and all_shops_double(town)
}

pub fn lacks(built: Project) -> List<Lack> {
  claim result.is_empty() == is_finished(built.town)

  survey = Survey(built.town)
  var found = List<Lack>()
  if built.town.count(:home) == 0 { found.push(:homes) }
  if built.town.count(:home) == 1 { found.push(:second_home) }
  if built.town.count(:shop) == 0 { found.push(:shop) }
  if survey.score() < survey.highest_score() { found.push(:routes) }
  found
}

pub table LiftRefusal | wording: Str {
  vacant              | "There's nothing there to lift."
  owned               | "Homes and shops stay where they are."
  holds_owned         | "That holds up a home or a shop, so it stays."
}

pub type Draft { pub readonly answer: Town, pub readonly left: Project }
  // Nothing is built, and no home or shop is lifted.
  claim is_part_of(@left.town, @answer) and has_owners_of(@left.town, @answer)

pub spec fn has_owners_of(left: Town, answer: Town) -> Bool {
  every cell, block in answer.blocks {
    if block is :home(_) | :shop(_) { left.blocks.get(cell) == block }
  }
}

pub fn Draft.new(built: Project) -> Draft { Draft { answer: built.town, left: built } }

// Lifts a block, with everything that it alone was holding up.
pub fn Draft.lift(edit self, cell: Cell) {
  spec before = old @left.town
  claim identical(@answer, old @answer)
  claim if fails { identical(self, old self) }
  claim if succeeds {
    is_part_of(@left.town, before) and not @left.town.blocks.has(cell)
  }

  claim keeps_what_stands(@left.town, before, cell)

  // A block only has to stay if the homes and shops can't all stand without it.
  claim if fails and before.blocks.has(cell) {
    every rest: Town {
      not (stands_without(rest, before, cell) and has_owners_of(rest, @answer))
    }
  }

  block = @left.town.blocks.get(cell) else fail LiftRefusal.vacant
  if block.has_owner() { fail LiftRefusal.owned }
  var rest = copy @left
  rest.remove(cell) catch _ { panic("nothing is given in the harbor") }
  if not keeps_owners(rest.town, @answer) { fail LiftRefusal.holds_owned }
  @left = rest
}

// The town that a lift would leave, or none if it would be refused.
pub fn Draft.outcome(self, cell: Cell) -> Town? {
  var trial = copy self
  trial.lift(cell) catch _ { return none }
  trial.left.town
}

pub fn Draft.lifted(self, kind: Kind) -> Int { @answer.count(kind) - @left.town.count(kind) }

pub fn Draft.par(self) -> Int { @answer.blocks.size - @left.town.blocks.size }

pub fn keeps_owners(left: Town, answer: Town) -> Bool {
  claim result == has_owners_of(left, answer)

  answer.blocks.all((cell, block) => not block.has_owner() or left.blocks.get(cell) == block)
}
