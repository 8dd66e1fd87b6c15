// A place to build in, and how a town that's built there is judged.
import ./blocks { Kind }
import ./project { Project, is_allowed }
import ./sketch { town_of }
import ./survey { Survey, all_friends_meet, all_shops_double }
import ./town { Town }

// A friend's puzzle has the code that's in its link.
pub type LevelKind = numbered(number: Int) | harbor | from_friend(code: Text)

pub data Level {
  // Towns are saved under this name, so it mustn't change.
  key name: Text,
  kind: LevelKind,
  title: Text,
  brief: Text,
  stock: List<(Kind, Size)>,
  given: Text,
  // One way to earn every star. Only a puzzle has it.
  answer: Text? = none,
  // What stands on a first visit, if that's more than is given. The player may take it down.
  opening: Text = "",
}

pub type Stars = Int where 0 <= it <= 3

pub fn Level.begin(self) -> Project { Project(town_of(@given), Map.of(@stock, entry => entry)) }

// Takes on a town that was saved or shared, unless it couldn't have been built here. In the harbor,
// it brings its own shore.
pub fn Level.load(self, town: Town) -> Project? {
  spec start = @begin()
  claim if result is some(project) {
    identical(project.town, town)
      and project.given.blocks == start.given.blocks
      and project.stock == start.stock
  }

  claim if start.given.blocks.is_empty() {
    shore = Town { ..start.given, quay: town.quay }
    (result is not none)
      == (town.columns() == start.given.columns() and is_allowed(Project(shore, start.stock), town))
  } else {
    (result is not none) == is_allowed(start, town)
  }

  var project = @begin()
  if not project.has_fixed_shore() and town.columns() == project.given.columns() {
    project = Project(Town { ..project.given, quay: town.quay }, project.stock)
  }

  if project.adopt(town) { project } else { none }
}

// How many blocks the answer uses.
pub fn Level.par(self) -> Int? {
  town_of(try @answer).blocks.size - town_of(@given).blocks.size
}

// Each star needs the ones before it.
pub fn count_stars(survey: Survey, blocks_used: Int, par: Int) -> Stars {
  spec town = survey.above.town
  claim (result >= 1) == all_friends_meet(town)
  claim (result >= 2) == (all_friends_meet(town) and all_shops_double(town))
  claim (result == 3) == (result >= 2 and blocks_used <= par)

  if not survey.unites_all_friends() { return 0 }
  if not survey.doubles_all_shops() { return 1 }
  if blocks_used > par { 2 } else { 3 }
}
