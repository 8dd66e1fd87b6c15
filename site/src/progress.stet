// What's kept between visits. The maps go by each level's name.
import json { Json }
import ./level { Level, Stars }
import ./project { Project }
import ./sketch
import ./town { Town }

pub data Progress {
  last_level: Text = "",
  sketches: Map<Text, Text> = Map(),
  stars: Map<Text, Stars> = Map(),
  // The names of friends' puzzles, newest first. Each name holds the whole puzzle.
  from_friends: List<Text> = [],
}

pub Progress is Json { removed = ["times_forgotten"] }

pub fn Progress.best(self, level: Level) -> Stars {
  claim if @stars.has(level.name) { result == @stars[level.name] } else { result == 0 }

  @stars.get(level.name) else 0
}

// No other level's town or stars are touched.
spec fn spares_others(after: Progress, before: Progress, level: Level) -> Bool {
  every other: Text {
    if other != level.name {
      after.sketches.get(other) == before.sketches.get(other)
        and after.stars.get(other) == before.stars.get(other)
    }
  }
}

pub fn Progress.record(edit self, level: Level, town: Town, stars: Stars) {
  // A star that has been earned is never lost.
  claim every other: Level { @best(other) >= (old self).best(other) }
  claim @best(level) == max((old self).best(level), stars)

  claim spares_others(self, old self, level) and @from_friends == old @from_friends

  @sketches[level.name] = sketch.sketch_of(town)
  @stars[level.name] = max(@best(level), stars)
}

// The game's own levels are always there, and a friend's puzzle is once it has been kept.
pub fn Progress.has(self, level: Level) -> Bool {
  level.kind is not :from_friend(_) or @from_friends.has(level.name)
}

pub fn Progress.keep(edit self, puzzle: Level) {
  // A new puzzle goes first, and one that's there already doesn't move.
  spec before = old @from_friends
  claim @from_friends == if before.has(puzzle.name) { before } else { [puzzle.name] + before }
  claim identical(@sketches, old @sketches) and identical(@stars, old @stars)

  if not @from_friends.has(puzzle.name) { @from_friends.insert(0, puzzle.name) }
  @last_level = puzzle.name
}

pub fn Progress.forget(edit self, puzzle: Level) {
  claim @from_friends == (old @from_friends).filter(name => name != puzzle.name)
  claim not @sketches.has(puzzle.name) and not @stars.has(puzzle.name)
  claim spares_others(self, old self, puzzle)

  @from_friends.retain(name => name != puzzle.name)
  @sketches.swap_remove(puzzle.name)
  @stars.swap_remove(puzzle.name)
  if @last_level == puzzle.name { @last_level = "" }
}

// Whatever is saved of one level, such as the harbor's shore, any other opens just as it did.
pub proof fn others_open_as_before(before: Progress, after: Progress, played: Level, other: Level) {
  require spares_others(after, before, played) and other.name != played.name
  claim after.best(other) == before.best(other)
  claim if before.resume(other) returns earlier {
    if after.resume(other) returns later { identical(later, earlier) }
  }
}

// A saved town that no longer fits its level is passed over.
pub fn Progress.resume(self, level: Level) -> Project {
  // Whatever the save holds, a level that gives any block opens on its own shore.
  spec given = level.begin().given
  claim given.blocks.is_empty() or result.town.quay == given.quay

  town = sketch.parse(@sketches.get(level.name) else level.opening) else return level.begin()
  level.load(town) else level.begin()
}
