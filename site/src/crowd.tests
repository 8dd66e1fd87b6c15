import ./builder { build_at_random }
import ./puzzles { puzzles }
import ./sketch { sketch_of, town_of }

// Runs the crowd for this many half seconds, and returns the errands that ended in a stop.
fn run(edit crowd: Crowd, sketch: Str, frames: Int) -> Set<(Realm, Block, Bool)> {
  survey = Survey(town_of(sketch))
  var stops = Set<(Realm, Block, Bool)>()
  for _ in 0..frames {
    crowd.advance(survey, 0.5)
    for walker in crowd.walkers {
      terrain = survey.population(walker.person.realm).terrain
      (from, to, _) = walker.stride()
      expect if from == to { terrain.can_stand(to) } else { terrain.can_step(from, to) }
      if walker.has_stopped() {
        stops.add((walker.person.realm, walker.errand, walker.gets_there))
      }
    }
  }

  stops
}

test "people arrive where their own town has a way, and stop short where it hasn't" {
  var crowd = Crowd()
  stops = run(edit crowd, "1=b _~_", 60)
  expect stops.has((:below, :shop(:bread), true)) and not stops.has((:below, :shop(:bread), false))
  expect stops.has((:above, :shop(:bread), false)) and not stops.has((:above, :shop(:bread), true))
}

test "nobody is left in the air or in a wall when the town changes" {
  var crowd = Crowd()
  for puzzle in puzzles {
    for sketch in [puzzle.given, puzzle.answer else "", puzzle.given] {
      _ = run(edit crowd, sketch, 7)
    }
  }
}

test "people keep to legal steps when any town gives way to any other" (first: u16, second: u16) {
  set_time_limit(120s)
  var crowd = Crowd()
  for seed in [first, second] {
    _ = run(edit crowd, sketch_of(build_at_random(seed).1.town), 9)
  }
}

test "a family with nowhere to go stays home, and leaves when its home does" {
  var crowd = Crowd()
  _ = run(edit crowd, "1 _", 20)
  expect crowd.walkers.size == 4
  _ = run(edit crowd, ". _", 1)
  expect crowd.walkers.is_empty()
}
