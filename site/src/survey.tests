import ./sketch { town_of }

fn score_of(sketch: Str) -> Int { Survey(town_of(sketch)).score() }

test "a shop scores double only with customers in both towns" {
  expect score_of("1.b _~_") == 0
  expect score_of("1.b ___") == 5
  expect score_of("1=b _~_") == 5
  expect score_of("1=b ___") == 10
}

test "a shop's customers may come from a different home in each town" {
  survey = Survey(town_of("1.b=2 ___~_"))
  expect survey.score() == 10 and survey.highest_score() == 14
  expect survey.doubles_all_shops() and not survey.unites_all_friends()
}

test "two customers from one town don't double a shop" { expect score_of("1.b.2 _____") == 5 + 2 }

test "a town with no homes has no customers" {
  expect score_of("bt __") == 0 and score_of(".. __") == 0
}

test "each pair of friends is listed once" {
  survey = Survey(town_of("3.2=1 ___~_"))
  expect survey.friendships.map(pair => (pair.guest, pair.host, pair.reach)) == [
    (:nora, :leon, Reach { above: false, below: true }),
    (:nora, :amir, Reach { above: false, below: false }),
    (:leon, :amir, Reach { above: true, below: false }),
  ]
}

test "a full town has six friendships and six shops to score" {
  survey = Survey(town_of("jm4h3ft2b1 __________"))
  expect survey.friendships.size == 6 and survey.shops.size == 6
  expect survey.score() == 84 and survey.highest_score() == 84

  // Only Nora and Leon meet in both towns, and Amir meets both above. Hats are out of reach.
  expect score_of("b12t.3f#h#4=m.j ___________~___") == (4 + 2 + 2) + (10 + 10 + 10 + 5)
}
