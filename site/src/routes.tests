import ./builder { build_at_random }
import ./sketch { town_of }
import ./terrain { Realm, doorstep }

fn route_between_homes(sketch: Str, realm: Realm) -> List<Spot>? {
  town = town_of(sketch)
  from = doorstep(town, realm, town.find(:home(:nora)) else panic("Nora has no home"))
  to = doorstep(town, realm, town.find(:home(:leon)) else panic("Leon has no home"))
  explore(Terrain(town, realm), from).get(to)
}

fn joined_in(sketch: Str) -> List<Realm> {
  Realm.all.filter(realm => route_between_homes(sketch, realm) is not none)
}

test "the quay only carries the people above, and a balcony over water only those below" {
  expect joined_in("1.2 ___") == [:above]
  expect joined_in("1=2 _~_") == [:below]
  expect joined_in("1=2 ___") == [:above, :below]
  expect joined_in("1.2 _~_").is_empty()
}

test "stone stops everyone" { expect joined_in("1#2 ___").is_empty() }

test "stairs are climbed above, and arches below" {
  expect joined_in("..2 1/R ___") == [:above]
  expect joined_in("R(2 1.R ___") == [:below]
  expect joined_in(`..2 1\R ___`).is_empty()
}

test "a ladder joins floors above, and ceilings below" {
  expect joined_in("2. 1[ __") == [:above]
  expect joined_in("2[ 1. __") == [:below]
  expect joined_in("2[ 1[ __") == [:above, :below]
}

test "a route is as short as it can be" {
  expect route_between_homes("1.2 ___", :above)?.size == 13
  expect route_between_homes("]1=2[ _____", :above)?.size == 13
}

test "no step is a short cut on any route" (seed: u16, realm: Realm) {
  set_time_limit(120s)
  town = build_at_random(seed).1.town
  terrain = Terrain(town, realm)
  for cell, block in town.blocks {
    if block is not :home(_) { continue }
    start = doorstep(town, realm, cell)
    routes = explore(terrain, start)
    expect routes[start] == [start]
    for spot, route in routes {
      expect terrain.steps_from(spot).all(next => routes[next].size <= route.size + 1)
    }
  }
}
