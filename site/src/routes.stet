// Where someone can walk to, and by which way.
import ./terrain { Spot, Terrain }

// Every spot that can be reached from one start, each with a shortest route to it.
pub type Routes = Map<Spot, List<Spot>>

pub spec fn leads(terrain: Terrain, route: [Spot], from: Spot, to: Spot) -> Bool {
  route.size > 0
    and route[0] == from
    and route[route.size - 1] == to
    and every i in 1..route.size { terrain.can_step(route[i - 1], route[i]) }
}

pub spec fn can_walk(terrain: Terrain, from: Spot, to: Spot) -> Bool {
  any route: List<Spot> { leads(terrain, route, from, to) }
}

// Whoever can walk somewhere can walk home again.
pub proof fn walks_are_reversible(terrain: Terrain, from: Spot, to: Spot) {
  claim if can_walk(terrain, from, to) { can_walk(terrain, to, from) }

  prove every route: List<Spot> {
    if leads(terrain, route, from, to) { can_walk(terrain, to, from) }
  } by {
    prove leads(terrain, route.reversed(), to, from)
  }
}

pub fn explore(terrain: Terrain, start: Spot) -> Routes {
  claim every spot, route in result { leads(terrain, route, start, spot) }
  claim every spot: Spot { result.has(spot) == can_walk(terrain, start, spot) }

  var routes = Map<Spot, List<Spot>>()
  routes[start] = [start]
  var queue: List<Spot> = [start]
  var done = 0
  while done < queue.size {
    invariant routes.has(start) and every spot, _ in routes { queue.has(spot) }
    invariant every i in 0..done { has_steps_from(terrain, routes, queue[i]) }

    here = queue[done]
    steps = terrain.steps_from(here)
    for taken, next in steps {
      invariant routes.has(start) and every spot, _ in routes { queue.has(spot) }
      invariant every i in 0..done { has_steps_from(terrain, routes, queue[i]) }
      invariant queue.get(done) == here and every i in 0..taken { routes.has(steps[i]) }

      if routes.has(next) { continue }
      routes[next] = routes[here] + [next]
      queue.push(next)
    }

    done += 1
  }

  prove every spot: Spot, route: List<Spot> {
    if leads(terrain, route, start, spot) { routes.has(spot) }
  } by {
    stays_within(terrain, routes, route, route.size - 1)
  }

  routes
}

spec fn has_steps_from(terrain: Terrain, routes: Routes, from: Spot) -> Bool {
  every to: Spot {
    if terrain.can_step(from, to) { routes.has(to) }
  }
}

// If no step leaves the spots that were found, then no walk does.
proof fn stays_within(terrain: Terrain, routes: Routes, route: [Spot], steps: Int) {
  require 0 <= steps < route.size and routes.has(route[0])
  require every spot, _ in routes { has_steps_from(terrain, routes, spot) }
  require every i in 1..route.size { terrain.can_step(route[i - 1], route[i]) }
  claim routes.has(route[steps])

  if steps > 0 { stays_within(terrain, routes, route, steps - 1) }
}
