// The people on the move. They only show what the survey has found, and never change the score.
import random { Rng }
import ./blocks { Block, Family }
import ./routes { explore }
import ./survey { Population, Survey }
import ./terrain { Realm, Spot }
import ./town { Cell, Town }

const adult_tiles_a_second = 3.4
const child_tiles_a_second = 4.6
const seconds_at_each_stop = 2.0

pub data Person { family: Family, realm: Realm, is_child: Bool }

pub data Walker {
  person: Person,
  // The home or shop that they want. If there's no way to it, the route gets as near as it can.
  errand: Block,
  gets_there: Bool,
  route: List<Spot>,
  tiles_walked: F64 = 0.0,
  seconds_rested: F64 = 0.0,
}

pub fn Walker.has_stopped(self) -> Bool { @tiles_walked >= F64(@route.size - 1) }

// The two spots that they're between, and how far they've got from one to the other.
pub fn Walker.stride(self) -> (Spot, Spot, F64) {
  if @route.size == 1 { return (@route[0], @route[0], 1.0) }
  step = @tiles_walked.floor().to_int_clamped(0, @route.size - 2)
  (@route[step], @route[step + 1], min(@tiles_walked - F64(step), 1.0))
}

fn Walker.spot(self) -> Spot {
  (from, to, share) = @stride()
  if share < 0.5 { from } else { to }
}

// `town` is the one that the walkers' routes were planned in.
pub type Crowd { pub readonly walkers: List<Walker> = [], town: Town? = none, rng: Rng }

pub fn Crowd.new() -> Crowd { Crowd { rng: random.new(7) } }

fn Crowd.resettle(edit self, survey: Survey) {
  var walkers = List<Walker>()
  for realm in Realm.all {
    people = survey.population(realm)
    for family in Family.all {
      home = people.town.find(:home(family)) else continue
      for is_child in [true, false] {
        walkers.push(@replan(people, Person { family, realm, is_child }, home))
      }
    }
  }

  @walkers = walkers
  @town = survey.above.town
}

// Someone finds a new way from where they are. If they've been cut off from home, they start again
// from there.
fn Crowd.replan(edit self, people: Population, person: Person, home: Cell) -> Walker {
  for walker in @walkers {
    if walker.person != person or not people.homes[home].has(walker.spot()) { continue }
    return set_out(people, person, walker.spot(), people.town.find(walker.errand) else home)
  }

  place = choose_place(people, :home(person.family), edit @rng) else home
  set_out(people, person, people.door_of(home), place)
}

pub fn Crowd.advance(edit self, survey: Survey, seconds: F64) {
  if @town != survey.above.town { @resettle(survey) }
  for edit walker in @walkers {
    if not walker.has_stopped() {
      speed = if walker.person.is_child { child_tiles_a_second } else { adult_tiles_a_second }
      walker.tiles_walked += speed * seconds
    } else if walker.seconds_rested < seconds_at_each_stop {
      walker.seconds_rested += seconds
    } else {
      people = survey.population(walker.person.realm)
      place = choose_place(people, walker.errand, edit @rng) else continue
      walker = set_out(people, walker.person, walker.spot(), place)
    }
  }
}

fn choose_place(people: Population, last: Block, edit rng: Rng) -> Cell? {
  places = people.town.blocks.filter((_, block) => block.has_owner() and block != last)
  rng.choice(places.keys())
}

fn set_out(people: Population, person: Person, start: Spot, place: Cell) -> Walker {
  door = people.door_of(place)
  routes = explore(people.terrain, start)
  nearest =
    routes.keys().min_by(spot => (spot.x - door.x).abs() + (spot.y - door.y).abs()) else start
  var route = copy routes[nearest]

  // A child stops a step short, so as not to be hidden by a parent.
  if person.is_child and route.size > 1 { route.truncate(route.size - 1) }
  Walker { person, errand: people.town.blocks[place], gets_there: nearest == door, route }
}
