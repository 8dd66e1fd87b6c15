// Who can visit whom, and which shops have customers, in each of the two towns.
import ./blocks { Family, Trade }
import ./routes { Routes, can_walk, explore, walks_are_reversible }
import ./score { Reach, friendship_score, shop_score }
import ./terrain { Realm, Spot, Terrain, doorstep }
import ./town { Cell, Town, has_distinct_owners }

// The people of one town, and everywhere that they can go from each of their homes.
pub type Population {
  pub readonly town: Town,
  pub readonly realm: Realm,
  pub readonly terrain: Terrain,
  pub readonly homes: Map<Cell, Routes>,
}
  claim @terrain == Terrain(@town, @realm)
  claim every cell: Cell {
    @homes.has(cell) == (@town.blocks.get(cell) is some(:home(_)))
  }
  claim every home, routes in @homes {
    every spot: Spot {
      routes.has(spot) == can_walk(@terrain, doorstep(@town, @realm, home), spot)
    }
  }

pub fn Population.new(town: Town, realm: Realm) -> Population {
  claim identical(result.town, town) and result.realm == realm

  terrain = Terrain(town, realm)
  var homes = Map<Cell, Routes>()
  for cell, block in town.blocks {
    if block is :home(_) { homes[cell] = explore(terrain, doorstep(town, realm, cell)) }
  }

  Population { town, realm, terrain, homes }
}

pub fn Population.door_of(self, cell: Cell) -> Spot { doorstep(@town, @realm, cell) }

fn Population.visits(self, home: Cell, place: Cell) -> Bool {
  claim result == can_visit(@town, @realm, home, place)

  @homes.get(home) is some(routes) and routes.has(@door_of(place))
}

fn Population.shops_at(self, shop: Cell) -> Bool {
  claim result == has_customer(@town, @realm, shop)

  @homes.any((home, _) => @visits(home, shop))
}

// Someone lives at `home`, and can walk from there to `place` on this town's own floors. It's
// opaque because the proofs about the lists get lost if they look inside it.
spec fn can_visit(town: Town, realm: Realm, home: Cell, place: Cell) -> Bool {
  opaque

  town.blocks.get(home) is some(:home(_))
    and can_walk(Terrain(town, realm), doorstep(town, realm, home), doorstep(town, realm, place))
}

spec fn has_customer(town: Town, realm: Realm, shop: Cell) -> Bool {
  any home: Cell { can_visit(town, realm, home, shop) }
}

pub data Friendship { guest: Family, host: Family, from: Cell, to: Cell, reach: Reach }
pub data Shop { trade: Trade, cell: Cell, reach: Reach }

pub type Survey {
  pub readonly above: Population,
  pub readonly below: Population,
  pub readonly friendships: List<Friendship>,
  pub readonly shops: List<Shop>,
}
  claim has_distinct_owners(@above.town) and are_people_of(@above.town, @above, @below)
  claim lists_each_friendship(@above.town, @friendships)
  claim lists_each_shop(@above.town, @shops)

spec fn are_people_of(town: Town, above: Population, below: Population) -> Bool {
  above.realm == :above
    and below.realm == :below
    and identical(above.town, town)
    and identical(below.town, town)
}

spec fn describes_friendship(town: Town, pair: Friendship) -> Bool {
  town.blocks.get(pair.from) == :home(pair.guest)
    and town.blocks.get(pair.to) == :home(pair.host)
    and Int(pair.guest) < Int(pair.host)
    and pair.reach.above == can_visit(town, :above, pair.from, pair.to)
    and pair.reach.below == can_visit(town, :below, pair.from, pair.to)
}

// If both of these families have homes, they're in the list.
spec fn lists_pair(town: Town, pairs: [Friendship], guest: Family, host: Family) -> Bool {
  every from: Cell, to: Cell {
    if town.blocks.get(from) == :home(guest) and town.blocks.get(to) == :home(host) {
      any pair in pairs { pair.from == from and pair.to == to }
    }
  }
}

spec fn repeats_no_pair(pairs: [Friendship]) -> Bool {
  every later, pair in pairs {
    every i in 0..later { pairs[i].guest != pair.guest or pairs[i].host != pair.host }
  }
}

// Every two homes are listed just once, with their true reach.
spec fn lists_each_friendship(town: Town, pairs: [Friendship]) -> Bool {
  is_complete = every guest: Family, host: Family {
    if Int(guest) < Int(host) { lists_pair(town, pairs, guest, host) }
  }

  is_complete
    and repeats_no_pair(pairs)
    and every pair in pairs { describes_friendship(town, pair) }
}

spec fn describes_shop(town: Town, shop: Shop) -> Bool {
  town.blocks.get(shop.cell) == :shop(shop.trade)
    and shop.reach.above == has_customer(town, :above, shop.cell)
    and shop.reach.below == has_customer(town, :below, shop.cell)
}

// If this trade has a shop, it's in the list.
spec fn lists_trade(town: Town, shops: [Shop], trade: Trade) -> Bool {
  every cell: Cell {
    if town.blocks.get(cell) == :shop(trade) {
      any shop in shops { shop.cell == cell }
    }
  }
}

spec fn repeats_no_trade(shops: [Shop]) -> Bool {
  every later, shop in shops {
    every i in 0..later { shops[i].trade != shop.trade }
  }
}

// Every shop is listed just once, with its true reach.
spec fn lists_each_shop(town: Town, shops: [Shop]) -> Bool {
  is_complete = every trade: Trade { lists_trade(town, shops, trade) }
  is_complete and repeats_no_trade(shops) and every shop in shops { describes_shop(town, shop) }
}

pub fn Survey.new(town: Town) -> Survey {
  proved require has_distinct_owners(town)
  claim identical(result.above.town, town)

  above = Population(town, :above)
  below = Population(town, :below)
  friendships = list_friendships(town, above, below)
  shops = list_shops(town, above, below)
  Survey { above, below, friendships, shops }
}

// Every family is friends with every other.
fn list_friendships(town: Town, above: Population, below: Population) -> List<Friendship> {
  proved require has_distinct_owners(town) and are_people_of(town, above, below)
  claim lists_each_friendship(town, result)

  var friendships = List<Friendship>()
  for index, guest in Family.all {
    invariant repeats_no_pair(friendships)
    invariant every pair in friendships { describes_friendship(town, pair) }
    invariant every pair in friendships { Int(pair.guest) < index }
    invariant every a: Family, b: Family {
      if Int(a) < min(index, Int(b)) { lists_pair(town, friendships, a, b) }
    }

    from = town.find(:home(guest)) else continue
    for done, host in Family.all[index + 1..] {
      invariant repeats_no_pair(friendships)
      invariant every pair in friendships { describes_friendship(town, pair) }
      invariant every pair in friendships {
        Int(pair.guest) < index or (pair.guest == guest and Int(pair.host) <= index + done)
      }

      invariant every a: Family, b: Family {
        if Int(a) < min(index, Int(b)) { lists_pair(town, friendships, a, b) }
      }

      invariant every b: Family {
        if index < Int(b) <= index + done { lists_pair(town, friendships, guest, b) }
      }

      prove Int(guest) == index and Int(host) == index + done + 1
      to = town.find(:home(host)) else continue
      reach = Reach { above: above.visits(from, to), below: below.visits(from, to) }
      friendships.push(Friendship { guest, host, from, to, reach })
    }
  }

  friendships
}

fn list_shops(town: Town, above: Population, below: Population) -> List<Shop> {
  proved require has_distinct_owners(town) and are_people_of(town, above, below)
  claim lists_each_shop(town, result)

  var shops = List<Shop>()
  for index, trade in Trade.all {
    invariant every shop in shops { describes_shop(town, shop) }
    invariant every shop in shops { Int(shop.trade) < index }
    invariant every done: Trade {
      if Int(done) < index { lists_trade(town, shops, done) }
    }

    prove Int(trade) == index
    cell = town.find(:shop(trade)) else continue
    reach = Reach { above: above.shops_at(cell), below: below.shops_at(cell) }
    shops.push(Shop { trade, cell, reach })
  }

  shops
}

pub fn Survey.population(self, realm: Realm) -> read Population {
  claim result.realm == realm

  if realm == :above { @above } else { @below }
}

pub fn Survey.score(self) -> Int {
  claim result
    == 2 * @friendships.count(pair => pair.reach.above)
      + 2 * @friendships.count(pair => pair.reach.below)
      + 5 * @shops.count(shop => shop.reach.above != shop.reach.below)
      + 10 * @shops.count(shop => shop.reach.above and shop.reach.below)

  @friendships.sum(pair => friendship_score(pair.reach))
    + @shops.sum(shop => shop_score(shop.reach))
}

pub fn Survey.highest_score(self) -> Int {
  claim result == 4 * @friendships.size + 10 * @shops.size
  claim @score() <= result
  claim (@score() == result) == (@unites_all_friends() and @doubles_all_shops())

  both = Reach { above: true, below: true }
  @friendships.size * friendship_score(both) + @shops.size * shop_score(both)
}

// These two speak of the town itself, so that no list can make them true by leaving someone out.
pub spec fn all_friends_meet(town: Town) -> Bool {
  every from: Cell, to: Cell {
    if from != to
        and town.blocks.get(from) is some(:home(_))
        and town.blocks.get(to) is some(:home(_)) {
      can_visit(town, :above, from, to) and can_visit(town, :below, from, to)
    }
  }
}

pub spec fn all_shops_double(town: Town) -> Bool {
  every cell: Cell {
    if town.blocks.get(cell) is some(:shop(_)) {
      has_customer(town, :above, cell) and has_customer(town, :below, cell)
    }
  }
}

// The survey only tries each friendship from one end, which is enough.
proof fn visits_are_returned(people: Population, from: Cell, to: Cell) {
  require people.homes.has(to)
  claim if can_visit(people.town, people.realm, from, to) {
    can_visit(people.town, people.realm, to, from)
  }

  walks_are_reversible(people.terrain, people.door_of(from), people.door_of(to))
}

pub fn Survey.unites_all_friends(self) -> Bool {
  claim result == all_friends_meet(@above.town)

  prove every pair in @friendships {
    if pair.reach.is_both() {
      can_visit(@above.town, :above, pair.to, pair.from)
        and can_visit(@above.town, :below, pair.to, pair.from)
    }
  } by {
    visits_are_returned(@above, pair.from, pair.to)
    visits_are_returned(@below, pair.from, pair.to)
  }

  @friendships.all(pair => pair.reach.is_both())
}

pub fn Survey.doubles_all_shops(self) -> Bool {
  claim result == all_shops_double(@above.town)

  @shops.all(shop => shop.reach.is_both())
}
