// Who can visit whom, and which shops have customers, in each of the two towns.
import ./blocks { Family, Trade }
import ./routes { Routes, can_walk, explore }
import ./score { Reach, friendship_score, shop_score }
import ./terrain { Realm, Spot, Terrain, doorstep }
import ./town { Cell, Town }

// The people of one town, and everywhere that they can go from each of their homes.
pub type Population {
  pub readonly town: Town,
  pub readonly realm: Realm,
  pub readonly terrain: Terrain,
  pub readonly homes: Map<Cell, Routes>,
}
  claim @terrain == Terrain(@town, @realm)
  claim every cell: Cell {
    @homes.has(cell) == (@town.blocks.get(cell) is some(:home(_)))
  }
  claim every home, routes in @homes {
    every spot: Spot {
      routes.has(spot) == can_walk(@terrain, doorstep(@town, @realm, home), spot)
    }
  }

pub fn Population.new(town: Town, realm: Realm) -> Population {
  claim identical(result.town, town) and result.realm == realm

  terrain = Terrain(town, realm)
  var homes = Map<Cell, Routes>()
  for cell, block in town.blocks {
    if block is :home(_) { homes[cell] = explore(terrain, doorstep(town, realm, cell)) }
  }

  Population { town, realm, terrain, homes }
}

pub fn Population.door_of(self, cell: Cell) -> Spot { doorstep(@town, @realm, cell) }

fn Population.visits(self, home: Cell, place: Cell) -> Bool {
  claim result == can_visit(@town, @realm, home, place)

  @homes.get(home) is some(routes) and routes.has(@door_of(place))
}

fn Population.shops_at(self, shop: Cell) -> Bool {
  claim result == has_customer(@town, @realm, shop)

  @homes.any((home, _) => @visits(home, shop))
}

// Someone lives at `home`, and can walk from there to `place` on this town's own floors.
spec fn can_visit(town: Town, realm: Realm, home: Cell, place: Cell) -> Bool {
  town.blocks.get(home) is some(:home(_))
    and can_walk(Terrain(town, realm), doorstep(town, realm, home), doorstep(town, realm, place))
}

spec fn has_customer(town: Town, realm: Realm, shop: Cell) -> Bool {
  any home: Cell { can_visit(town, realm, home, shop) }
}

pub data Friendship { guest: Family, host: Family, from: Cell, to: Cell, reach: Reach }
pub data Shop { trade: Trade, cell: Cell, reach: Reach }

pub type Survey {
  pub readonly above: Population,
  pub readonly below: Population,
  pub readonly friendships: List<Friendship>,
  pub readonly shops: List<Shop>,
}

pub fn Survey.new(town: Town) -> Survey {
  claim every pair in result.friendships {
    pair.reach.above == can_visit(town, :above, pair.from, pair.to)
      and pair.reach.below == can_visit(town, :below, pair.from, pair.to)
  }

  claim every shop in result.shops {
    town.blocks.get(shop.cell) == :shop(shop.trade)
      and shop.reach.above == has_customer(town, :above, shop.cell)
      and shop.reach.below == has_customer(town, :below, shop.cell)
  }

  above = Population(town, :above)
  below = Population(town, :below)
  friendships = list_friendships(town, above, below)
  shops = list_shops(town, above, below)
  Survey { above, below, friendships, shops }
}

// Every family is friends with every other.
fn list_friendships(town: Town, above: Population, below: Population) -> List<Friendship> {
  claim every pair in result {
    pair.reach.above == can_visit(above.town, above.realm, pair.from, pair.to)
      and pair.reach.below == can_visit(below.town, below.realm, pair.from, pair.to)
  }

  var friendships = List<Friendship>()
  for index, guest in Family.all {
    from = town.find(:home(guest)) else continue
    for host in Family.all[index + 1..] {
      to = town.find(:home(host)) else continue
      reach = Reach { above: above.visits(from, to), below: below.visits(from, to) }
      friendships.push(Friendship { guest, host, from, to, reach })
    }
  }

  friendships
}

fn list_shops(town: Town, above: Population, below: Population) -> List<Shop> {
  claim every shop in result {
    town.blocks.get(shop.cell) == :shop(shop.trade)
      and shop.reach.above == has_customer(above.town, above.realm, shop.cell)
      and shop.reach.below == has_customer(below.town, below.realm, shop.cell)
  }

  var shops = List<Shop>()
  for trade in Trade.all {
    cell = town.find(:shop(trade)) else continue
    reach = Reach { above: above.shops_at(cell), below: below.shops_at(cell) }
    shops.push(Shop { trade, cell, reach })
  }

  shops
}

pub fn Survey.population(self, realm: Realm) -> read Population {
  if realm == :above { @above } else { @below }
}

pub fn Survey.score(self) -> Int {
  @friendships.sum(pair => friendship_score(pair.reach))
    + @shops.sum(shop => shop_score(shop.reach))
}

pub fn Survey.highest_score(self) -> Int {
  both = Reach { above: true, below: true }
  @friendships.size * friendship_score(both) + @shops.size * shop_score(both)
}

pub fn Survey.unites_all_friends(self) -> Bool { @friendships.all(pair => pair.reach.is_both()) }

pub fn Survey.doubles_all_shops(self) -> Bool { @shops.all(shop => shop.reach.is_both()) }
