import test_tabs { wait }
import ../camera { Point, feet_at }
import ../player { open_town_close_up }
import ../sketch { town_of }
import ../terrain { Realm, Spot, Terrain, altitude_of }

with test_tabs

// The tiles of the two lowest stories, from the top of the screen down.
fn spots_in(town: Town, realm: Realm) -> List<Spot> {
  top = min(altitude_of(town, realm, 1), altitude_of(town, realm, 12))
  List.filled_by(12 * 72, i => Spot { x: i % 72, y: top + i / 72 })
}

// A tile's middle is found from where a person's feet are drawn in it.
fn middle_of(town: Town, realm: Realm, spot: Spot) -> Point {
  feet = feet_at(town, realm, spot)
  Point { ..feet, y: feet.y - 5.0 }
}

// A tile's middle says nothing where an arch's curve passes through it, where a ripple can carry a
// ladder's inner rail onto it, or where a roof has its chimney.
fn is_unreadable(town: Town, realm: Realm, spot: Spot) -> Bool {
  height = altitude_of(town, realm, spot.y) - 1
  block = town.blocks.get(Cell { column: spot.x / 6, story: height / 6 }) else return false
  (across, up) = (spot.x % 6, height % 6)
  match block {
    :arch(side) => up == 3 and across == if side == :left { 2 } else { 3 }
    :ladder(side) => across == if side == :left { 1 } else { 4 }
    :roof => (across, up) == (4, 2)
    else => false
  }
}

test "stairs, arches and ladders are drawn on just the tiles that are walked, in both towns" {
  set_time_limit(5m)
  stories = `/\(...)[]^#= ###...#####.`
  town = town_of("{stories} ___~~~______")
  realm = each(Realm.above, Realm.below)
  spots = spots_in(town, realm).filter(spot => not is_unreadable(town, realm, spot))
  middles = spots.map(spot => middle_of(town, realm, spot))

  player = open_town_close_up(stories)
  built = player.colors_at(middles)
  player.clear_harbor()
  wait(1s)
  bare = player.colors_at(middles)

  terrain = Terrain(town, realm)
  var misdrawn = List<Spot>()
  for i, spot in spots {
    is_drawn = built[i] != bare[i]
    if is_drawn == (terrain.tile(spot.x, spot.y) == :air) { misdrawn.push(spot) }
  }

  expect misdrawn == []
}

test "a room, a home and a shop have their slab on top above, and underneath below" {
  set_time_limit(120s)
  player = open_town_close_up("............ #Rb......#1#")
  for downward in [-1.0, 1.0] {
    masonry = player.color_at(5.0, downward * 65.0)
    for column in [1.0, 2.0, 10.0] {
      // This is at the block's right edge, clear of the sign and of the people's lanterns.
      x = 60.0 * column + 57.0
      expect player.color_at(x, downward * 65.0) == masonry
      expect player.color_at(x, downward * 15.0) != masonry
    }
  }
}
