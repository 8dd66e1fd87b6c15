// The town as one population meets it: a field of tiles, with floors and headroom. In both towns y
// grows toward the bottom of the screen, which is where gravity points. So there's one set of rules
// for walking, and it never asks which town it's in.
import ./blocks { Block, Offset, Tile, block_size }
import ./town { Cell, Town }

pub const person_height = 3
const highest_step = 2

pub table Realm | label: Str {
  above         | "Above"
  below         | "Below"
}

// The tile that a person's feet are in.
pub data Spot { x: Int, y: Int }

pub type Terrain { rows: List<List<Tile>> }

pub fn Terrain.new(town: Town, realm: Realm) -> Terrain {
  claim every x: Int, y: Int {
    result.tile(x, y)
      == if 0 <= x < width_of(town) and 0 <= y < height_of(town) {
        some(tile_of(town, x, altitude_of(town, realm, y)))
      } else {
        none
      }
  }

  rows = List.filled_by(height_of(town), y => {
    List.filled_by(width_of(town), x => tile_of(town, x, altitude_of(town, realm, y)))
  })

  Terrain { rows }
}

// The reflection has exactly the same tiles, in reversed vertical order.
pub proof fn reflects_exactly(town: Town, x: Int, y: Int) {
  require 0 <= y < height_of(town)
  claim Terrain(town, :below).tile(x, y) == Terrain(town, :above).tile(x, height_of(town) - 1 - y)
}

// Each block appears whole in the water, with what was up now pointing down the screen.
pub proof fn shows_blocks_upside_down(
  town: Town,
  cell: Cell,
  block: Block,
  across: Offset,
  up: Offset,
) {
  require town.contains(cell) and town.blocks.get(cell) == block

  spec x = cell.column * block_size + across
  spec y = 1 + cell.story * block_size + up
  claim Terrain(town, :below).tile(x, y) == block.tile(across, up)
}

// Neither town has anything but the quay and the blocks.
pub proof fn shows_nothing_else(town: Town, realm: Realm, x: Int, y: Int) {
  require Terrain(town, realm).tile(x, y) is not none

  spec tile = Terrain(town, realm).tile(x, y)
  spec altitude = altitude_of(town, realm, y)
  claim if altitude == 0 {
    tile == if town.quay[x / 6] { Tile.solid } else { Tile.air }
  }

  claim if altitude > 0 and tile != :air {
    town.blocks.has(Cell { column: x / 6, story: (altitude - 1) / 6 })
  }
}

fn width_of(town: Town) -> Int { town.columns() * block_size }

// There's a row for the quay, and room to stand on the highest roof.
fn height_of(town: Town) -> Int { 1 + town.stories * block_size + person_height }

// How many tiles lie between row y and the waterline. It also turns an altitude back into a row.
pub fn altitude_of(town: Town, realm: Realm, y: Int) -> Int {
  if realm == :below { y } else { height_of(town) - 1 - y }
}

fn tile_of(town: Town, x: Int, altitude: Int) -> Tile {
  column = x / block_size
  if altitude == 0 {
    return if town.quay[column] { :solid } else { :air }
  }

  block = town.blocks.get(Cell { column, story: (altitude - 1) / block_size }) else return :air
  block.tile(x % block_size, (altitude - 1) % block_size)
}

// Where someone stands in the middle of a room: above on its floor, and below on its ceiling.
pub fn doorstep(town: Town, realm: Realm, cell: Cell) -> Spot {
  up = if realm == :above { 0 } else { block_size - 2 }
  x = cell.column * block_size + block_size / 2
  Spot { x, y: altitude_of(town, realm, 1 + cell.story * block_size + up) }
}

// In both towns, a home's or a shop's doorstep is inside it, and someone can stand there.
pub proof fn doorsteps_are_indoors(town: Town, realm: Realm, cell: Cell) {
  require town.stands() and town.blocks.get(cell) is some(:home(_) | :shop(_))

  spec door = doorstep(town, realm, cell)
  claim 6 * cell.column <= door.x < 6 * (cell.column + 1)
  claim 6 * cell.story < altitude_of(town, realm, door.y) <= 6 * (cell.story + 1)
  claim Terrain(town, realm).can_stand(door)
}

// This is none beyond the edges, and so across the waterline.
pub fn Terrain.tile(self, x: Int, y: Int) -> Tile? { (try @rows.get(y)).get(x) }

fn Terrain.is_open(self, x: Int, y: Int) -> Bool { @tile(x, y) is some(:air | :rung) }

fn Terrain.has_headroom(self, x: Int, y: Int) -> Bool {
  claim result == every up in 0..person_height { y >= up and @is_open(x, y - up) }

  @is_open(x, y) and @is_open(x, y - 1) and @is_open(x, y - 2)
}

pub fn Terrain.can_stand(self, spot: Spot) -> Bool {
  claim result == is_foothold(self, spot)

  @has_headroom(spot.x, spot.y)
    and (@tile(spot.x, spot.y + 1) is some(:solid | :rung) or @tile(spot.x, spot.y) == :rung)
}

// A step goes one rung along a ladder, or to the next tile along. Nobody jumps or drops.
pub fn Terrain.can_step(self, from: Spot, to: Spot) -> Bool {
  claim result == is_legal_step(self, from, to)

  if not @can_stand(to) or not @can_stand(from) { return false }
  rise = (to.y - from.y).abs()
  if to.x == from.x { return rise == 1 }

  // Whoever steps up or down needs headroom at the higher level on both sides.
  top = min(from.y, to.y)
  (to.x - from.x).abs() == 1
    and rise <= highest_step
    and @has_headroom(from.x, top)
    and @has_headroom(to.x, top)
}

// The rules for walking, as README.md gives them. They spell out their numbers and share no helper
// with the code above, so that one slip can't change both.
spec fn fits_a_person(terrain: Terrain, spot: Spot) -> Bool {
  every up in 0..3 {
    spot.y >= up and terrain.tile(spot.x, spot.y - up) is some(:air | :rung)
  }
}

spec fn is_on_ladder(terrain: Terrain, spot: Spot) -> Bool { terrain.tile(spot.x, spot.y) == :rung }

spec fn is_foothold(terrain: Terrain, spot: Spot) -> Bool {
  fits_a_person(terrain, spot)
    and (is_on_ladder(terrain, spot) or (terrain.tile(spot.x, spot.y + 1) else :air) != :air)
}

spec fn is_legal_step(terrain: Terrain, from: Spot, to: Spot) -> Bool {
  (high, low) = if from.y < to.y { (from, to) } else { (to, from) }
  is_climb = low.x == high.x
    and low.y == high.y + 1
    and (is_on_ladder(terrain, low) or is_on_ladder(terrain, high))
  is_stride = (low.x == high.x - 1 or low.x == high.x + 1)
    and low.y <= high.y + 2
    and fits_a_person(terrain, Spot { x: low.x, y: high.y })
  is_foothold(terrain, from) and is_foothold(terrain, to) and (is_climb or is_stride)
}

// No step puts any part of a person inside masonry, or leaves them in thin air.
pub proof fn steps_are_safe(terrain: Terrain, from: Spot, to: Spot) {
  require terrain.can_step(from, to)
  claim every up in 0..person_height { terrain.tile(to.x, to.y - up) != :solid }
  claim if terrain.tile(to.x, to.y) == :air { (terrain.tile(to.x, to.y + 1) else :air) != :air }
}

// No step takes any part of a person across the waterline, or off either end of the town.
pub proof fn steps_stay_in_their_town(town: Town, realm: Realm, from: Spot, to: Spot) {
  require Terrain(town, realm).can_step(from, to)
  claim every up in 0..3 { altitude_of(town, realm, to.y - up) >= 0 }
  claim 0 <= to.x < 6 * town.quay.size
}

// Every step can be taken back, so nobody who leaves home is stranded.
pub proof fn steps_are_reversible(terrain: Terrain, from: Spot, to: Spot) {
  claim terrain.can_step(from, to) == terrain.can_step(to, from)
}

pub fn Terrain.steps_from(self, from: Spot) -> List<Spot> {
  claim every to: Spot { result.has(to) == @can_step(from, to) }

  var steps = List<Spot>()
  if not @can_stand(from) { return steps }
  for x in from.x - 1..=from.x + 1 {
    for y in from.y - highest_step..=from.y + highest_step {
      if @can_step(from, Spot { x, y }) { steps.push(Spot { x, y }) }
    }
  }

  steps
}
