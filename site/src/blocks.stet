// The blocks that a town is built from, and the shape of each.

// A block is this many tiles wide, and as many high.
pub const block_size = 6

pub type Offset = Int where 0 <= it < block_size
pub type Tile = air | solid | rung

pub table Side | step: Int {
  left         | -1
  right        | 1
}

pub fn Side.opposite(self) -> Side {
  if self == :left { :right } else { :left }
}

// Everyone's reflection has their name spelled backward.
pub table Family | above: Str | below: Str {
  nora           | "Nora"     | "Aron"
  leon           | "Leon"     | "Noel"
  amir           | "Amir"     | "Rima"
  iris           | "Iris"     | "Siri"
}

pub table Trade | label: Str {
  bread         | "Bread"
  tea           | "Tea"
  fish          | "Fish"
  hats          | "Hats"
  maps          | "Maps"
  jam           | "Jam"
}

// A side is where stairs are highest, where an arch has its foot, or where a ladder stands.
pub type Block =
  | room
  | balcony
  | stairs(Side)
  | arch(Side)
  | ladder(Side)
  | stone
  | roof
  | tree
  | home(Family)
  | shop(Trade)

// A block without its side or its owner, which is how the player's stock is counted.
pub table Kind | label: Str | has_walls: Bool | bears_weight: Bool {
  room         | "Room"     | true            | true
  balcony      | "Balcony"  | false           | false
  stairs       | "Stairs"   | false           | false
  arch         | "Arch"     | false           | true
  ladder       | "Ladder"   | false           | false
  stone        | "Stone"    | true            | true
  roof         | "Roof"     | false           | false
  tree         | "Tree"     | false           | false
  home         | "Home"     | true            | true
  shop         | "Shop"     | true            | true
}

pub fn Block.kind(self) -> Kind {
  match self {
    :room => :room
    :balcony => :balcony
    :stairs(_) => :stairs
    :arch(_) => :arch
    :ladder(_) => :ladder
    :stone => :stone
    :roof => :roof
    :tree => :tree
    :home(_) => :home
    :shop(_) => :shop
  }
}

pub fn Block.has_owner(self) -> Bool { self is :home(_) | :shop(_) }

pub fn Block.side(self) -> Side? {
  match self {
    :stairs(side) | :arch(side) | :ladder(side) => side
    else => none
  }
}

pub fn Block.turned(self) -> Block {
  match self {
    :stairs(side) => :stairs(side.opposite())
    :arch(side) => :arch(side.opposite())
    :ladder(side) => :ladder(side.opposite())
    else => self
  }
}

const last_offset = block_size - 1

// How thick half an arch is, from its crown to its foot.
const arch_depths = [1, 1, 2, 3, 4, 6]
const roof_heights = [1, 2, 3, 3, 2, 1]

// What a block has at a point, counted in tiles from its bottom left corner. People walk in front
// of a room's walls, so only its flat roof is solid.
pub fn Block.tile(self, across: Offset, up: Offset) -> Tile {
  toward_side = if @side() == :left { last_offset - across } else { across }
  match self {
    :room | :balcony | :home(_) | :shop(_) => solid_if(up == last_offset)
    :stairs(_) => solid_if(up <= toward_side)
    :arch(_) => solid_if(up >= block_size - arch_depths[toward_side])
    :ladder(_) => if toward_side == last_offset { :rung } else { :air }
    :roof => solid_if(up < roof_heights[across])
    :stone => :solid
    :tree => :air
  }
}

fn solid_if(is_solid: Bool) -> Tile {
  if is_solid { :solid } else { :air }
}
