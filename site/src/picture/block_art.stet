// A drawing of each block, in a square of 60 units. Whatever is solid is drawn as masonry.
import browser
import ../blocks { Block, Family, Kind, Trade }
import ./brush { Pen, cream, disc, family_color, fill, glow, lamplight, stroke, trade_color }

const masonry = "#b9806a"
const mortar = "#94604f"
const coping = "#e2b79a"
const timber = "#6b4238"
const glass = "#86b4c4"

// These are both filled in a block's drawing, and traced as its outline.
const slab_shape = "M0 0h60v10H0z"
const stairs_shape = "M0 60V50h10V40h10V30h10V20h10V10h10V0h10v60z"
const arch_shape = "M0 0h60v60h-7C49 32 28 10 0 10z"
const roof_shape = "M0 60v-4l30-29 30 29v4z"

pub const plasters: List<Text> = ["#f7e3bd", "#f5cdb4", "#dfe3bf", "#f3d79b", "#e9d3d6"]

pub fn draw_block(pen: Pen, block: Block, plaster: Str) {
  pen.save()
  face(pen, block)
  match block {
    :room => draw_room(pen, plaster)
    :balcony => draw_balcony(pen)
    :stairs(_) => draw_stairs(pen)
    :arch(_) => draw_arch(pen)
    :ladder(_) => draw_ladder(pen)
    :stone => draw_stone(pen)
    :roof => draw_roof(pen)
    :tree => draw_tree(pen)
    :home(family) => draw_home(pen, family, plaster)
    :shop(trade) => draw_shop(pen, trade, plaster)
  }

  pen.restore()
}

// The drawings are of blocks whose side is the right.
fn face(pen: Pen, block: Block) {
  if block.side() == :left { pen.transform(-1, 0, 0, 1, 60, 0) }
}

pub fn draw_outline(pen: Pen, block: Block, color: Str) {
  pen.save()
  face(pen, block)
  fill(pen, "rgb(255 255 255 / 0.1)", outline(block.kind()))
  pen.set_line_dash([4.0, 4.0])
  stroke(pen, color, 1.6, outline(block.kind()))
  pen.restore()
}

table outline(kind: Kind) -> Str {
  :room or :home or :shop => "M0 0h60v60H0z M20 45V29a10 10 0 0 1 20 0v16z"
  :balcony                => slab_shape
  :stairs                 => stairs_shape
  :arch                   => arch_shape
  :ladder                 => "M47 0h12v60H47z M47 15h12 M47 30h12 M47 45h12"
  :stone                  => "M0 0h60v60H0z M0 30h60"
  :roof                   => roof_shape
  :tree                   => "M28 60V42a19 19 0 1 1 4 0v18z"
}

const room_panes =
  "M21 31v-2a8 8 0 0 1 8-8v10z M31 21a8 8 0 0 1 8 8v2h-8z M21 33h8v10h-8z M31 33h8v10h-8z"

const home_panes = "M9 26h6v7H9z M16.5 26h6v7h-6z M9 34.5h6v7H9z M16.5 34.5h6v7h-6z"
const shop_panes = "M9 29h25v19H9z M42 31h8v13h-8z"

// It's always night in the puddle, so its windows are lit.
pub fn draw_lights(pen: Pen, block: Block) {
  panes = match block {
    :room => room_panes
    :home(_) => home_panes
    :shop(_) => shop_panes
    else => return
  }

  glow(pen, "255 196 110", 0.3, 28.0, 35.0, 30.0)
  fill(pen, lamplight, panes)
  if block is :shop(trade) { fill(pen, trade_color(trade), wares(trade)) }
}

fn draw_slab(pen: Pen) {
  fill(pen, masonry, slab_shape)
  fill(pen, coping, "M0 0h60v2H0z")
  fill(pen, mortar, "M0 8.5h60V10H0z")
}

fn draw_walls(pen: Pen, plaster: Str) {
  fill(pen, plaster, "M0 5h60v55H0z")
  fill(pen, "rgb(120 60 50 / 0.13)", "M0 10h60v50h-3V14H3v46H0z")
  draw_slab(pen)
}

fn draw_room(pen: Pen, plaster: Str) {
  draw_walls(pen, plaster)
  fill(pen, "#6f9c8a", "M12 24h6v21h-6z M42 24h6v21h-6z")
  fill(pen, timber, "M19 45V29a11 10.5 0 0 1 22 0v16h2v2H17v-2z")
  fill(pen, glass, room_panes)
}

fn draw_home(pen: Pen, family: Family, plaster: Str) {
  draw_walls(pen, plaster)
  fill(pen, timber, "M7.5 24.5H24V43H7.5z M30 60V33a11 11 0 0 1 22 0v27z")
  fill(pen, glass, home_panes)
  fill(pen, family_color(family), "M32 60V33a9 9 0 0 1 18 0v27z M7 44h17.5l-1.5 5H8.5z")
  disc(pen, lamplight, 46.5, 44.0, 1.3)
  for x in [10.0, 15.75, 21.5] {
    disc(pen, "#5d9a5a", x, 42.5, 2.6)
    disc(pen, cream, x, 41.5, 1.1)
  }
}

fn draw_shop(pen: Pen, trade: Trade, plaster: Str) {
  draw_walls(pen, plaster)
  fill(pen, timber, "M7 27h29v23H7z")
  fill(pen, trade_color(trade), "M39.5 28h13v32h-13z M7 50h29v10H7z")
  fill(pen, "#e6f0ea", shop_panes)
  fill(pen, trade_color(trade), wares(trade))
  for stripe in 0..7 {
    color = if stripe % 2 == 0 { trade_color(trade) } else { cream }
    fill(pen, color, "M{2 + stripe * 8} 10h8v11a4 4 0 0 1-8 0z")
  }
}

// What's in the shop's window.
table wares(trade: Trade) -> Str {
  :bread => "M12 45q0-9 6-10l1 4 1-4.5h3l1 4.5 1-4q6 1 6 10z"
  :tea   => "M13 35h15a4 4 0 0 1-2 7l1-2a2 2 0 0 0 0-3q0 7-4 8h5v1.5H12V45h5q-4-2-4-10z"
  :fish  => "M11 39q8-9 16-1.5l5-4v11l-5-4Q19 48 11 39z"
  :hats  => "M16 32h11l-1 10h6q-1 4-5 4H16q-4 0-5-4h6z"
  :maps  => "M12 34l6-2v12l-6 2z M19 32l5 2v12l-5-2z M25 34l6-2v12l-6 2z"
  :jam   => "M16 32h11v3H16z M17 36h9l2 2v7l-2 2h-9l-2-2v-7z"
}

pub fn draw_railing(pen: Pen, color: Str, thickness: F64) {
  stroke(pen, color, 1.5 * thickness, "M0-11h60")
  for post in 0..8 {
    stroke(pen, color, thickness, "M{3.75 + F64(post) * 7.5} 0v-11")
  }
}

fn draw_balcony(pen: Pen) {
  draw_railing(pen, timber, 1.0)
  draw_slab(pen)
  for joist in 0..6 { fill(pen, mortar, "M{3 + joist * 10} 4h4v3h-4z") }
}

fn draw_stairs(pen: Pen) {
  fill(pen, masonry, stairs_shape)
  stroke(pen, mortar, 0.8, "M18 50h41 M36 40h23 M40 30h19 M30 50v9 M46 40v10 M52 30v-9")
  for step in 0..6 { fill(pen, coping, "M{step * 10} {50 - step * 10}h10v2h-10z") }
}

fn draw_arch(pen: Pen) {
  fill(pen, masonry, arch_shape)
  fill(pen, coping, "M0 0h60v2H0z M0 10C28 10 49 32 53 60h7C56 28 32 4 0 4z")
  stroke(
    pen,
    mortar,
    0.8,
    "M12 11l1-5 M23 15l3-5 M33 22l4-5 M42 31l5-4 M49 44l6-3 M42 11h17 M51 11v10",
  )
}

fn draw_ladder(pen: Pen) {
  for rung in 0..6 { stroke(pen, "#d69a55", 2.0, "M47 {5 + rung * 10}h11") }
  stroke(pen, "#a5652f", 2.4, "M47 0v60 M58.5 0v60")
}

fn draw_stone(pen: Pen) {
  fill(pen, masonry, "M0 0h60v60H0z")
  fill(pen, "#c58f77", "M20 0h20v15H20z M30 15h20v15H30z M0 30h20v15H0z M30 45h20v15H30z")
  stroke(pen, mortar, 1.0, "M1 15h58 M1 30h58 M1 45h58 M20 1v14 M40 1v14 M20 30v15 M40 30v15")
  stroke(pen, mortar, 1.0, "M10 15v15 M30 15v15 M50 15v15 M10 45v14 M30 45v14 M50 45v14")
  fill(pen, coping, "M0 0h60v2H0z")
}

fn draw_roof(pen: Pen) {
  fill(pen, mortar, "M42 48V31h-1v-3h9v3h-1v22z")
  fill(pen, "#c8553f", roof_shape)
  stroke(pen, "#a8402f", 0.8, "M21 38h18 M13 46h34 M5 54h50")
  stroke(pen, "#8e3428", 2.6, "M0 57l30-29 30 29")
  disc(pen, cream, 30.0, 47.0, 5.0)
  disc(pen, timber, 30.0, 47.0, 3.4)
}

fn draw_tree(pen: Pen) {
  disc(pen, "#4c8a5c", 19.0, 30.0, 12.0)
  disc(pen, "#4c8a5c", 41.0, 29.0, 13.0)
  stroke(pen, timber, 3.5, "M30 59V30 M30 46l8-9")
  disc(pen, "#65a366", 29.0, 20.0, 15.0)
  disc(pen, "#8abd72", 24.0, 15.0, 7.0)
  for (x, y) in [(16.0, 32.0), (34.0, 16.0), (45.0, 28.0), (27.0, 27.0)] {
    disc(pen, "#f7a23b", x, y, 2.0)
  }
}
