// What shows who can get where: shop signs, the names on homes, and the lights along each route.
import browser
import math { tau }
import ../camera { Point, corner_of, feet_at }
import ../signs { Signs }
import ../survey { Population, Shop }
import ../terrain { Realm }
import ../town { Cell, Town }
import ./brush {
  Pen, cream, disc, family_color, fill, from_point, ink, name_of, stroke, trade_color, write,
}

// The middle of the slab that's on top of a cell above, and under it below. A label grows down the
// screen from there, since people stand on the slab.
fn lintel_of(cell: Cell, realm: Realm, growth: F64) -> Point {
  corner = corner_of(cell)
  y = corner.y + 6.5
  Point { x: corner.x + 30.0, y: (if realm == :above { y } else { -y }) + 6.0 * (growth - 1.0) }
}

pub fn draw_signs(pen: Pen, shops: [Shop], signs: Signs, growth: F64) {
  for shop in shops {
    for realm in Realm.all {
      from_point(
        pen,
        lintel_of(shop.cell, realm, growth),
        () => draw_sign(pen, shop, signs.tilt(shop, realm), growth),
      )
    }
  }
}

const signboard = "M-23-6H-8q8-9 16 0h15V7h-46z"

fn draw_sign(pen: Pen, shop: Shop, tilt: F64, growth: F64) {
  pen.scale(1, tilt)
  pen.save()

  // It's never wider than its cell.
  pen.scale(min(growth, 1.28), growth)
  fill(pen, if tilt > 0.0 { cream } else { "#9aa3b2" }, signboard)
  stroke(pen, trade_color(shop.trade), 1.4, signboard)
  pen.restore()
  write(pen, ink, 10.0, shop.trade.label.upper_ascii(), 0.0, 4.2, growth)
  if shop.reach.is_both() { draw_badge(pen, growth) }
}

// As this grows, it moves up and in, clear of its own lettering and of the next sign.
fn draw_badge(pen: Pen, growth: F64) {
  size = min(growth, 1.7)
  pen.translate(25.0 - 10.0 * (size - 1.0), -6.0 - 12.0 * (growth - 1.0))
  disc(pen, "#ffc53d", 0.0, 0.0, 7.0 * size)
  write(pen, ink, 8.0, "×2", 0.0, 2.6, size)
}

pub fn draw_nameplates(pen: Pen, town: Town, growth: F64) {
  for cell, block in town.blocks {
    :home(family) = block else continue
    for realm in Realm.all {
      from_point(pen, lintel_of(cell, realm, growth), () => {
        reach = min(11.0 * growth, 29.0 - 5.0 * growth)
        stroke(pen, family_color(family), 10.0 * growth, "M{-reach} {-growth}h{2.0 * reach}")
        write(pen, "white", 8.5, name_of(family, realm), 0.0, 1.9, growth)
      })
    }
  }
}

// A light for each place that anyone in this town can walk to.
pub fn trail_of(people: Population) -> List<Point> {
  spots = Set.of(people.homes.values().flat_map(routes => routes.keys()))
  var lights = List<Point>()
  for spot in spots { lights.push(feet_at(people.town, people.realm, spot)) }
  lights
}

pub fn draw_trail(pen: Pen, realm: Realm, lights: [Point]) {
  rgb = if realm == :above { "255 232 130" } else { "132 255 226" }
  for (radius, strength) in [(3.4, 0.3), (1.5, 1.0)] {
    pen.fill_style = "rgb({rgb} / {strength})"
    pen.begin_path()
    for light in lights {
      pen.move_to(light.x + radius, light.y)
      pen.arc(light.x, light.y, radius, 0, tau)
    }

    pen.fill()
  }
}
