// The people. Those in the puddle are no mirror image: they stand upright, and carry lanterns.
import browser
import ../camera { Point, feet_at }
import ../crowd { Person, Walker }
import ../blocks { Family }
import ../town { Town }
import ./brush {
  Pen, cream, disc, family_color, fill, from_point, glow, ink, lamplight, name_of, oval, stroke,
  write,
}

const moonlight = "#d9fbf4"
const heart = "M0 4C-8-1-4-7 0-3C4-7 8-1 0 4z"

table skin_color(family: Family) -> Str {
  :nora => "#f6c9a3"
  :leon => "#8f5b3e"
  :amir => "#cf9668"
  :iris => "#eab68f"
}

fn position_of(town: Town, walker: Walker) -> Point {
  (from, to, share) = walker.stride()
  (a, b) = (feet_at(town, walker.person.realm, from), feet_at(town, walker.person.realm, to))
  Point { x: a.x + (b.x - a.x) * share, y: a.y + (b.y - a.y) * share }
}

pub fn draw_people(pen: Pen, town: Town, walkers: [Walker]) {
  for walker in reverse walkers {
    (from, to, _) = walker.stride()
    size = if walker.person.is_child { 0.68 } else { 1.0 }
    swing = if walker.has_stopped() { 0.0 } else { (walker.tiles_walked * 3.2).sin() }
    from_point(pen, position_of(town, walker), () => {
      pen.scale(if to.x < from.x { -size } else { size }, size)
      draw_person(pen, walker.person, swing)
    })
  }
}

// They face right, with their feet at the origin. `swing` moves their limbs, from -1 to 1.
fn draw_person(pen: Pen, person: Person, swing: F64) {
  is_above = person.realm == :above
  coat = family_color(person.family)
  edge = if is_above { ink } else { moonlight }
  if not is_above { glow(pen, "170 255 235", 0.35, 0.0, -13.0, 20.0) }
  stroke(pen, edge, 1.9, "M-1.5-7L{swing * 3.5 - 1.5} -1h1 M1.5-7L{1.5 - swing * 3.5} -1h1")
  pen.translate(0, -swing.abs())

  body = "M-5.5-6Q-5-17 0-17T5.5-6z"
  stroke(pen, edge, 1.2, body)
  fill(pen, coat, body)
  disc(pen, if is_above { skin_color(person.family) } else { moonlight }, 0.5, -20.0, 4.4)
  disc(pen, ink, 2.7, -20.0, 0.75)
  if is_above { draw_day_things(pen, coat, swing) } else { draw_night_things(pen, coat, swing) }
}

fn draw_day_things(pen: Pen, coat: Str, swing: F64) {
  fill(pen, coat, "M-4-23a4.4 4.6 0 0 1 8.8 0z")
  oval(pen, ink, 0.5, -22.8, 6.5, 1.0)
  stroke(pen, ink, 1.3, "M0-14L{swing * -3.0} -9")
}

fn draw_night_things(pen: Pen, coat: Str, swing: F64) {
  fill(pen, coat, "M5-22Q3-28-3-26T-8-19l4-1z")
  disc(pen, moonlight, -8.0, -18.5, 1.4)
  stroke(pen, moonlight, 1.2, "M1-13l6-1l{swing} 3")
  glow(pen, "255 214 130", 0.7, 7.0 + swing, -9.0, 8.0)
  oval(pen, lamplight, 7.0 + swing, -9.0, 2.0, 2.6)
}

// Someone who has stopped shows a heart for a friend, a coin for a shop, or what they can't reach.
pub fn draw_thoughts(pen: Pen, town: Town, walkers: [Walker]) {
  for walker in walkers {
    if not walker.has_stopped() or walker.errand == :home(walker.person.family) { continue }
    from_point(pen, position_of(town, walker), () => {
      if walker.gets_there {
        draw_token(pen, walker)
      } else if not walker.person.is_child {
        draw_wish(pen, walker)
      }
    })
  }
}

fn draw_token(pen: Pen, walker: Walker) {
  pen.translate(0, -32.0 - 7.0 * walker.seconds_rested)
  pen.global_alpha = (2.0 - walker.seconds_rested).clamp(0.0, 1.0)
  if walker.errand is :shop(_) {
    disc(pen, "#b9791c", 0.0, 0.0, 4.2)
    disc(pen, "#ffd34d", 0.0, 0.0, 3.2)
  } else {
    stroke(pen, cream, 1.5, heart)
    fill(pen, "#f2486b", heart)
  }
}

fn draw_wish(pen: Pen, walker: Walker) {
  name = match walker.errand {
    :home(family) => name_of(family, walker.person.realm)
    :shop(trade) => trade.label
    else => return
  }

  stroke(pen, "white", 13.0, "M-10-40h20")
  fill(pen, "white", "M-3-35l3 6 3-6z")
  write(pen, ink, 8.0, "{name}?", 0.0, -37.3)
}
