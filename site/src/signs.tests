import test_tabs { TestColor, wait }
import ./camera { Point }
import ./player { Player, open_game, open_town_close_up }
import ./sketch { town_of }
import ./survey { Survey }

test "each sign turns until it reads correctly just where its shop is reached" {
  var signs = Signs {}
  for (sketch, tilts) in [
    ("1.b _~_", (-1.0, -1.0)),
    ("1.b ___", (1.0, -1.0)),
    ("1=b _~_", (-1.0, 1.0)),
    ("1=b ___", (1.0, 1.0)),
  ] {
    shops = Survey(town_of(sketch)).shops
    for _ in 0..6 { signs.advance(shops, 0.1) }
    expect (signs.tilt(shops[0], :above), signs.tilt(shops[0], :below)) == tilts
  }
}

// A sign that's the right way up has a cream crest over its lettering.
fn bakery_sign_is_upright(player: Player, y: F64) -> Bool {
  crest = player.color_at(390.0, y - 7.5)
  (crest.r, crest.g, crest.b) == (255, 246, 224)
}

test "the bakery's sign is drawn upright in the water once a balcony reaches it" with test_tabs {
  set_time_limit(120s)
  player = open_game()
  wait(1s)
  expect bakery_sign_is_upright(player, -63.5) and not bakery_sign_is_upright(player, 63.5)
  player.click(5, 0)
  wait(1s)
  expect bakery_sign_is_upright(player, -63.5) and bakery_sign_is_upright(player, 63.5)
}

type Lettering = readable | inverted | illegible

// Where there's ink on the sign whose middle is at this point, in rows from the top of the screen.
fn ink_on_sign(player: Player, x: F64, y: F64) -> List<List<Bool>> {
  rows = List.filled_by(21, row => {
    points = List.filled_by(61, i => Point { x: x + F64(i - 30) / 2.0, y: y + F64(row - 10) / 2.0 })
    player.colors_at(points).map(color => color.r < 120 and color.g < 110)
  })

  rows.filter(row => row.has(true))
}

// In any typeface, TEA begins with the T's bar at the top, and ends with the A's foot at the
// bottom. So does TEA after half a turn, but that doesn't have the T's stem on the left.
fn spells_tea(rows: [List<Bool>]) -> Bool {
  left = rows.filter_map(row => row.find(true)).min() else return false
  right = rows.filter_map(row => row.find_last_where(is_ink => is_ink)).max() else return false
  (upper, lower) = (rows[..rows.size / 2], rows[rows.size / 2..])
  first_letter = List.filled_by((right - left) / 3, i => left + i)
  has_stem = first_letter.any(x => rows[1..rows.size - 1].all(row => row[x]))
  has_stem and not lower.any(row => row[left]) and not upper.any(row => row[right])
}

fn read_tea_sign(player: Player, x: F64, y: F64) -> Lettering {
  rows = ink_on_sign(player, x, y)
  if spells_tea(rows) {
    :readable
  } else if spells_tea(rows.reversed()) {
    :inverted
  } else {
    :illegible
  }
}

test "a sign's letters read correctly where it's reached, and are upside down elsewhere"
    with test_tabs {
  set_time_limit(5m)
  (stories, above, below) = each(
    ("1.t......... #.#.........", Lettering.inverted, Lettering.inverted),
    ("1.t......... ###.........", Lettering.readable, Lettering.inverted),
    ("1=t......... #.#.........", Lettering.inverted, Lettering.readable),
    ("1=t......... ###.........", Lettering.readable, Lettering.readable),
  )
  player = open_town_close_up(stories)
  expect read_tea_sign(player, 150.0, -123.5) == above
  expect read_tea_sign(player, 150.0, 123.5) == below
}

test "a sign above the water turns over when its last customers are cut off" with test_tabs {
  set_time_limit(120s)
  player = open_town_close_up("1.t......... ###.........")
  player.click(1, 0)
  wait(1s)
  expect read_tea_sign(player, 150.0, -123.5) == :inverted
}

test "a sign only wears its gold badge while the shop scores double" with test_tabs {
  set_time_limit(120s)
  gold = TestColor { r: 255, g: 197, b: 61, a: 255 }
  player = open_game()
  wait(1s)
  expect player.color_at(415.0, -75.0) != gold
  player.click(5, 0)
  wait(1s)
  expect player.color_at(415.0, -75.0) == gold
}

// How many pixels tall the lettering is, on the label that's within 15 units of this point.
fn letter_height(player: Player, x: F64, y: F64, is_ink: fn(TestColor) -> Bool) -> F64 {
  rows = List.filled_by(30, row => {
    player.colors_at(List.filled_by(30, i => Point { x: x + F64(i - 15), y: y + F64(row - 15) }))
  })

  F64(rows.count(row => row.any(is_ink))) * (player.pixel(0.0, 1.0).y - player.pixel(0.0, 0.0).y)
}

test "on the narrowest phone, a name's and a sign's capitals are over 5 pixels tall"
    with test_tabs {
  set_time_limit(5m)
  player = open_town_close_up("1.t......... ###.........")
  player.tab.resize(320, 568, pixel_ratio: 2.0)
  wait(1s)
  for y in [-115.5, 131.5] {
    expect letter_height(player, 30.0, y, color => color.r > 250 and color.b > 240) > 5.0
    expect letter_height(player, 150.0, y, color => color.r < 70 and color.b < 65) > 5.0
  }
}
