import test_tabs { TestColor, wait }
import ./player { Player, arrive }
import ./sketch { town_of }
import ./survey { Survey }

test "each sign turns until it reads correctly just where its shop is reached" {
  var signs = Signs {}
  for (sketch, tilts) in [
    ("1.b _~_", (-1.0, -1.0)),
    ("1.b ___", (1.0, -1.0)),
    ("1=b _~_", (-1.0, 1.0)),
    ("1=b ___", (1.0, 1.0)),
  ] {
    shops = Survey(town_of(sketch)).shops
    for _ in 0..6 { signs.advance(shops, 0.1) }
    expect (signs.tilt(shops[0], :above), signs.tilt(shops[0], :below)) == tilts
  }
}

// A sign that's the right way up has a cream crest over its lettering.
fn bakery_sign_is_upright(player: Player, y: F64) -> Bool {
  crest = player.color_at(390.0, y - 7.5)
  (crest.r, crest.g, crest.b) == (255, 246, 224)
}

test "the bakery's sign is drawn upright in the water once a balcony reaches it" with test_tabs {
  set_time_limit(120s)
  player = arrive()
  wait(1s)
  expect bakery_sign_is_upright(player, -63.5) and not bakery_sign_is_upright(player, 63.5)
  player.click(5, 0)
  wait(1s)
  expect bakery_sign_is_upright(player, -63.5) and bakery_sign_is_upright(player, 63.5)
}

test "a sign only wears its gold badge while the shop scores double" with test_tabs {
  set_time_limit(120s)
  gold = TestColor { r: 255, g: 197, b: 61, a: 255 }
  player = arrive()
  wait(1s)
  expect player.color_at(415.0, -75.0) != gold
  player.click(5, 0)
  wait(1s)
  expect player.color_at(415.0, -75.0) == gold
}
