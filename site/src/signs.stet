// Shop signs. One reads correctly in a town that can reach its shop, and hangs upside down in a
// town that can't.
import ./blocks { Trade }
import ./survey { Shop }
import ./terrain { Realm }

// A sign's height is multiplied by its tilt, which passes through 0 as it turns over.
const upright = 1.0
const upside_down = -1.0
const tilt_a_second = 4.0

fn resting_tilt(shop: Shop, realm: Realm) -> F64 {
  claim if realm == :above { (result > 0.0) == shop.reach.above }
  claim if realm == :below { (result > 0.0) == shop.reach.below }

  if shop.reach.includes(realm) { upright } else { upside_down }
}

pub data Signs { tilts: Map<(Trade, Realm), F64> = Map() }

pub fn Signs.tilt(self, shop: Shop, realm: Realm) -> F64 {
  @tilts.get((shop.trade, realm)) else resting_tilt(shop, realm)
}

pub fn Signs.advance(edit self, shops: [Shop], seconds: F64) {
  turn = tilt_a_second * seconds
  var tilts = Map<(Trade, Realm), F64>()
  for shop in shops {
    for realm in Realm.all {
      tilt = @tilt(shop, realm)
      tilts[(shop.trade, realm)] = resting_tilt(shop, realm).clamp(tilt - turn, tilt + turn)
    }
  }

  @tilts = tilts
}
