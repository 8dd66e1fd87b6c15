// What a friendship or a shop is worth, given the towns in which it's reached.
import ./terrain { Realm }

pub const visit_points = 2
pub const shop_points = 5

pub data Reach { above: Bool, below: Bool }

pub fn Reach.includes(self, realm: Realm) -> Bool {
  if realm == :above { @above } else { @below }
}

pub fn Reach.is_both(self) -> Bool { @above and @below }

pub fn Reach.towns(self) -> Int {
  if @is_both() { 2 } else if @above or @below { 1 } else { 0 }
}

pub fn friendship_score(reach: Reach) -> Int {
  claim result == 2 * Int(reach.above) + 2 * Int(reach.below)

  visit_points * reach.towns()
}

pub fn shop_score(reach: Reach) -> Int {
  claim (result == 10) == (reach.above and reach.below)
  claim (result == 5) == (reach.above != reach.below)
  claim (result == 0) == (not reach.above and not reach.below)

  shop_points * reach.towns()
}
