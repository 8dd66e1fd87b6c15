import ./sketch { town_of }

test "blocks stand on the quay, on flat roofs and on arches" {
  expect town_of(each("R _", "^ R # _", "T 1 _", ".R R( _~", "[ [ _", ".] R= _~")).stands()
}

test "nothing stands on water, on air, or on a block that can't bear it" {
  expect not town_of(each("R ~", "R . _", "R / _", "R ^ _", "R T _", ".R R= __", "] [ _")).stands()
}

test "stairs, arches and ladders hang from a wall on their own side" {
  expect town_of(each("R( _~", "R[ _~", `R\ _~`, ")R ~_", "]R ~_", "/R ~_")).stands()
  expect not town_of(each("R) _~", "R] _~", "R/ _~", ")( ~~", "R(( _~~")).stands()
}

test "a balcony hangs from a wall, an arch or the top of the stairs, but not from another" {
  expect town_of(each("R==R _~~_", "R(= _~~", "/= _~", `=\ ~_`)).stands()
  expect not town_of(each("= _", "R== _~~", "=/ __", "[= __")).stands()
}
