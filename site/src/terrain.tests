import ./sketch { town_of }

// The terrain as it lies on the screen, with `o` wherever someone can stand.
fn chart(sketch: Str, realm: Realm) -> List<Text> {
  terrain = Terrain(town_of(sketch), realm)
  var lines = List<Text>()
  for y, row in terrain.rows {
    var line = ""
    for x, tile in row {
      line.add(
        if terrain.can_stand(Spot { x, y }) { "o" } else if tile == :solid { "#" } else { "." }
      )
    }

    lines.push(line)
  }

  lines
}

test "an arch above is a bowl below" {
  expect chart("() .. _~", :above)[2..9] == [
    "oooooooooooo",
    "############",
    "####....####",
    "###......###",
    "##........##",
    "#..........#",
    "#..........#",
  ]
  expect chart("() .. _~", :below)[6..14] == [
    "o..........o",
    "#..........#",
    "#o........o#",
    "##o......o##",
    "###o....o###",
    "####oooo####",
    "############",
    "............",
  ]
}

test "the quay is a floor above and a ceiling below, and a balcony's underside is a street" {
  expect chart("R= _~", :above)[2..] == [
    "oooooooooooo",
    "############",
    "............",
    "............",
    "............",
    "............",
    "oooooo......",
    "######......",
  ]
  expect chart("R= _~", :below)[..8] == [
    "######......",
    "............",
    "............",
    "............",
    "............",
    "oooooooooooo",
    "############",
    "............",
  ]
}

test "each town measures its own headroom" {
  expect chart("( _", :above)[8] == "#.oooo"
  expect chart("( _", :below)[..4] == ["######", "#.....", "#.....", "##o..."]
}

test "there's a place to stand in the middle of every room, in both towns" {
  town = town_of("b. 1R ## __")
  realm = each(Realm.above, Realm.below)
  for cell, block in town.blocks {
    expect Terrain(town, realm).can_stand(doorstep(town, realm, cell)) == (block != :stone)
  }
}

// Whether someone can step from `a` to `b`, in rows of tiles with `#` for masonry. A capital letter
// is on a rung.
fn can_step_in(picture: Str) -> Bool {
  var rows = List<List<Tile>>(), from = Spot { x: 0, y: 0 }, to = Spot { x: 0, y: 0 }
  for y, row in picture.words().list() {
    for x, letter in row.bytes {
      if letter is 'a' | 'A' { from = Spot { x, y } }
      if letter is 'b' | 'B' { to = Spot { x, y } }
    }

    rows.push(row.bytes.map(tile_for))
  }

  Terrain { rows }.can_step(from, to)
}

table tile_for(letter: u8) -> Tile {
  '#'        => :solid
  'A' or 'B' => :rung
  else       => :air
}

test "a step goes to the next tile, and rises by two at most" {
  expect can_step_in(each(".. .. ab ##", ".. .. .b a# ##", ".. .. .b .# a# ##"))
  expect not can_step_in(each(".. .. .b .# .# a# ##", "... ... a.b #.#"))
}

test "a step up needs headroom on the lower side too" {
  expect can_step_in("## .. .. .b a# ##")
  expect not can_step_in(each("#. .. .b a# ##", ".# .. .b a# ##", ".. ab ##"))
}

test "only a ladder leads straight up, a rung at a time" {
  expect can_step_in(each(". . B A", ". . b A", ". . B a #"))
  expect not can_step_in(each(". . b a #", ". . B . A", "# . B A"))
}
