import ./sketch { town_of }

// The terrain as it lies on the screen, with `o` wherever someone can stand.
fn chart(sketch: Str, realm: Realm) -> List<Text> {
  terrain = Terrain(town_of(sketch), realm)
  var lines = List<Text>()
  for y, row in terrain.rows {
    var line = ""
    for x, tile in row {
      line.add(
        if terrain.can_stand(Spot { x, y }) { "o" } else if tile == :solid { "#" } else { "." }
      )
    }

    lines.push(line)
  }

  lines
}

test "an arch above is a bowl below" {
  expect chart("() .. _~", :above)[2..9] == [
    "oooooooooooo",
    "############",
    "####....####",
    "###......###",
    "##........##",
    "#..........#",
    "#..........#",
  ]
  expect chart("() .. _~", :below)[6..14] == [
    "o..........o",
    "#..........#",
    "#o........o#",
    "##o......o##",
    "###o....o###",
    "####oooo####",
    "############",
    "............",
  ]
}

test "the quay is a floor above and a ceiling below, and a balcony's underside is a street" {
  expect chart("R= _~", :above)[2..] == [
    "oooooooooooo",
    "############",
    "............",
    "............",
    "............",
    "............",
    "oooooo......",
    "######......",
  ]
  expect chart("R= _~", :below)[..8] == [
    "######......",
    "............",
    "............",
    "............",
    "............",
    "oooooooooooo",
    "############",
    "............",
  ]
}

test "each town measures its own headroom" {
  expect chart("( _", :above)[8] == "#.oooo"
  expect chart("( _", :below)[..4] == ["######", "#.....", "#.....", "##o..."]
}

test "there's a place to stand in the middle of every room, in both towns" {
  town = town_of("b. 1R ## __")
  realm = each(Realm.above, Realm.below)
  for cell, block in town.blocks {
    expect Terrain(town, realm).can_stand(doorstep(town, realm, cell)) == (block != :stone)
  }
}
