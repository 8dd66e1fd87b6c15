// What a player does, for the page tests.
import codec
import test_tabs { BrowserTab, TabStorageArea, TestColor, css, open_blank_tab, wait }
import ./builder { code_of, first_shore, harbor_sketch }
import ./camera { Camera, Point }
import ./harbor { harbor }
import ./parcel { Parcel }
import ./puzzles { puzzles }
import ./sketch { town_of }
import ./town { Town }

// Players' browsers hold saves like this one, so it mustn't be edited to suit a change.
pub const old_save: Str = embed "saved_progress.json"

// This one has three stars in puzzle 1, 29 of 74 in the harbor, and the street puzzles "Played" and
// "Dropped", each at 12 of 14.
pub const save_with_friends: Str = embed "saved_with_friends.json"

pub data Player { tab: BrowserTab }

pub fn puzzle_address(parcel: Parcel) -> Text { "/?puzzle={code_of(parcel)}" }

// The link to a harbor that has only these lowest stories.
pub fn town_address(stories: Str, shore: Str = first_shore) -> Text {
  "/?town={codec.base64_url(harbor_sketch(stories, shore: shore))}"
}

// Each `open_` function opens a new tab. Tabs on the same device share a save.
pub fn open_link(address: Str, device: Str = "own", has_touch_screen: Bool = false) -> Player {
  tab = open_blank_tab(browser: device)
  if has_touch_screen { tab.add_touch_screen() }
  tab.set_frame_rate(3)
  tab.visit(address)
  Player { tab }
}

// With no link, the game opens at the level that was last, or else at puzzle 1.
pub fn open_game(device: Str = "own", has_touch_screen: Bool = false) -> Player {
  open_link("/", device: device, has_touch_screen: has_touch_screen)
}

// The game, on a device that has been given this save.
pub fn open_saved_game(saved: Saved, device: Str) -> Player {
  player = open_game(device: device)
  player.land(Saved(), saved)
  player.tab.reload()
  player
}

// The harbor as it was saved, or else with its starting town.
pub fn open_harbor(device: Str = "own") -> Player {
  player = open_game(device: device)
  player.tab.click("Free build")
  player
}

// The harbor, with a town from a link that has only these lowest stories.
pub fn open_town(stories: Str, shore: Str = first_shore, has_touch_screen: Bool = false) -> Player {
  open_link(town_address(stories, shore: shore), has_touch_screen: has_touch_screen)
}

// The same, but large enough for its details to be read, and with still scenery.
pub fn open_town_close_up(stories: Str) -> Player {
  player = open_town(stories)
  player.tab.resize(1500, 1000, pixel_ratio: 2.0)
  player.tab.set_reduced_motion(true)

  // Any other tool marks the cells that it could build in.
  player.pick("Remove")
  wait(1s)
  player
}

// The given town of the level that's open, which says how large its cells are drawn. The maker's
// and a friend's puzzle are as large as the harbor.
pub fn Player.site(self) -> Town {
  title = @title()
  town_of(
    puzzles.first_where(puzzle => title.ends_with(". {puzzle.title}"))?.given else harbor.given
  )
}

// The pixel that shows a point, which is given in units from the left end of the waterline.
pub fn Player.pixel(self, x: F64, y: F64) -> Point { pixel_of(@camera(), Point { x, y }) }

fn Player.camera(self) -> Camera {
  box = @tab.bounding_box(css("#town"))
  Camera(@site(), box.width, box.height)
}

fn pixel_of(camera: Camera, point: Point) -> Point {
  Point { x: camera.origin.x + point.x * camera.zoom, y: camera.origin.y + point.y * camera.zoom }
}

// These three take a point in units, which needn't be in a cell.
pub fn Player.point_at(self, x: F64, y: F64) {
  pixel = @pixel(x, y)
  @tab.point_at(css("#town"), pixel.x, pixel.y)
}

pub fn Player.click_at(self, x: F64, y: F64) {
  @point_at(x, y)
  @tab.pointer_down()
  @tab.pointer_up()
}

pub fn Player.tap_at(self, x: F64, y: F64) {
  pixel = @pixel(x, y)
  @tab.finger_down(css("#town"), pixel.x, pixel.y)
  @tab.finger_up()
}

// These three take a cell, whose column and story count from 0.
pub fn Player.point(self, column: Int, story: Int, in_water: Bool = false) {
  middle = middle_of(column, story, in_water)
  @point_at(middle.x, middle.y)
}

pub fn Player.click(self, column: Int, story: Int, in_water: Bool = false) {
  middle = middle_of(column, story, in_water)
  @click_at(middle.x, middle.y)
}

pub fn Player.tap(self, column: Int, story: Int, in_water: Bool = false) {
  // On a phone, this scrolls the town into view.
  @tab.focus(css("#town"))
  middle = middle_of(column, story, in_water)
  @tap_at(middle.x, middle.y)
}

fn middle_of(column: Int, story: Int, in_water: Bool) -> Point {
  height = 40.0 + 60.0 * F64(story)
  Point { x: 30.0 + 60.0 * F64(column), y: if in_water { height } else { -height } }
}

pub fn Player.pick(self, tool: Str) { @tab.click(css(".tool", showing: tool)) }

pub fn Player.change_shore(self, columns: [Int]) {
  @pick("Shore")
  for column in columns { @click(column, 0) }
}

pub fn Player.clear_harbor(self) {
  for target in ["Clear", "Clear it"] { @tab.click(target) }
}

// This leaves 29 of 74 in the harbor's starting town.
pub fn Player.remove_first_ladder(self) {
  @pick("Remove")
  @click(0, 0)
}

pub fn Player.stock(self) -> List<Int> {
  @tab.texts(css(".stock")).filter_map(text => text.replace("left", "").trim().to_int())
}

pub fn Player.color_at(self, x: F64, y: F64) -> TestColor { @colors_at([Point { x, y }])[0] }

pub fn Player.colors_at(self, points: [Point]) -> List<TestColor> {
  camera = @camera()
  points.map(point => {
    pixel = pixel_of(camera, point)
    @tab.color_at(css("#town"), pixel.x, pixel.y)
  })
}

// The shore as it's drawn, in a sketch's letters. The pointer leaves first, with its preview.
pub fn Player.shore(self) -> Text {
  @tab.hover("Help")
  wait(1s)
  points = List.filled_by(@site().columns(), i => Point { x: 60.0 * F64(i) + 3.0, y: -4.0 })
  @colors_at(points)
    .map(color => if (color.r, color.g, color.b) == (125, 106, 112) { "_" } else { "~" })
    .join("")
}

pub fn Player.lines(self) -> List<Text> {
  @tab.texts(css(".ledger tbody tr")).filter(line => line != "")
}

pub fn Player.score(self) -> Text { @tab.texts(css(".score"))[0] }

pub fn Player.title(self) -> Text { @tab.texts(css("#level"))[0] }

pub fn Player.goal(self) -> Text { @tab.texts(css(".goals li"))[2] }

// The address in the link that was last copied.
pub fn Player.copied_address(self) -> Text { "/?{(@tab.copied() else "").cut('?').1 else ""}" }

pub fn Player.stars(self) -> Int { @tab.count(css(".goals .met")) }

pub type Saved = Map<(TabStorageArea, Text), Text>

// Every text that the page has saved, however it lays them out.
pub fn Player.saved(self) -> Saved {
  var saved = Saved()
  for area in [TabStorageArea.local, :unsent] {
    for key in @tab.stored_keys(area) { saved[(area, key)] = @tab.stored(area, key) else "" }
  }

  saved
}

// Makes another tab's writes, which took its save from `before` to `after`.
pub fn Player.land(self, before: Saved, after: Saved, is_heard: Bool = true) {
  for place in before.keys() + after.keys() {
    if before.get(place) == after.get(place) { continue }
    @tab.store(place.0, place.1, after.get(place), is_heard: is_heard)
  }
}
