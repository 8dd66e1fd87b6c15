// Where the town lies on the canvas. Drawings are measured in units, from the point where the
// town's left edge meets the waterline, so a negative y is above the water.
import ./blocks { block_size }
import ./terrain { Realm, Spot, altitude_of }
import ./town { Cell, Town }

pub const tile_units = 10.0
pub const cell_units = tile_units * F64(block_size)

const side_margin = 12.0
const sky_margin = 50.0

// In style.css, the buttons and the banner float within this many pixels of the canvas's edge.
const button_pixels = 60.0

pub data Point { x: F64, y: F64 }

// These are all in CSS pixels, and `zoom` is how many of them make a unit.
pub data Camera { width: F64, height: F64, zoom: F64, origin: Point }

// Fits the town and its reflection into the middle of a canvas, with at least `clearance` pixels
// over the one and under the other.
pub fn Camera.new(town: Town, width: F64, height: F64, clearance: F64 = button_pixels) -> Camera {
  town_width = F64(town.columns()) * cell_units
  town_height = tile_units + F64(town.stories) * cell_units
  zoom_for_width = width / (town_width + 2.0 * side_margin)
  zoom_for_sky = height / 2.0 / (town_height + sky_margin)
  zoom_for_clearance = (height / 2.0 - clearance) / town_height
  zoom = min(zoom_for_width, min(zoom_for_sky, zoom_for_clearance))
  Camera {
    width,
    height,
    zoom,
    origin: Point { x: (width - town_width * zoom) / 2.0, y: height / 2.0 },
  }
}

// The canvas's edges, in units. Its top is at minus the depth.
pub fn Camera.left(self) -> F64 { -@origin.x / @zoom }
pub fn Camera.span(self) -> F64 { @width / @zoom }
pub fn Camera.depth(self) -> F64 { @origin.y / @zoom }

// How much larger than usual the names and signs are drawn, so that letters of 10 units get 10
// pixels. Any larger than this, and they'd hide their houses.
pub fn Camera.label_growth(self) -> F64 { (1.0 / @zoom).clamp(1.0, 2.4) }

// The cell that's drawn at a pixel, whether above the water or in it. It may be outside the town.
pub fn Camera.cell_at(self, x: F64, y: F64) -> Cell {
  across = (x - @origin.x) / @zoom
  up = (y - @origin.y).abs() / @zoom - tile_units
  Cell { column: whole_cells(across), story: whole_cells(up) }
}

fn whole_cells(units: F64) -> Int { (units / cell_units).floor().to_int_clamped() }

// A cell's top left corner, in the town above.
pub fn corner_of(cell: Cell) -> Point {
  Point { x: F64(cell.column) * cell_units, y: -tile_units - F64(cell.story + 1) * cell_units }
}

// The middle of a tile's lower edge, which is where the soles of someone's feet are.
pub fn feet_at(town: Town, realm: Realm, spot: Spot) -> Point {
  altitude = altitude_of(town, realm, spot.y)
  tiles_down = if realm == :above { -altitude } else { altitude + 1 }
  Point { x: (F64(spot.x) + 0.5) * tile_units, y: F64(tiles_down) * tile_units }
}
