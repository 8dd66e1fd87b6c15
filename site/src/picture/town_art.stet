// The buildings and their reflection. These only change when the player builds, so they're painted
// on a layer of their own, which each frame copies.
import browser
import ../camera { Camera, cell_units, corner_of }
import ../town { Cell, Town }
import ./block_art { draw_block, draw_lights, plasters }
import ./brush { Pen, fill, from_point, in_both_towns, stroke }

// Both towns are drawn by the same calls, so they can't differ by a block.
pub fn draw_town(pen: Pen, camera: Camera, town: Town) {
  in_both_towns(pen, realm => {
    for column, has_ground in town.quay {
      if has_ground { draw_quay(pen, F64(column) * cell_units) }
    }

    cells = town.blocks.keys().sorted_by(cell => -cell.story)
    for cell in cells {
      from_point(pen, corner_of(cell), () => draw_block(pen, town.blocks[cell], plaster_of(cell)))
    }

    if realm == :below { draw_night(pen, camera, town) }
  })
}

// Each column is one house, with one color.
pub fn plaster_of(cell: Cell) -> Text { plasters[(cell.column * 2).floor_mod(plasters.size)] }

// One column's stones, from its left edge.
pub fn draw_quay(pen: Pen, x: F64) {
  fill(pen, "#7d6a70", "M{x} 0v-10h60.3v10z")
  fill(pen, "#c4b0a4", "M{x} -8v-2h60.3v2z")
  stroke(pen, "#5c4c55", 0.8, "M{x + 10.0} -7v6 m20-6v6 m20-6v6")
}

fn draw_night(pen: Pen, camera: Camera, town: Town) {
  pen.global_composite_operation = :source_atop
  pen.fill_style = "rgb(8 84 176 / 0.48)"
  pen.fill_rect(camera.left(), -camera.depth(), camera.span(), camera.depth())
  pen.global_composite_operation = :source_over
  for cell, block in town.blocks {
    from_point(pen, corner_of(cell), () => draw_lights(pen, block))
  }
}
