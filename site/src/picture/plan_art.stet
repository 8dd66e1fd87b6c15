// What the player is about to do: the places where a block could go, and a preview of it.
import browser
import ../camera { corner_of }
import ../town { Cell, Town }
import ./block_art { draw_block, draw_outline }
import ./brush { Pen, cream, fill, from_point, in_both_towns, stroke }
import ./town_art { plaster_of }

const frame = "M7 2h46q5 0 5 5v46q0 5-5 5H7q-5 0-5-5V7q0-5 5-5z"

// This leaves the frame to the cursor and the hint.
const inner_frame = "M13 8h34q5 0 5 5v34q0 5-5 5H13q-5 0-5-5V13q0-5 5-5z"

pub fn draw_open_cells(pen: Pen, cells: [Cell]) {
  in_both_towns(pen, realm => {
    (tint, line) = if realm == :above {
      ("rgb(255 255 255 / 0.3)", "#7a4560")
    } else {
      ("rgb(40 220 200 / 0.2)", "#84ecdc")
    }

    for cell in cells {
      from_point(pen, corner_of(cell), () => {
        fill(pen, tint, inner_frame)
        stroke(pen, line, 1.2, inner_frame)
        stroke(pen, line, 3.0, "M23 30h14 M30 23v14")
      })
    }
  })
}

// The blocks of `whole` that have been lifted out of it.
pub fn draw_lifted(pen: Pen, whole: Town, left: Town) {
  in_both_towns(pen, realm => {
    color = if realm == :above { "rgb(84 44 70 / 0.6)" } else { "rgb(200 240 250 / 0.6)" }
    for cell, block in whole.blocks {
      if left.blocks.has(cell) { continue }
      from_point(pen, corner_of(cell), () => draw_outline(pen, block, color))
    }
  })
}

pub fn draw_hint(pen: Pen, cell: Cell, seconds: F64) {
  from_point(pen, corner_of(cell), () => {
    stroke(pen, "rgb(255 255 255 / 0.7)", 6.5 + 2.0 * (seconds * 5.0).sin(), frame)
    stroke(pen, "#e0245e", 3.0, frame)
  })
}

// `outcome` is the town that a click would leave, or none if it would be refused.
pub fn draw_preview(pen: Pen, cursor: Cell, town: Town, outcome: Town?) {
  in_both_towns(pen, realm => {
    pen.global_alpha = if realm == :above { 0.75 } else { 0.5 }
    if outcome is some(changed) { draw_changes(pen, cursor, town, changed) }
    color = if outcome is none { "rgb(255 255 255 / 0.4)" } else { cream }
    from_point(pen, corner_of(cursor), () => stroke(pen, color, 1.6, frame))
  })
}

fn draw_changes(pen: Pen, cursor: Cell, town: Town, outcome: Town) {
  if outcome.blocks.get(cursor) is some(block) and town.blocks.get(cursor)?.kind() != block.kind() {
    from_point(pen, corner_of(cursor), () => draw_block(pen, block, plaster_of(cursor)))
  }

  for cell, _ in town.blocks {
    if not outcome.blocks.has(cell) { from_point(pen, corner_of(cell), () => cross_out(pen)) }
  }
}

fn cross_out(pen: Pen) {
  fill(pen, "rgb(214 48 60 / 0.6)", frame)
  stroke(pen, cream, 3.0, "M22 22l16 16 M38 22L22 38")
}
