// What the player is about to do: the places where a block could go, and a preview of it.
import browser
import ../blocks { Block }
import ../camera { cell_units, corner_of }
import ../town { Cell, Town }
import ./block_art { draw_block, draw_outline }
import ./brush { Pen, cream, fill, from_point, in_both_towns, ink, stroke, write }
import ./town_art { draw_quay, plaster_of }

const frame = "M7 2h46q5 0 5 5v46q0 5-5 5H7q-5 0-5-5V7q0-5 5-5z"

// This leaves the frame to the cursor and the hint.
const inner_frame = "M13 8h34q5 0 5 5v34q0 5-5 5H13q-5 0-5-5V13q0-5 5-5z"

const flood = "#0f6fb0"

pub fn draw_open_cells(pen: Pen, cells: [Cell]) {
  in_both_towns(pen, realm => {
    (tint, line) = if realm == :above {
      ("rgb(255 255 255 / 0.3)", "#7a4560")
    } else {
      ("rgb(40 220 200 / 0.2)", "#84ecdc")
    }

    for cell in cells {
      from_point(pen, corner_of(cell), () => {
        fill(pen, tint, inner_frame)
        stroke(pen, line, 1.2, inner_frame)
        stroke(pen, line, 3.0, "M23 30h14 M30 23v14")
      })
    }
  })
}

pub fn draw_lifted(pen: Pen, lifted: Map<Cell, Block>) {
  in_both_towns(pen, realm => {
    color = if realm == :above { "rgb(84 44 70 / 0.6)" } else { "rgb(200 240 250 / 0.6)" }
    for cell, block in lifted {
      from_point(pen, corner_of(cell), () => draw_outline(pen, block, color))
    }
  })
}

pub fn draw_hint(pen: Pen, cell: Cell, seconds: F64) {
  from_point(pen, corner_of(cell), () => {
    stroke(pen, "rgb(255 255 255 / 0.7)", 6.5 + 2.0 * (seconds * 5.0).sin(), frame)
    stroke(pen, "#e0245e", 3.0, frame)
  })
}

// `outcome` is the town that a click would leave, or none if it would be refused.
pub fn draw_preview(pen: Pen, cursor: Cell, town: Town, outcome: Town?) {
  in_both_towns(pen, realm => {
    pen.global_alpha = if realm == :above { 0.75 } else { 0.5 }
    if outcome is some(changed) { draw_changes(pen, cursor, town, changed) }
    color = if outcome is none { "rgb(255 255 255 / 0.4)" } else { cream }
    from_point(pen, corner_of(cursor), () => stroke(pen, color, 1.6, frame))
  })
}

// Frames the cursor's whole column, and shows the shore that a click would leave there.
pub fn draw_shore_preview(pen: Pen, cursor: Cell, town: Town, outcome: Town, growth: F64) {
  top = corner_of(Cell { ..cursor, story: town.stories - 1 })
  will_be_quay = outcome.quay[cursor.column]
  in_both_towns(pen, realm => {
    stroke(pen, cream, 1.6, "M{top.x} 0V{top.y}h{cell_units}V0")
    pen.global_alpha = if realm == :above { 0.75 } else { 0.5 }
    draw_changes(pen, cursor, town, outcome)

    // The pointer is still here after a click, so the real shore has to show through.
    pen.global_alpha = 0.45
    if will_be_quay { draw_quay(pen, top.x) } else { draw_flood(pen, top.x) }
  })

  (color, verb) = if will_be_quay { (ink, "Fill") } else { (flood, "Dig") }
  from_point(pen, top, () => {
    fill(pen, color, "M0 0h{cell_units}v{17.0 * growth}H0z")
    write(pen, cream, 12.0, verb, cell_units / 2.0, 12.5, growth: growth)
  })
}

fn draw_flood(pen: Pen, x: F64) {
  fill(pen, flood, "M{x} 0v-10h60v10z")
  stroke(pen, cream, 1.4, "M{x + 6.0} -5q4-4 8 0t8 0 8 0 8 0 8 0 8 0")
}

fn draw_changes(pen: Pen, cursor: Cell, town: Town, outcome: Town) {
  if outcome.blocks.get(cursor) is some(block) and town.blocks.get(cursor)?.kind() != block.kind() {
    from_point(pen, corner_of(cursor), () => draw_block(pen, block, plaster_of(cursor)))
  }

  for cell, _ in town.blocks {
    if not outcome.blocks.has(cell) { from_point(pen, corner_of(cell), () => cross_out(pen)) }
  }
}

fn cross_out(pen: Pen) {
  fill(pen, "rgb(214 48 60 / 0.6)", frame)
  stroke(pen, cream, 3.0, "M22 22l16 16 M38 22L22 38")
}
