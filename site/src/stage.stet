// The canvas on which both towns are drawn, and built.
import browser
import ./board
import ./camera { Camera }
import ./crowd { Crowd }
import ./game
import ./keyboard
import ./picture/easel { Easel }
import ./picture/people_art { draw_people, draw_thoughts }
import ./picture/plan_art {
  draw_hint, draw_lifted, draw_open_cells, draw_preview, draw_shore_preview,
}
import ./picture/scenery { draw_boat, draw_festival, draw_scenery, draw_waterline }
import ./picture/sign_art { draw_nameplates, draw_signs, draw_trail, trail_of }
import ./signs { Signs }
import ./town { Cell, Town }

// A hidden tab gets no frames, so a long gap counts as one of this many seconds.
const longest_frame = 0.25

var crowd = Crowd()
var signs = Signs {}

live trail_above = trail_of(board.survey.above)
live trail_below = trail_of(board.survey.below)
live is_perfect = 0 < board.survey.score() and board.survey.score() == board.survey.highest_score()
live open_cells = board.tool.open_cells(board.project)
live outcome: Town? = if board.cursor is some(cell) { board.scene.outcome(cell) } else { none }

fn animate(canvas: HTMLCanvasElement) {
  var easel = Easel.on(canvas) else return
  var last_frame = 0.0
  loop {
    seconds = await Window.next_frame() / 1000.0
    elapsed = (seconds - last_frame).clamp(0.0, longest_frame)
    last_frame = seconds
    @crowd.advance(board.survey, elapsed)
    @signs.advance(board.survey.shops, elapsed)
    camera = easel.prepare(board.town) else continue

    // For someone who prefers less motion, the people walk but the scenery's clock is stopped.
    is_calm = Window.matches_media("(prefers-reduced-motion: reduce)")
    draw_frame(easel, camera, if is_calm { 0.0 } else { seconds })
  }
}

fn draw_frame(easel: Easel, camera: Camera, seconds: F64) {
  pen = easel.pen
  growth = camera.label_growth()
  draw_scenery(pen, camera, seconds)
  if @is_perfect { draw_festival(pen, camera, seconds) }
  draw_boat(pen, camera, board.town, seconds)
  draw_open_cells(pen, @open_cells)
  draw_lifted(pen, board.scene.lifted)
  easel.draw_buildings(seconds)
  draw_waterline(pen, camera)
  draw_trail(pen, :above, @trail_above)
  draw_trail(pen, :below, @trail_below)
  draw_nameplates(pen, board.town, growth)
  draw_people(pen, board.town, @crowd.walkers)
  draw_signs(pen, board.survey.shops, @signs, growth)
  draw_thoughts(pen, board.town, @crowd.walkers)
  if game.hint is some(hint) { draw_hint(pen, hint.cell, seconds) }
  cell = board.cursor else return
  if board.tool == :shore and @outcome is some(changed) {
    draw_shore_preview(pen, cell, board.town, changed, growth)
  } else {
    draw_preview(pen, cell, board.town, @outcome)
  }
}

fn follow(event: PointerEvent) {
  game.point_at(Camera(board.town, event.width, event.height).cell_at(event.x, event.y))
}

// A right click, a Mac's Control-click and a long press all ask for a context menu. So do the Menu
// key and Shift+F10, but the browser then makes up a position.
fn is_from_pointer(menu: PointerEvent) -> Bool {
  menu.button == 2 or (menu.button == 0 and menu.ctrl) or menu.touch or menu.pen
}

// What the preview shows, for someone who can't see it.
fn describe(cell: Cell) -> Text {
  town = board.town
  if board.tool != :shore {
    contents = town.blocks.get(cell)?.kind().label else "Empty"
    return "Column {cell.column + 1}, story {cell.story + 1}: {contents}"
  }

  if not town.quay[cell.column] { return "Column {cell.column + 1}: Water, to become quay" }
  lost = town.blocks.size - (@outcome else town).blocks.size
  cost = if lost == 0 { "" } else { " and take {lost.with_noun("block", "blocks")} with it" }
  "Column {cell.column + 1}: Quay, to become water{cost}"
}

pub view Stage() {
  <div
    class="viewport"
    role="presentation"
    on.pointermove={follow(event)}
    on.pointerleave={game.point_at(none)}
    on.click={
      follow(event)
      board.use_tool(board.tool)

      // A finger that has left would go on showing the opposite of what it had just done.
      if event.touch and board.tool == :shore { game.point_at(none) }
    }
    on.contextmenu.prevent={
      if not is_from_pointer(event) { return }
      follow(event)
      board.use_tool(:erase)
    }
  >
    <canvas
      id="town"
      role="application"
      tabindex="0"
      aria-label="The town and its reflection. {board.scene.keys}"
      on.mount={await animate(element)}
      on.keydown={keyboard.press_in_town(event)}
    ></canvas>
  </div>
  <p id="cursor" class="sr-only" role="status">
    if board.cursor is some(cell) { {describe(cell)} }
  </p>
}
