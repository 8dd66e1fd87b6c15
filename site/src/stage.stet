// The canvas on which both towns are drawn.
import browser
import ./picture/easel { Easel }
import ./picture/scenery { draw_boat, draw_scenery }
import ./puzzles { puzzles }
import ./sketch { town_of }

fn animate(canvas: HTMLCanvasElement) {
  var easel = Easel.on(canvas) else return
  town = town_of(puzzles[4].answer else "")
  loop {
    seconds = await Window.next_frame() / 1000.0
    camera = easel.prepare(town) else continue
    draw_scenery(easel.pen, camera, seconds)
    easel.draw_buildings(seconds)
    draw_boat(easel.pen, camera, seconds)
  }
}

pub view Stage() {
  <canvas
    id="town"
    role="img"
    aria-label="The town and its reflection"
    on.mount={await animate(element)}
  ></canvas>
}
