// The canvas, and the layer on which the buildings are kept between frames.
import browser
import ../camera { Camera }
import ../town { Town }
import ./brush { Pen }
import ./town_art { draw_town }

pub type Easel { pub readonly pen: Pen, layer: Pen, painted: (Town, Camera, F64)? = none }

pub fn Easel.on(canvas: HTMLCanvasElement) -> Easel? {
  Easel {
    pen: try canvas.get_context("2d"),
    layer: try document.create_element("canvas").get_context("2d"),
  }
}

// Gets both canvases ready for this town, and leaves the pen drawing in units. Returns none while
// the canvas has no size.
pub fn Easel.prepare(edit self, town: Town) -> Camera? {
  canvas = @pen.canvas
  if canvas.client_width == 0 or canvas.client_height == 0 { return none }
  camera = Camera(town, F64(canvas.client_width), F64(canvas.client_height))
  density = min(window.device_pixel_ratio, 2.0)
  if @painted != (town, camera, density) or was_lost(@pen) or was_lost(@layer) {
    wipe(@pen, camera, density)
    wipe(@layer, camera, density)
    draw_town(@layer, camera, town)
    @painted = (town, camera, density)
  }

  camera
}

// A browser may lose a canvas, as when its GPU is reset. It comes back blank, with its pen reset.
fn was_lost(pen: Pen) -> Bool { pen.get_transform().is_identity }

fn wipe(pen: Pen, camera: Camera, density: F64) {
  pen.canvas.width = (camera.width * density).ceil()
  pen.canvas.height = (camera.height * density).ceil()
  pen.scale(density, density)
  pen.translate(camera.origin.x, camera.origin.y)
  pen.scale(camera.zoom, camera.zoom)
}

// Copies the layer. Its lower half goes in thin strips, each nudged sideways, which makes ripples.
pub fn Easel.draw_buildings(self, seconds: F64) {
  layer = @layer.canvas
  waterline = layer.height / 2
  strip = max(2, layer.height / 300)
  pixels_a_unit = @pen.get_transform().a
  @pen.save()
  @pen.reset_transform()
  @pen.draw_image(layer, 0, 0, layer.width, waterline, 0, 0, layer.width, waterline)
  for y in waterline..layer.height by strip {
    nudge = ripple(F64(y - waterline) / pixels_a_unit, seconds) * pixels_a_unit
    @pen.draw_image(layer, 0, y, layer.width, strip, nudge, y, layer.width, strip)
  }

  @pen.restore()
}

fn ripple(depth: F64, seconds: F64) -> F64 {
  swell = 0.5 * (depth / 6.0 - seconds * 1.7).sin() + 0.4 * (depth / 15.0 + seconds).sin()
  swell * min(depth / 20.0, 1.0)
}

// Paints a picture that never changes, and paints it again whenever the browser has lost it.
pub fn keep_painted(canvas: HTMLCanvasElement, paint: fn(Pen)) {
  pen = canvas.get_context("2d") else return
  loop {
    paint(pen)
    _ = await canvas.next_contextrestored()
  }
}
