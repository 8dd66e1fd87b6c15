// The few strokes that every drawing is made of. An outline is written as an SVG path.
import browser
import math { tau }
import ../blocks { Family, Trade }
import ../camera { Point }
import ../terrain { Realm }

pub type Pen = CanvasRenderingContext2D

pub const ink = "#3a2a35"
pub const cream = "#fff6e0"
pub const lamplight = "#ffd98a"

pub table family_color(family: Family) -> Literal {
  :nora => "#e2513f"
  :leon => "#3d85dd"
  :amir => "#36a166"
  :iris => "#a562d6"
}

pub table trade_color(trade: Trade) -> Literal {
  :bread => "#b86a22"
  :tea   => "#2c8272"
  :fish  => "#2f6fa0"
  :hats  => "#8c4a92"
  :maps  => "#71782a"
  :jam   => "#bd3455"
}

pub fn name_of(family: Family, realm: Realm) -> Str {
  if realm == :above { family.above } else { family.below }
}

pub fn fill(pen: Pen, color: Str, outline: Str) {
  pen.fill_style = color
  pen.fill(Path2D(outline))
}

pub fn stroke(pen: Pen, color: Str, width: F64, outline: Str) {
  pen.stroke_style = color
  pen.line_width = width
  pen.line_cap = :round
  pen.line_join = :round
  pen.stroke(Path2D(outline))
}

pub fn oval(pen: Pen, color: Str, x: F64, y: F64, radius_x: F64, radius_y: F64) {
  pen.fill_style = color
  pen.begin_path()
  pen.ellipse(x, y, radius_x, radius_y, 0, 0, tau)
  pen.fill()
}

pub fn disc(pen: Pen, color: Str, x: F64, y: F64, radius: F64) {
  oval(pen, color, x, y, radius, radius)
}

// Words are squeezed to this, so that those of two neighboring cells never run together.
const widest_words = 54.0

// Serifs would blur where words are small on the screen, which is where they have grown past this.
const most_growth_with_serifs = 1.2

// Words grow with their label, which grows out from the pen's origin. So `growth` multiplies both
// their size and their `baseline`, which is measured down from there.
pub fn write(
  pen: Pen,
  color: Str,
  size: F64,
  words: Str,
  x: F64,
  baseline: F64,
  growth: F64 = 1.0,
) {
  face = if growth > most_growth_with_serifs { "Arial, sans-serif" } else { "Georgia, serif" }
  pen.fill_style = color
  pen.font = "bold {size * growth}px {face}"
  pen.text_align = :center
  pen.fill_text(words, x, baseline * growth, widest_words)
}

// A light that fades toward its edge. `rgb` is three numbers, such as "255 200 0".
pub fn glow(pen: Pen, rgb: Str, strength: F64, x: F64, y: F64, radius: F64) {
  light = pen.create_radial_gradient(x, y, 0, x, y, radius)
  light.add_color_stop(0, "rgb({rgb} / {strength})")
  light.add_color_stop(1, "rgb({rgb} / 0)")
  pen.fill_style = light
  pen.fill_rect(x - radius, y - radius, 2.0 * radius, 2.0 * radius)
}

// Draws with the origin moved to a point, and then puts the pen back as it was.
pub fn from_point(pen: Pen, origin: Point, draw: fn()) {
  pen.save()
  pen.translate(origin.x, origin.y)
  draw()
  pen.restore()
}

// Draws something twice: as it is, and upside down in the water.
pub fn in_both_towns(pen: Pen, draw: fn(Realm)) {
  for realm in Realm.all {
    pen.save()
    if realm == :below { pen.scale(1, -1) }
    draw(realm)
    pen.restore()
  }
}
