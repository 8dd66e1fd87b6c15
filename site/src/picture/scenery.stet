// What lies behind the town: an evening sky above, and a night sky in the puddle.
import browser
import ../camera { Camera, Point, cell_units }
import ../town { Town }
import ./brush { Pen, disc, fill, from_point, glow, in_both_towns, ink, oval, stroke }

const sky_colors: List<(F64, Text)> = [
  (0.0, "#6f93c4"),
  (0.2, "#c9a9c4"),
  (0.36, "#f7bfa3"),
  (0.5, "#ffe2ad"),
  (0.5, "#357f8c"),
  (0.68, "#17476a"),
  (1.0, "#0c1c3a"),
]

pub fn draw_scenery(pen: Pen, camera: Camera, seconds: F64) {
  draw_skies(pen, camera)
  draw_stars(pen, camera, seconds)
  draw_sun_and_moon(pen, camera)
  draw_clouds(pen, camera, seconds)
  in_both_towns(pen, realm => {
    draw_hills(
      pen,
      camera,
      if realm == :above { "rgb(190 128 150 / 0.2)" } else { "rgb(6 30 52 / 0.2)" },
    )
  })

  draw_rain_rings(pen, camera, seconds)
  draw_near_bank(pen, camera)
}

// A number from 0 to 1 that looks random, and is the same in every frame.
fn scatter(seed: Int) -> F64 {
  ((F64(seed) * 12.9898).sin_full_range() * 43758.5453).floor_mod(1.0)
}

// The x that's this share of the way across the canvas.
fn across(camera: Camera, share: F64) -> F64 { camera.left() + share * camera.span() }

// The same, for something that drifts off one side and comes back on the other.
fn drifting(camera: Camera, share: F64) -> F64 {
  camera.left() - 80.0 + share.floor_mod(1.0) * (camera.span() + 160.0)
}

fn draw_skies(pen: Pen, camera: Camera) {
  sky = pen.create_linear_gradient(0, -camera.depth(), 0, camera.depth())
  for (offset, color) in sky_colors { sky.add_color_stop(offset, color) }
  pen.fill_style = sky
  pen.fill_rect(camera.left(), -camera.depth(), camera.span() + 1.0, 2.0 * camera.depth() + 1.0)
}

fn draw_stars(pen: Pen, camera: Camera, seconds: F64) {
  for star in 1..70 {
    shine = 0.45 + 0.3 * (seconds * 1.3 + F64(star)).sin()
    y = camera.depth() * (0.2 + 0.8 * scatter(star + 100))
    radius = 0.4 + 0.7 * scatter(star + 200)
    disc(pen, "rgb(220 240 255 / {shine})", across(camera, scatter(star)), y, radius)
  }
}

fn draw_sun_and_moon(pen: Pen, camera: Camera) {
  (x, y) = (across(camera, 0.1), camera.depth() * 0.66)
  glow(pen, "255 236 190", 0.7, x, -y, 95.0)
  disc(pen, "#fff3cf", x, -y, 19.0)
  glow(pen, "170 220 240", 0.25, x, y, 75.0)
  fill(pen, "#e2f3f2", "M{x + 6.0} {y - 18.0}a19 19 0 1 0 11 27a16 16 0 0 1-11-27z")
}

fn draw_clouds(pen: Pen, camera: Camera, seconds: F64) {
  for cloud in 0..5 {
    size = 0.7 + 0.6 * scatter(cloud + 7)
    x = drifting(camera, F64(cloud) * 0.21 + seconds * 0.003 * size)
    y = -camera.depth() * (0.55 + 0.33 * scatter(cloud + 31))
    from_point(pen, Point { x, y }, () => {
      pen.scale(size, size)
      fill(pen, "rgb(255 243 235 / 0.5)", cloud_outline)
    })
  }
}

const cloud_outline =
  "M-36 0a6 6 0 0 1 4-11a12 12 0 0 1 19-6a15 15 0 0 1 28 2a9 9 0 0 1 14 5a5 5 0 0 1 5 10z"

fn draw_hills(pen: Pen, camera: Camera, color: Str) {
  pen.fill_style = color
  for (height, length) in [(70.0, 83.0), (38.0, 51.0)] {
    pen.begin_path()
    pen.move_to(camera.left(), 0)
    for step in 0..=60 {
      x = across(camera, F64(step) / 60.0)
      pen.line_to(x, -height * (1.0 + 0.35 * (x / length + height).sin()))
    }

    pen.line_to(across(camera, 1.0), 0)
    pen.fill()
  }
}

fn draw_rain_rings(pen: Pen, camera: Camera, seconds: F64) {
  for drop in 0..4 {
    time = seconds / 4.0 + F64(drop) / 4.0
    seed = time.floor().to_int_clamped() * 4 + drop
    age = time.floor_mod(1.0)
    (x, y) = (across(camera, scatter(seed + 1)), camera.depth() * (0.15 + 0.7 * scatter(seed + 50)))
    for r in [age * 40.0, age * 24.0] {
      ring = "M{x - r} {y}a{r} {r / 4.0} 0 0 0 {2.0 * r} 0a{r} {r / 4.0} 0 0 0 {-2.0 * r} 0"
      stroke(pen, "rgb(200 235 245 / {0.3 * (1.0 - age)})", 0.7, ring)
    }
  }
}

pub fn draw_waterline(pen: Pen, camera: Camera) {
  stroke(pen, "rgb(255 246 224 / 0.6)", 0.8, "M{camera.left()} 0h{camera.span()}")
}

// The boat reaches 15 units each way from its middle, and turns back a little short of the stones.
const boat_berth = 19.0
const boat_units_a_second = 5.0

// The two ends of the widest open water that's in view.
fn widest_water(camera: Camera, town: Town) -> (F64, F64) {
  var stretches = List<(F64, F64)>()
  var from = camera.left()
  for column, has_ground in town.quay {
    if not has_ground { continue }
    stretches.push((from, F64(column) * cell_units))
    from = F64(column + 1) * cell_units
  }

  var widest = (from, across(camera, 1.0))
  for (left, right) in stretches {
    if right - left > widest.1 - widest.0 { widest = (left, right) }
  }

  widest
}

// The boat sails to and fro there. It stays away if there's no room.
fn boat_x(camera: Camera, town: Town, seconds: F64) -> F64? {
  (left, right) = widest_water(camera, town)
  run = right - left - 2.0 * boat_berth
  if run < 1.0 { return none }
  sailed = (run / 2.0 + seconds * boat_units_a_second).floor_mod(2.0 * run)
  right - boat_berth - (run - sailed).abs()
}

// A mast with its pennant, two sails, and a hull with its fold. The hull is dark and the sails are
// uneven, or else the boat and its reflection would make a star.
const boat_parts: List<(Text, Text)> = [
  ("#f2b45c", "M-2-8V-33l7 2.5-7 2.5z"),
  ("white", "M0-11V-26L12-11z"),
  ("white", "M-4-11V-22L-11-11z"),
  ("#c8372d", "M-14.5-8h29L9 0H-9z"),
  ("#e2604a", "M-14.5-8H0L-9 0z"),
]

pub fn draw_boat(pen: Pen, camera: Camera, town: Town, seconds: F64) {
  x = boat_x(camera, town, seconds) else return
  from_point(pen, Point { x, y: 0.0 }, () => {
    in_both_towns(pen, realm => {
      pen.global_alpha = if realm == :above { 1.0 } else { 0.2 }
      for (color, outline) in boat_parts {
        fill(pen, color, outline)
        stroke(pen, ink, 0.9, outline)
      }
    })
  })
}

// Paper lanterns rise up the screen in both towns, since gravity points the same way in each.
pub fn draw_festival(pen: Pen, camera: Camera, seconds: F64) {
  pen.save()
  for lantern in 0..24 {
    age = (scatter(lantern + 300) + seconds * (0.04 + 0.03 * scatter(lantern))).floor_mod(1.0)
    x = across(camera, scatter(lantern + 400)) + 5.0 * (seconds + F64(lantern)).sin()
    y = camera.depth() * (F64(lantern % 2) - age)
    pen.global_alpha = min(6.0 * min(age, 1.0 - age), 1.0)
    glow(pen, "255 200 110", 0.55, x, y, 15.0)
    fill(pen, "#f98b3c", "M{x - 3.0} {y + 5.0}l-2-8q5-6 10 0l-2 8z")
    oval(pen, "#ffefb0", x, y + 2.0, 2.2, 3.0)
  }

  pen.restore()
}

// The cobbles at the puddle's near edge.
fn draw_near_bank(pen: Pen, camera: Camera) {
  count = (camera.span() / 26.0).to_int_clamped(1, 100)
  for row in 0..5 {
    for cobble in 0..=count {
      share = (F64(cobble) + F64(row % 2) / 2.0) / F64(count)
      seed = row * 101 + cobble
      rise = 46.0 * (2.0 * share - 1.0).powi(4) + 3.0 * scatter(seed)
      (x, y) = (across(camera, share), camera.depth() - rise + F64(row) * 11.0)
      if y > camera.depth() + 9.0 { continue }
      oval(pen, "#0d1828", x, y + 2.0, 17.0, 9.0)
      oval(pen, "hsl(222 20% {22.0 + 9.0 * scatter(seed + 9)}%)", x, y, 12.5, 6.5)
      oval(pen, "rgb(190 220 240 / 0.13)", x - 2.0, y - 3.0, 7.0, 2.0)
    }
  }
}
