// The view behind the ledge.
import browser
import ./pen { Pen, fade_down, fill_glow, fill_oval, fill_shape, stroke_shape }
import ../mud/stone { scene_height, scene_width }
import ../noise

const horizon = 372.0
const sun_x = 790.0

// This part never changes, so it's drawn once.
pub fn draw_still(pen: Pen) {
  pen.fill_style = fade_down(pen, 0.0, horizon, ["#5fa3cf", "#8fc3de", "#c5e0e6", "#fbeed6"])
  pen.fill_rect(0, 0, scene_width, horizon)
  fill_glow(pen, "255 246 214", 0.85, sun_x, 96.0, 330.0, 300.0)
  fill_glow(pen, "255 255 245", 1.0, sun_x, 96.0, 70.0, 70.0)
  fill_oval(pen, "#fffdf2", sun_x, 96.0, 21.0, 21.0)
  draw_cloud(pen, 330.0, 150.0, 1.0)
  draw_cloud(pen, 640.0, 262.0, 0.75)
  draw_cloud(pen, 200.0, 305.0, 0.55)
  draw_cloud(pen, 860.0, 318.0, 0.45)

  fill_shape(pen, "#b4cbd0", "M100 373V338q50-16 96-4t84 12q50 2 110 27Z")
  fill_shape(pen, "#93b4b8", "M100 373V352q40-10 72-2t56 8q30 3 52 15Z")
  fill_shape(pen, "#b4cbd0", "M640 373q18-9 34-10t22 3q14 1 26 7Z")
  pen.fill_style =
    fade_down(pen, horizon, scene_height, ["#6aa9bd", "#3f93a8", "#4bafb0", "#93d2c2"])
  pen.fill_rect(0, horizon, scene_width, scene_height - horizon)
  fill_glow(pen, "255 248 220", 0.5, sun_x, horizon + 8.0, 150.0, 110.0)
  fill_shape(pen, "#d9c396", "M0 600V556q260 4 470 18t330 26Z")
  fill_shape(pen, "#ecd9ae", "M0 600V563q240 4 430 17t270 20Z")
}

fn draw_cloud(pen: Pen, x: F64, y: F64, size: F64) {
  seed = x.to_int_clamped()
  for puff in 0..34 {
    along = noise.signed(seed, puff)
    bulge = (1.0 - along * along) * noise.at(puff, seed)
    radius = (14.0 + 20.0 * bulge) * size
    (puff_x, puff_y) = (x + along * 105.0 * size, y - bulge * 26.0 * size)
    fill_glow(pen, "255 252 246", 0.55, puff_x, puff_y, radius * 1.7, radius * 0.85)
  }
}

// The glitter on the water, and the surf.
pub fn draw_moving(pen: Pen, seconds: F64) {
  for wave in 0..70 {
    nearness = noise.at(wave, 11).powi(2)
    phase = seconds * 0.9 + 40.0 * noise.at(wave, 12)
    spread = if wave % 2 == 0 { 90.0 } else { 700.0 }
    x = sun_x + spread * noise.signed(wave, 13) + 4.0 * phase.cos()
    pen.fill_style = "rgb(255 253 240 / {(0.3 + 0.3 * phase.sin()).to_fixed(2)})"
    pen.fill_rect(x, horizon + 3.0 + 190.0 * nearness, 7.0 + 24.0 * nearness, 0.7 + nearness)
  }

  surge = 3.0 * (seconds * 0.7).sin()
  stroke_shape(pen, "#ffffffb0", 3.0, "M0 {554.0 + surge}q260 4 470 18t350 {29.0 - surge}")
  stroke_shape(pen, "#ffffff50", 2.0, "M0 {546.0 - surge}q280 2 510 17t400 {34.0 + surge}")
}
