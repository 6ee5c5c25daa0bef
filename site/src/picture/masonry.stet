// The wall and its ledge.
import browser
import ./pen { Pen, fade_down, fill_glow, fill_oval, fill_shape, stroke_shape }
import ../mud/stone { ledge_bottom, ledge_end, ledge_top, scene_height, wall_face }
import ../noise

// The ledge is seen from a little above, so its top shows both behind the mud and before it.
pub const ledge_back = ledge_top - 11.0
pub const ledge_front = ledge_top + 11.0

pub fn draw(pen: Pen) {
  draw_wall(pen)
  draw_scale(pen, "#7d6a55", "#7d6a5590")
  draw_bracket(pen)
  draw_ledge(pen)
  draw_eaves(pen)
}

fn draw_wall(pen: Pen) {
  plaster = pen.create_linear_gradient(0, 0, wall_face, 0)
  plaster.add_color_stop(0, "#e6d9c6")
  plaster.add_color_stop(0.9, "#f6eddd")
  plaster.add_color_stop(1, "#fffaf0")
  pen.fill_style = plaster
  pen.fill_rect(0, 0, wall_face + 2.0, scene_height)
  for stain in 0..26 {
    (x, y) = (70.0 * noise.at(stain, 21), scene_height * noise.at(stain, 22))
    fill_glow(pen, "170 145 115", 0.1, x, y, 36.0, 30.0)
  }

  // Bricks show where the plaster has come away.
  for (x, y) in [(-8, 206), (24, 206), (8, 221), (-6, 404), (-20, 419), (12, 419), (-4, 434)] {
    fill_shape(pen, "#c2b09a", "M{x - 2} {y - 2}h33v16h-33Z")
    fill_shape(pen, if (x + y) % 3 == 0 { "#c98a6b" } else { "#d39c7c" }, "M{x} {y}h29v12h-29Z")
  }

  speckle(pen, 0.0, 0.0, wall_face, scene_height)
}

// Heights above the ledge are penciled on the wall, in centimeters.
pub fn draw_scale(pen: Pen, figures_color: Str, marks_color: Str) {
  pen.font = "italic 12px Georgia, serif"
  pen.text_align = :right
  pen.text_baseline = :middle
  pen.fill_style = figures_color
  for centimeters in 1..=40 {
    y = ledge_top - 10.0 * F64(centimeters)
    length = if centimeters % 10 == 0 { 16.0 } else if centimeters % 5 == 0 { 10.0 } else { 5.0 }
    stroke_shape(pen, marks_color, 0.8, "M{wall_face} {y}h{-length}")
    if centimeters % 10 == 0 { pen.fill_text("{centimeters} cm", wall_face - 20.0, y) }
  }
}

fn draw_bracket(pen: Pen) {
  corner = "M{wall_face} {ledge_bottom}"
  pen.fill_style = fade_down(pen, ledge_bottom, scene_height, ["#4a4f56", "#747a7e", "#7d8386"])
  pen.fill(Path2D("{corner}h170v10q-4 16-34 18q-50 2-66 27h-70Z"))
  stroke_shape(pen, "#92979a", 2.0, "{corner}m164 12q-6 9-29 10q-54 3-72 33")
  pen.fill_style = fade_down(pen, ledge_bottom, ledge_bottom + 30.0, ["#2a2c3470", "#2a2c3400"])
  pen.fill_rect(0, ledge_bottom, wall_face + 2.0, 30)
}

fn draw_ledge(pen: Pen) {
  pen.fill_style = fade_down(pen, ledge_back, ledge_front, ["#b9bcb8", "#d6d5cb"])
  pen.fill(Path2D("M0 {ledge_back}H{ledge_end - 9.0}L{ledge_end + 2.0} {ledge_front}H0Z"))
  pen.fill_style = fade_down(pen, ledge_front, ledge_bottom, ["#a2a6a5", "#8b9194", "#737a80"])
  pen.fill(Path2D("M0 {ledge_front}H{ledge_end + 2.0}V{ledge_bottom - 6.0}q0 6-6 6H0Z"))
  stroke_shape(pen, "#f1eee2", 1.5, "M0 {ledge_front}H{ledge_end + 1.0}")
  for x in [176.0, 398.0, 612.0] {
    joint = "M{x + (440.0 - x) * 0.03} {ledge_back + 1.0}L{x} {ledge_front}V{ledge_bottom - 1.0}"
    stroke_shape(pen, "#4d535960", 1.4, joint)
  }

  for patch in 0..22 {
    (x, y) = (20.0 + 760.0 * noise.at(patch, 31), ledge_front + 12.0 + 22.0 * noise.at(patch, 32))
    fill_glow(pen, if patch % 3 == 0 { "200 190 110" } else { "70 76 84" }, 0.22, x, y, 26.0, 9.0)
  }

  speckle(pen, 0.0, ledge_back + 1.0, ledge_end - 8.0, ledge_bottom - ledge_back - 2.0)
}

fn draw_eaves(pen: Pen) {
  pen.fill_style = fade_down(pen, 20.0, 86.0, ["#4b405a70", "#4b405a00"])
  pen.fill_rect(0, 0, wall_face + 2.0, 86)
  fill_shape(pen, "#5a4334", "M0 0H146L198 26v6H0Z")
  fill_shape(pen, "#6f5340", "M0 25H192l4 4l-6 7H0Z")
  for tile in 0..4 {
    (x, y) = (178.0 - 30.0 * F64(tile), 12.0 - 13.0 * F64(tile))
    fill_shape(pen, "#b85f3e", "M{x} {y}l38 13q3 8-5 13l-38-18Z")
    stroke_shape(pen, "#e8956a", 2.0, "M{x} {y + 1.0}l36 12")
  }
}

fn speckle(pen: Pen, left: F64, top: F64, width: F64, height: F64) {
  for speck in 0..1400 {
    (x, y) = (left + width * noise.at(speck, 41), top + height * noise.at(speck, 42))
    size = 0.3 + 0.7 * noise.at(speck, 43)
    fill_oval(pen, if speck % 2 == 0 { "#ffffff2a" } else { "#3a30281a" }, x, y, size, size)
  }
}
