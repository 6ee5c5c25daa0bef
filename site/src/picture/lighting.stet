// Gives the mud its color. Wet mud is dark and glossy, and dry mud is pale and gritty.
import ./relief { Spot, bulk_at_edge, mix, smooth }

data Color { red: F64, green: F64, blue: F64 }

const dry_mud = Color { red: 238.0, green: 198.0, blue: 148.0 }
const wet_mud = Color { red: 138.0, green: 110.0, blue: 84.0 }

// This is for mud that's drawn flat and isn't lit: on the fingers, in a beak, and as crumbs.
pub const flat_mud = "#70563e"

// The tint's colors. The legend in style.css has the same ones.
const damp_tint = Color { red: 150.0, green: 190.0, blue: 170.0 }
const soft_tint = Color { red: 50.0, green: 200.0, blue: 255.0 }
const saturated_tint = Color { red: 50.0, green: 80.0, blue: 255.0 }

fn blend(from: Color, to: Color, share: F64) -> Color {
  Color {
    red: mix(from.red, to.red, share),
    green: mix(from.green, to.green, share),
    blue: mix(from.blue, to.blue, share),
  }
}

// Only soft mud is blue, so there's a plain edge where it meets set mud, however damp that is.
fn tint_of(wetness: F64, softness: F64) -> Color {
  set = blend(dry_mud, damp_tint, min(wetness * 2.2, 1.0))
  soft = blend(soft_tint, saturated_tint, max(wetness - 0.4, 0.0) / 0.6)
  blend(set, soft, smooth(softness * 2.5 - 0.75))
}

// Writes one pixel's red, green, blue and alpha. `grain` is that pixel's noise, from -1 to 1.
pub fn light(spot: Spot, grain: F64, is_tinted: Bool, edit pixels: [u8], at: Int) {
  coverage = smooth((spot.bulk - bulk_at_edge) * 11.0 + 0.6)
  if coverage == 0.0 { return }

  wetness = spot.wetness / spot.bulk
  softness = spot.softness / spot.bulk
  facing = spot.facing / spot.bulk
  color = if is_tinted {
    tint_of(wetness, softness)
  } else {
    blend(dry_mud, wet_mud, smooth(0.12 + wetness * 1.2))
  }

  // The sun is above and to the right, and the sky lights what it misses.
  (x, y) = (spot.slope_x * 1.05 + facing * 0.55, spot.slope_y * 1.05)
  length = (x * x + y * y + 1.0).sqrt()
  sun = max((0.58 * x - 0.55 * y + 0.6) / length, 0.0) * spot.openness * (0.9 + 0.2 * facing)
  sky = ((if is_tinted { 0.68 } else { 0.56 }) - 0.1 * y / length) * (0.35 + 0.65 * spot.openness)

  // The shine goes as a blob sets, which is how to tell without the tint.
  aim = (0.26 * (x - facing * 0.4) - 0.24 * y + 0.935) / length
  glint = smooth((aim - 0.9) * 10.0)
  shine = softness * (glint * 22.0 + glint * glint * glint * glint * 85.0) * spot.openness
  speck = 1.0 + 0.075 * grain * (1.0 - 0.8 * softness)

  pixels[at] = byte(color.red * speck * (sun * 0.66 + sky) + shine)
  pixels[at + 1] = byte(color.green * speck * (sun * 0.63 + sky) + shine)
  pixels[at + 2] = byte(color.blue * speck * (sun * 0.54 + sky * 1.12) + shine)
  pixels[at + 3] = byte(coverage * 255.0)
}

fn byte(level: F64) -> u8 { u8(level.to_int_clamped(0, 255)) }
