// Gives the mud its color. Wet mud is dark and glossy, and dry mud is pale and gritty.
import ./relief { Spot, bulk_at_edge, mix, smooth }

// Writes one pixel's red, green, blue and alpha. `grain` is that pixel's noise, from -1 to 1.
pub fn light(spot: Spot, grain: F64, edit pixels: [u8], at: Int) {
  coverage = smooth((spot.bulk - bulk_at_edge) * 11.0 + 0.6)
  if coverage == 0.0 { return }

  wetness = spot.wetness / spot.bulk
  gloss = smooth((wetness - 0.3) * 3.5)
  grit = grain * (1.0 - 0.85 * gloss)
  facing = spot.facing / spot.bulk

  // The sun is above and to the right.
  (x, y) = (spot.slope_x * 1.05 + facing * 0.6, spot.slope_y * 1.05)
  length = (x * x + y * y + 1.0).sqrt()
  sun = max((0.58 * x - 0.55 * y + 0.6) / length, 0.0) * spot.openness * (0.9 + 0.2 * facing)
  sky = (0.52 - 0.1 * y / length) * (0.35 + 0.65 * spot.openness)
  glint = smooth(((0.32 * x - 0.36 * y + 0.876) / length - 0.965) * 30.0)
  shine = gloss * glint * glint * spot.openness * 150.0

  darkness = smooth(0.12 + wetness * 1.2)
  speck = 1.0 + 0.075 * grit
  pixels[at] = byte(mix(236.0, 130.0, darkness) * speck * (sun * 0.7 + sky) + shine)
  pixels[at + 1] = byte(mix(196.0, 102.0, darkness) * speck * (sun * 0.67 + sky) + shine)
  pixels[at + 2] = byte(mix(146.0, 76.0, darkness) * speck * (sun * 0.58 + sky * 1.12) + shine)
  pixels[at + 3] = byte(coverage * 255.0)
}

fn byte(level: F64) -> u8 { u8(level.to_int_clamped(0, 255)) }
