// Presses lumps into a square tile of surface, each one draped over those that came before it.
import ./lumps { Lump }

pub const pixels_a_unit = 1.5
pub const tile_size = 24

// A lump reaches this many of its own radii, to join its neighbors and to shade them.
pub const lump_reach = 1.5

// The bulk at the very edge of a lump that's by itself. Wherever there's more, there's mud.
pub const bulk_at_edge = (1.0 - 1.0 / (lump_reach * lump_reach)).powi(2)

// What's known about the mud at one pixel.
pub data Spot {
  bulk: F64 = 0.0,
  // These three are summed over the lumps, each weighted by the bulk that it adds.
  wetness: F64 = 0.0,
  softness: F64 = 0.0,
  facing: F64 = 0.0,
  slope_x: F64 = 0.0,
  slope_y: F64 = 0.0,
  // How much of the sky it can see. It's low in the cracks between lumps.
  openness: F64 = 0.45,
}

// The pixels that a lump can change, from the first up to the end.
pub data Extent { left: Int, top: Int, right: Int, bottom: Int }

pub fn extent_of(lump: Lump) -> Extent {
  (cos, sin) = (lump.tilt.cos(), lump.tilt.sin())
  across = (lump.half_width * cos).hypot(lump.half_height * sin) * lump_reach
  down = (lump.half_width * sin).hypot(lump.half_height * cos) * lump_reach
  Extent {
    left: pixel_at(lump.x - across),
    top: pixel_at(lump.y - down),
    right: pixel_at(lump.x + across) + 1,
    bottom: pixel_at(lump.y + down) + 1,
  }
}

fn pixel_at(units: F64) -> Int { (units * pixels_a_unit).floor().to_int_clamped(-9999, 9999) }

// Adds a lump to the tile whose top left pixel is at `left` and `top`.
pub fn press(edit spots: [Spot], left: Int, top: Int, lump: Lump) {
  extent = extent_of(lump)
  (cos, sin) = (lump.tilt.cos(), lump.tilt.sin())
  for y in max(extent.top, top)..min(extent.bottom, top + tile_size) {
    dy = (F64(y) + 0.5) / pixels_a_unit - lump.y
    for x in max(extent.left, left)..min(extent.right, left + tile_size) {
      dx = (F64(x) + 0.5) / pixels_a_unit - lump.x
      along = (dx * cos + dy * sin) / lump.half_width
      across = (dy * cos - dx * sin) / lump.half_height
      if along * along + across * across >= lump_reach * lump_reach { continue }
      edit spot = spots[(y - top) * tile_size + x - left]
      spot.cover(lump, along * cos - across * sin, along * sin + across * cos)
    }
  }
}

// Here `x` and `y` say where the spot is on the lump, as if that were a circle of radius 1.
fn Spot.cover(edit self, lump: Lump, x: F64, y: F64) {
  squared = x * x + y * y
  nearness = 1.0 - squared / (lump_reach * lump_reach)
  bulk = nearness * nearness
  @bulk += bulk
  @wetness += bulk * lump.wetness
  @facing += bulk * lump.facing
  if lump.is_soft { @softness += bulk }

  // A dollop melts into the pile along its top, and has a lip and a shadow along its bottom.
  distance = squared.sqrt()
  underside = (0.5 + 0.6 * y).clamp(0.0, 1.0)
  blur = 0.85 - 0.7 * underside + 0.3 * lump.wetness
  share = if @bulk > bulk { smooth((1.08 - distance) / blur) } else { 1.0 }
  shadow = underside * nearness * (1.05 - 0.5 * lump.wetness)
  @openness = mix(@openness * (1.0 - shadow), 1.0, share)
  @slope_x = mix(@slope_x, x * distance, share)
  @slope_y = mix(@slope_y, y * distance, share)
}

pub fn mix(from: F64, to: F64, share: F64) -> F64 { from + (to - from) * share }

// Eases from 0 to 1, and stays level outside them.
pub fn smooth(share: F64) -> F64 {
  if share <= 0.0 { 0.0 } else if share >= 1.0 { 1.0 } else { share * share * (3.0 - 2.0 * share) }
}
