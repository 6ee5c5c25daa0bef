// Paints one tile. Most of a busy frame is spent here, so app.stet has this file built as Wasm.
import ./lighting
import ./lumps { Lump }
import ./relief { Spot, tile_size }
import ../noise

// One tile's pixels, with four bytes for each.
pub data Patch { left: Int, top: Int, pixels: List<u8> }

export fn paint(left: Int, top: Int, lumps: [Lump], is_tinted: Bool) -> Patch {
  var spots = List.filled(tile_size * tile_size, Spot {})
  for lump in lumps { relief.press(edit spots, left, top, lump) }

  var pixels = List.filled(spots.size * 4, u8(0))
  for i, spot in spots {
    if spot.bulk == 0.0 { continue }
    grain = noise.signed(left + i % tile_size, top + i / tile_size)
    lighting.light(spot, grain, is_tinted, edit pixels, i * 4)
  }

  Patch { left, top, pixels }
}
