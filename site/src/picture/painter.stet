// Paints the mud a pixel at a time. Most of a castle is standing still, so this only paints the
// tiles in which something has changed.
import ./lumps { Lump }
import ./relief { pixels_a_unit, tile_size }
import ./patch { Patch, paint }
import ../mud/stone { scene_height, scene_width }

pub const width = (scene_width * pixels_a_unit).to_int_clamped()
pub const height = (scene_height * pixels_a_unit).to_int_clamped()

const columns = width.ceil_div(tile_size)
const rows = height.ceil_div(tile_size)

pub type Painter { painted: List<Lump> = [], was_tinted: Bool = false }

pub fn Painter.new() -> Painter { Painter {} }

// Returns the patches that turn the last picture into one of these lumps.
pub fn Painter.repaint(edit self, take lumps: List<Lump>, is_tinted: Bool = false) -> List<Patch> {
  var is_stale = List.filled(columns * rows, false)
  for i in 0..max(lumps.size, @painted.size) {
    if lumps.get(i) == @painted.get(i) and is_tinted == @was_tinted { continue }
    if @painted.get(i) is some(lump) { each_tile(lump, tile => is_stale[tile] = true) }
    if lumps.get(i) is some(lump) { each_tile(lump, tile => is_stale[tile] = true) }
  }

  var lumps_in = Map<Int, List<Lump>>()
  for tile in 0..is_stale.size {
    if is_stale[tile] { lumps_in[tile] = [] }
  }

  if lumps_in.size > 0 {
    for lump in lumps {
      each_tile(lump, tile => {
        if is_stale[tile] { lumps_in.get_or_insert(tile, []).push(lump) }
      })
    }
  }

  @painted = lumps
  @was_tinted = is_tinted
  lumps_in.map(
    (tile, found) => paint(tile % columns * tile_size, tile / columns * tile_size, found, is_tinted)
  )
}

fn each_tile(lump: Lump, visit: fn(Int)) {
  extent = relief.extent_of(lump)
  for row in max(extent.top / tile_size, 0)..min(extent.bottom.ceil_div(tile_size), rows) {
    for column in max(extent.left / tile_size, 0)..min(extent.right.ceil_div(tile_size), columns) {
      visit(row * columns + column)
    }
  }
}
