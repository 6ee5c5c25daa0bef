import ./relief { pixels_a_unit }

// The last patch that each tile was given, leaving out the tiles that are clear.
fn apply(edit picture: Map<(Int, Int), List<u8>>, patches: [Patch]) {
  for patch in patches { picture[(patch.left, patch.top)] = patch.pixels }
  picture.retain((_, pixels) => pixels.any(level => level != 0))
}

fn picture_of(lumps: [Lump], is_tinted: Bool = false) -> Map<(Int, Int), List<u8>> {
  var painter = Painter(), picture = Map<(Int, Int), List<u8>>()
  apply(edit picture, painter.repaint(lumps, is_tinted: is_tinted))
  picture
}

// The red, green, blue and alpha at a point of the scene.
fn color_at(lumps: [Lump], x: F64, y: F64, is_tinted: Bool = false) -> List<u8> {
  (column, row) = ((x * pixels_a_unit).to_int_clamped(), (y * pixels_a_unit).to_int_clamped())
  picture = picture_of(lumps, is_tinted: is_tinted)
  pixels = picture.get((column - column % tile_size, row - row % tile_size)) else return [0; 4]
  at = (row % tile_size * tile_size + column % tile_size) * 4
  pixels[at..at + 4]
}

const dollop = Lump { x: 300.0, y: 200.0, half_width: 10.0, half_height: 6.0 }

test "a lump is painted at its own size" {
  expect color_at([dollop], 308.0, 200.0)[3] == 255 and color_at([dollop], 312.0, 200.0)[3] == 0
  expect color_at([dollop], 300.0, 204.0)[3] == 255 and color_at([dollop], 300.0, 208.0)[3] == 0
}

test "wet mud is darker than dry mud" {
  wet = color_at([Lump { ..dollop, wetness: 0.7 }], 300.0, 200.0)
  expect Int(wet[0]) + 50 < color_at([dollop], 300.0, 200.0)[0]
}

test "of two lumps that are equally wet, the tint makes only the soft one blue" {
  set = color_at([Lump { ..dollop, wetness: 0.45 }], 300.0, 200.0, is_tinted: true)
  soft = color_at([Lump { ..dollop, wetness: 0.45, is_soft: true }], 300.0, 200.0, is_tinted: true)
  expect set[2] < set[1] and soft[2] > soft[1] and Int(soft[2]) > Int(soft[0]) + 100
}

test "nothing is painted again while nothing changes" {
  var painter = Painter()
  expect not painter.repaint([dollop]).is_empty()
  expect painter.repaint([dollop]).is_empty()
}

type Place = (i8, i8, i8)

// The lumps are scattered over a corner of the picture, so that some hang over its edges.
fn scattered(places: [Place]) -> List<Lump> {
  places[..min(places.size, 5)].map(((x, y, tilt)) => {
    Lump { ..dollop, x: F64(x) / 3.0, y: F64(y) / 3.0, tilt: F64(tilt) / 40.0 }
  })
}

test "painting only what changed gives the whole picture" (
  kept: List<Place>,
  gone: List<Place>,
  added: List<Place>,
  is_tinted: Bool,
) {
  var painter = Painter(), picture = Map<(Int, Int), List<u8>>()
  apply(edit picture, painter.repaint(scattered(kept) + scattered(gone)))
  apply(edit picture, painter.repaint(scattered(kept) + scattered(added), is_tinted: is_tinted))
  expect picture == picture_of(scattered(kept) + scattered(added), is_tinted: is_tinted)
}
