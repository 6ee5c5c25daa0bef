// The place where the mud is dribbled: a wall on the left, and a ledge that juts out of it.
// Distances everywhere are in the scene's units, which stand for millimeters.
import ../vector { Vector }

pub const scene_width = 900.0
pub const scene_height = 600.0

pub const wall_face = 110.0
pub const ledge_top = 490.0
pub const ledge_bottom = 545.0
pub const ledge_end = 810.0

pub type Stone = wall | ledge

// How far a point is from a surface, and the way out from it. Inside, the distance is negative.
pub data Clearance { distance: F64, outward: Vector }

pub fn Stone.clearance(self, point: Vector) -> Clearance {
  match self {
    :wall => Clearance { distance: point.x - wall_face, outward: Vector { x: 1.0 } }
    :ledge => ledge_clearance(point)
  }
}

fn ledge_clearance(point: Vector) -> Clearance {
  nearest = Vector { x: min(point.x, ledge_end), y: point.y.clamp(ledge_top, ledge_bottom) }
  away = point - nearest
  if away.length() > 0.0 {
    return Clearance { distance: away.length(), outward: away.direction() }
  }

  // A point that has been pushed into the ledge leaves by its top or its end, whichever is nearer.
  if point.y - ledge_top < ledge_end - point.x {
    Clearance { distance: ledge_top - point.y, outward: Vector { y: -1.0 } }
  } else {
    Clearance { distance: point.x - ledge_end, outward: Vector { x: 1.0 } }
  }
}

pub fn is_in_stone(point: Vector) -> Bool {
  point.x < wall_face or (point.x < ledge_end and ledge_top < point.y < ledge_bottom)
}

// The nearest place to a point that's a hair outside the stone.
pub fn clear_of_stone(point: Vector) -> Vector {
  claim not is_in_stone(result)

  hair = 0.1
  (top, bottom, end) = (ledge_top - hair, ledge_bottom + hair, ledge_end + hair)
  (x, y) = (max(point.x, wall_face + hair), point.y)
  if not (x < end and top < y < bottom) { return Vector { x, y } }
  if end - x < min(y - top, bottom - y) { return Vector { x: end, y } }
  Vector { x, y: if y - top < bottom - y { top } else { bottom } }
}

// A flip or a save may put mud this far into the stone, and no farther.
pub const deepest = 25.0

pub fn is_deep_in_ledge(x: F64, y: F64) -> Bool {
  x < ledge_end - deepest and ledge_top + deepest < y < ledge_bottom
}

pub fn is_deep_in_stone(x: F64, y: F64) -> Bool {
  x < wall_face - deepest or is_deep_in_ledge(x, y)
}

fn distance_to_ledge(x: F64, y: F64) -> F64 { ledge_clearance(Vector { x, y }).distance }

expect distance_to_ledge(400.0, ledge_top - 7.0) == 7.0
expect distance_to_ledge(400.0, ledge_top + 2.0) == -2.0
expect distance_to_ledge(ledge_end + 3.0, ledge_top - 4.0) == 5.0
expect distance_to_ledge(ledge_end - 1.0, ledge_top + 20.0) == -1.0

test "a point that's just inside the stone leaves by the nearest face, and any other stays" {
  (x, y, clear_x, clear_y) = each(
    (400.0, 491.0, 400.0, 489.9),
    (400.0, 544.0, 400.0, 545.1),
    (809.0, 520.0, 810.1, 520.0),
    (109.0, 300.0, 110.1, 300.0),
    (109.0, 491.0, 110.1, 489.9),
    (400.0, 489.0, 400.0, 489.0),
    (811.0, 520.0, 811.0, 520.0),
  )

  expect (clear_of_stone(Vector { x, y }) - Vector { x: clear_x, y: clear_y }).length() < 1e-9
}
