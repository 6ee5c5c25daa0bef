// The place where the mud is dribbled: a wall on the left, and a ledge that juts out of it.
// Distances everywhere are in the scene's units, which stand for millimeters.
import ../vector { Vector }

pub const scene_width = 900.0
pub const scene_height = 600.0

pub const wall_face = 110.0
pub const ledge_top = 490.0
pub const ledge_bottom = 545.0
pub const ledge_end = 810.0

pub type Stone = wall | ledge

// The shape of the stone: all that's left of `wall`, and a ledge that reaches from there to `end`.
data Outline { wall: F64, top: F64, bottom: F64, end: F64 }

fn Outline.has(self, point: Vector) -> Bool { point.x < @wall or @has_in_ledge(point) }
fn Outline.has_in_ledge(self, point: Vector) -> Bool { point.x < @end and @top < point.y < @bottom }

const surface = Outline { wall: wall_face, top: ledge_top, bottom: ledge_bottom, end: ledge_end }

// Moving mud is stopped here, a hair short of the stone.
const hair = 0.1

const barrier = Outline {
  wall: surface.wall + hair,
  top: surface.top - hair,
  bottom: surface.bottom + hair,
  end: surface.end + hair,
}

// A flip or a save may put mud into the stone, but not into its core. That reaches right down to
// the underside, since buried mud never leaves that way.
const core_depth = 25.0

const core = Outline {
  wall: surface.wall - core_depth,
  top: surface.top + core_depth,
  bottom: surface.bottom,
  end: surface.end - core_depth,
}

pub fn is_in_stone(point: Vector) -> Bool { surface.has(point) }
pub fn is_deep_in_stone(point: Vector) -> Bool { core.has(point) }

// How far a point is from a surface, and the way out from it. Inside, the distance is negative.
pub data Clearance { distance: F64, outward: Vector }

pub fn Stone.clearance(self, point: Vector) -> Clearance {
  match self {
    :wall => Clearance { distance: point.x - surface.wall, outward: Vector { x: 1.0 } }
    :ledge => ledge_clearance(point)
  }
}

fn ledge_clearance(point: Vector) -> Clearance {
  nearest = Vector { x: min(point.x, surface.end), y: point.y.clamp(surface.top, surface.bottom) }
  away = point - nearest
  if away.length() > 0.0 {
    return Clearance { distance: away.length(), outward: away.direction() }
  }

  // A buried point leaves by the top or the end, whichever is nearer. There's no telling how it
  // came in, and mud that was pushed out by the underside would have fallen through the ledge.
  if point.y - surface.top < surface.end - point.x {
    Clearance { distance: surface.top - point.y, outward: Vector { y: -1.0 } }
  } else {
    Clearance { distance: point.x - surface.end, outward: Vector { x: 1.0 } }
  }
}

// The nearest place that's outside the barrier. This is for mud that was outside the
// stone a step ago, so the nearest face is the one that it came in by, even if that's the
// underside.
pub fn clear_of_stone(point: Vector) -> Vector {
  claim not is_in_stone(result)

  at = Vector { x: max(point.x, barrier.wall), y: point.y }
  if not barrier.has_in_ledge(at) { return at }
  (to_top, to_bottom) = (at.y - barrier.top, barrier.bottom - at.y)
  if barrier.end - at.x < min(to_top, to_bottom) { return Vector { ..at, x: barrier.end } }
  Vector { ..at, y: if to_top < to_bottom { barrier.top } else { barrier.bottom } }
}

// Brings a point that's too deep in the stone to the core's edge, away from the wall or upward.
pub fn clear_of_core(point: Vector) -> Vector {
  claim not is_deep_in_stone(result)

  at = Vector { x: max(point.x, core.wall), y: point.y }
  if core.has_in_ledge(at) { Vector { ..at, y: core.top } } else { at }
}

fn distance_to_ledge(x: F64, y: F64) -> F64 { ledge_clearance(Vector { x, y }).distance }

expect distance_to_ledge(400.0, ledge_top - 7.0) == 7.0
expect distance_to_ledge(400.0, ledge_top + 2.0) == -2.0
expect distance_to_ledge(ledge_end + 3.0, ledge_top - 4.0) == 5.0
expect distance_to_ledge(ledge_end - 1.0, ledge_top + 20.0) == -1.0

test "a point that's just inside the stone leaves by the nearest face, and any other stays" {
  (x, y, clear_x, clear_y) = each(
    (400.0, 491.0, 400.0, 489.9),
    (400.0, 544.0, 400.0, 545.1),
    (809.0, 520.0, 810.1, 520.0),
    (109.0, 300.0, 110.1, 300.0),
    (109.0, 491.0, 110.1, 489.9),
    (400.0, 489.0, 400.0, 489.0),
    (811.0, 520.0, 811.0, 520.0),
  )

  expect (clear_of_stone(Vector { x, y }) - Vector { x: clear_x, y: clear_y }).length() < 1e-9
}
