// The solid side of a blob. Its water is kept apart, in water.stet.
import ./shape { Shape }
import ./stone { Stone, ledge_end, wall_face }
import ../vector { Vector }

pub const smallest_radius = 4.2
pub const largest_radius = 6.4

pub type Radius = F64 where 0.0 < it <= largest_radius

// Mud is sticky, so two surfaces count as touching across a gap this small.
pub const reach = 3.0

// Set mud is firm if set mud joins it to the stone. Otherwise it's part of a loose piece, which
// keeps its shape but rides on whatever is under it.
pub type Footing = soft | loose(piece: Int) | firm

pub data Body {
  // This stays the same when an earlier blob is spilled, though the blob's index doesn't.
  id: Int,
  at: Vector,
  radius: Radius,
  velocity: Vector = Vector {},
  footing: Footing = :soft,
  // The seconds for which it can still trickle. They count down while it's touching something.
  trickle_left: F64 = 0.0,
  shape: Shape = Shape {},
}

pub fn Body.is_trickling(self) -> Bool { @trickle_left > 0.0 and @footing == :soft }

pub fn Body.touches(self, other: Body) -> Bool {
  (dx, dy) = (apart(@at.x, other.at.x), apart(@at.y, other.at.y))
  span = @radius + other.radius + reach
  dx * dx + dy * dy < span * span
}

pub proof fn touch_is_mutual(a: Body, b: Body) { claim a.touches(b) == b.touches(a) }

// In this form, it's plain to the prover that the order makes no difference.
pub fn apart(a: F64, b: F64) -> F64 { max(a, b) - min(a, b) }

pub fn Body.is_neighbor_of(self, other: Body) -> Bool { @id != other.id and @touches(other) }

pub spec fn Body.is_on_stone(self) -> Bool { @touches_stone(:wall) or @touches_stone(:ledge) }

pub fn Body.touches_stone(self, stone: Stone) -> Bool {
  stone.clearance(@at).distance < @radius + reach
}

// Its image in a mirror that stands across the middle of the ledge.
pub fn Body.mirrored(self) -> Body {
  Body {
    ..self,
    at: Vector { ..@at, x: wall_face + ledge_end - @at.x },
    velocity: @velocity.mirrored(),
    shape: Shape { ..@shape, tilt: -@shape.tilt },
  }
}
