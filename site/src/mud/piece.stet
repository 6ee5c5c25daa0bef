// A loose piece of set mud slides and turns as one stiff thing.
import ./body { Body, Footing }
import ./grips { Grip }
import ./stone { Clearance }
import ../vector { Vector }

// A piece is stopped dead once it has pressed this far into stone or set mud.
const most_overlap = 4.0

// Lists the blobs of each loose piece, by their indexes.
pub fn members_of_each(bodies: [Body]) -> Map<Int, List<Int>> {
  var members = Map<Int, List<Int>>()
  for index, body in bodies {
    if body.footing is :loose(piece) { members.get_or_insert(piece, []).push(index) }
  }

  members
}

// The spin is in radians a second, clockwise.
pub data Drift { center: Vector, velocity: Vector, spin: F64, mass: F64, inertia: F64 }

// The one stiff motion that has the same momentum as the members have between them.
pub fn Drift.of(bodies: [Body], members: [Int]) -> Drift {
  var center = Vector {}, velocity = Vector {}
  for index in members {
    center += bodies[index].at / F64(members.size)
    velocity += bodies[index].velocity / F64(members.size)
  }

  var momentum = 0.0, inertia = 1.0
  for index in members {
    arm = bodies[index].at - center
    momentum += arm.cross(bodies[index].velocity - velocity)
    inertia += arm.dot(arm)
  }

  Drift { center, velocity, spin: momentum / inertia, mass: F64(members.size), inertia }
}

pub fn Drift.carry(self, edit body: Body, seconds: F64) {
  arm = (body.at - @center).turned(@spin * seconds)
  body.at = @center + @velocity * seconds + arm
  body.shape.tilt += @spin * seconds
  body.velocity = @velocity + arm.quarter_turned() * @spin
}

fn Drift.velocity_at(self, point: Vector) -> Vector {
  @velocity + (point - @center).quarter_turned() * @spin
}

// How much speed a point gains from a shove of 1 in this direction.
fn Drift.give_at(self, point: Vector, direction: Vector) -> F64 {
  1.0 / @mass + (point - @center).cross(direction).powi(2) / @inertia
}

fn Drift.shove(edit self, point: Vector, impulse: Vector) {
  @velocity += impulse / @mass
  @spin += (point - @center).cross(impulse) / @inertia
}

// A grip is too weak a spring for a heavy piece, which would sink through whatever it landed on.
// So this takes away its speed into stone or set mud. `motion.keep_out_of_stone` isn't enough,
// since it knows nothing of the mud underneath. `drifts` has the motion of each loose piece.
pub fn stop_sinking(edit drifts: Map<Int, Drift>, grip: Grip, bodies: [Body]) {
  :loose(piece) = bodies[grip.index].footing else return
  under: Footing = if grip.holder is :blob(other) { bodies[other].footing } else { :firm }
  Clearance { distance, outward } = grip.clearance(bodies)
  if under == :soft or distance > -most_overlap { return }

  at = bodies[grip.index].at
  var slip = drifts[piece].velocity_at(at), give = drifts[piece].give_at(at, outward)
  if under is :loose(other) {
    slip -= drifts[other].velocity_at(at)
    give += drifts[other].give_at(at, outward)
  }

  impulse = outward * (max(-slip.dot(outward), 0.0) / give)
  drifts[piece].shove(at, impulse)
  if under is :loose(other) { drifts[other].shove(at, impulse * -1.0) }
}

test "a piece keeps its shape however its blobs are pushed" (pushes: [(i8, i8); 3]) {
  var bodies = List.filled_by(3, id => {
    velocity = Vector { x: F64(pushes[id].0), y: F64(pushes[id].1) }
    Body { id, at: Vector { x: 10.0 * F64(id), y: 10.0 * F64(id % 2) }, radius: 5.0, velocity }
  })

  for _ in 0..100 {
    drift = Drift.of(bodies, [0, 1, 2])
    for edit body in bodies { drift.carry(edit body, 0.002) }
  }

  expect (bodies[2].at - bodies[0].at).length().is_near(20.0, 0.001)
  expect (bodies[1].at - bodies[0].at).length().is_near(200.0.sqrt(), 0.001)
}
