// A loose piece of set mud slides and turns as one stiff thing.
import ./body { Body }
import ../vector { Vector }

// Lists the blobs of each loose piece, by their indexes.
pub fn members_of_each(bodies: [Body]) -> List<List<Int>> {
  var members = Map<Int, List<Int>>()
  for index, body in bodies {
    if body.footing is :loose(piece) { members.get_or_insert(piece, []).push(index) }
  }

  members.values()
}

// The spin is in radians a second, clockwise.
pub data Drift { center: Vector, velocity: Vector, spin: F64 }

// The one stiff motion that has the same momentum as the members have between them.
pub fn Drift.of(bodies: [Body], members: [Int]) -> Drift {
  var center = Vector {}, velocity = Vector {}
  for index in members {
    center += bodies[index].at / F64(members.size)
    velocity += bodies[index].velocity / F64(members.size)
  }

  var momentum = 0.0, inertia = 1.0
  for index in members {
    arm = bodies[index].at - center
    momentum += arm.cross(bodies[index].velocity - velocity)
    inertia += arm.dot(arm)
  }

  Drift { center, velocity, spin: momentum / inertia }
}

pub fn Drift.carry(self, edit body: Body, seconds: F64) {
  arm = (body.at - @center).turned(@spin * seconds)
  body.at = @center + @velocity * seconds + arm
  body.shape.tilt += @spin * seconds
  body.velocity = @velocity + arm.quarter_turned() * @spin
}

test "a piece keeps its shape however its blobs are pushed" (pushes: [(i8, i8); 3]) {
  var bodies = List.filled_by(3, id => {
    velocity = Vector { x: F64(pushes[id].0), y: F64(pushes[id].1) }
    Body { id, at: Vector { x: 10.0 * F64(id), y: 10.0 * F64(id % 2) }, radius: 5.0, velocity }
  })

  for _ in 0..100 {
    drift = Drift.of(bodies, [0, 1, 2])
    for edit body in bodies { drift.carry(edit body, 0.002) }
  }

  expect (bodies[2].at - bodies[0].at).length().is_near(20.0, 0.001)
  expect (bodies[1].at - bodies[0].at).length().is_near(200.0.sqrt(), 0.001)
}
