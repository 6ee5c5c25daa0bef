// Moves the mud that can move.
import ./body { Body }
import ./grips { Grip, gravity }
import ./piece
import ./stone { clear_of_stone, is_in_stone }
import ../vector { Vector }

pub const ticks_a_second = 60

// The grips are stiff springs, which need much shorter steps than a tick.
const steps_a_tick = 8
const step_seconds = 1.0 / F64(ticks_a_second * steps_a_tick)

// At this speed a blob still can't pass through another in one tick.
const top_speed = 380.0

// Above this speed, a blob that meets something splats on it.
const splat_speed = 110.0

pub data Splat { index: Int, speed: F64 }

// Moves everything on by one tick, and returns the blobs that landed in it. `sway` is a sideways
// shove on the mud that's touching something, as a share of its weight.
pub fn advance(edit bodies: [Body], edit grips: [Grip], sway: F64) -> List<Splat> {
  claim every i, before in old bodies { bodies[i].footing == before.footing }
  claim every i, before in old bodies { bodies[i].id == before.id }
  claim every i, before in old bodies {
    if before.footing == :firm { identical(bodies[i], before) }
  }

  claim every i, before in old bodies {
    if is_in_stone(bodies[i].at) { is_in_stone(before.at) }
  }

  // Mud that a flip or a save has put in the stone is left to its grips, which ease it out.
  is_outside = bodies.map(body => not is_in_stone(body.at))
  splats = land(edit bodies, grips)
  pieces = piece.members_of_each(bodies)
  is_gripped = find_gripped(bodies, pieces, grips)
  var forces = List.filled(bodies.size, Vector {})
  for _ in 0..steps_a_tick {
    for i, is_so in is_gripped {
      forces[i] = Vector { x: if is_so { sway * gravity } else { 0.0 }, y: gravity }
    }

    add_pulls(edit forces, edit grips, bodies)
    for i in 0..bodies.size {
      if bodies[i].footing != :firm { accelerate(edit bodies[i], forces[i]) }
      if bodies[i].footing == :soft { bodies[i].at += bodies[i].velocity * step_seconds }
    }

    if pieces.size > 0 { carry(edit bodies, pieces, grips) }
    keep_out_of_stone(edit bodies, pieces, is_outside)
  }

  spread(edit bodies, grips)
  splats
}

// Mud doesn't bounce. A blob that lands loses most of its speed at once.
fn land(edit bodies: [Body], grips: [Grip]) -> List<Splat> {
  var splats = List<Splat>()
  for grip in grips {
    if not grip.is_new or bodies[grip.index].footing != :soft { continue }
    slip = grip.slip(bodies)
    if slip.length() > splat_speed and slip.dot(bodies[grip.index].velocity) > 0.0 {
      bodies[grip.index].velocity -= slip * 0.7
      bodies[grip.index].shape.wobble = 1.0
      splats.push(Splat { index: grip.index, speed: slip.length() })
    }
  }

  splats
}

// Says of each blob whether it has a grip, or its piece does. Shaking any other mud would send it
// off to one side, at the speed that the ledge had as it fell.
fn find_gripped(bodies: [Body], pieces: Map<Int, List<Int>>, grips: [Grip]) -> List<Bool> {
  var is_gripped = List.filled(bodies.size, false)
  for grip in grips {
    is_gripped[grip.index] = true
    if grip.holder is :blob(other) { is_gripped[other] = true }
  }

  for _, members in pieces {
    if not members.any(index => is_gripped[index]) { continue }
    for index in members { is_gripped[index] = true }
  }

  is_gripped
}

fn add_pulls(edit forces: [Vector], edit grips: [Grip], bodies: [Body]) {
  for edit grip in grips {
    force = grip.pull(bodies, step_seconds)
    forces[grip.index] += force
    if grip.holder is :blob(other) { forces[other] -= force }
  }
}

fn accelerate(edit body: Body, force: Vector) {
  body.velocity = (body.velocity + force * step_seconds).limited_to(top_speed)

  // A trickle clings to its pile, and isn't flung off sideways.
  if body.is_trickling() { body.velocity.x *= 1.0 - 14.0 * step_seconds }
}

fn carry(edit bodies: [Body], pieces: Map<Int, List<Int>>, grips: [Grip]) {
  var drifts = Map<Int, piece.Drift>()
  for leader, members in pieces { drifts[leader] = piece.Drift.of(bodies, members) }
  for grip in grips { piece.stop_sinking(edit drifts, grip, bodies) }
  for edit body in bodies {
    if body.footing is :loose(leader) { drifts[leader].carry(edit body, step_seconds) }
  }
}

// Stops each blob's center at the stone, and lifts a loose piece out whole, to keep its shape.
// `piece.stop_sinking` isn't enough for that. It does nothing for soft mud that a piece presses
// down, and it takes the grips one at a time, so stopping one end of a piece can tip the other in.
fn keep_out_of_stone(edit bodies: [Body], pieces: Map<Int, List<Int>>, is_outside: [Bool]) {
  for leader, members in pieces {
    var lift = Vector {}
    for index in members {
      at = bodies[index].at + lift
      if is_outside[index] { lift += clear_of_stone(at) - at }
    }

    if lift == Vector {} { continue }
    for edit body in bodies {
      if body.footing == :loose(leader) { body.at += lift }
    }
  }

  for i in 0..bodies.size {
    if bodies[i].footing == :firm or not is_outside[i] { continue }
    clear = clear_of_stone(bodies[i].at)
    if clear == bodies[i].at { continue }
    bodies[i].velocity += (clear - bodies[i].at) / step_seconds
    bodies[i].at = clear
  }
}

// Lets each soft blob take the shape of what it's lying on.
fn spread(edit bodies: [Body], grips: [Grip]) {
  var supports = List<Vector?>.filled(bodies.size, none)
  for grip in grips {
    outward = grip.clearance(bodies).outward
    supports[grip.index] = (supports[grip.index] else Vector {}) + outward
    if grip.holder is :blob(other) { supports[other] = (supports[other] else Vector {}) - outward }
  }

  for i in 0..bodies.size {
    if bodies[i].footing == :soft { bodies[i].shape.ease(supports[i]) }
  }
}
