// Fresh mud trickles down a pile until it finds a shoulder to rest on. That's what makes a spire
// taper, where blobs that stuck as they landed would make a post.
import ./body { Body }
import ./neighbors { Grid }
import ../noise { Draw }
import ./stone { Stone, ledge_top }
import ../vector { Vector }
import ./water { Moisture, Runniness, saturated, softens_at }

const sideways_speed = 75.0

// The stiffest mud has only this long to trickle, so it keeps its water as it falls, and then stays
// just where it lands.
const an_instant = 0.000001

// The seconds for which a fresh blob can trickle.
pub fn time_for(body: Body, units: Runniness) -> F64 {
  // Mud that's let go against the wall slides clear of the fingers before it sticks.
  if body.touches_stone(Stone.wall) { return 0.24 + 0.15 * runniness_of(units) }
  max(min(runniness_of(units) * 12.0, 3.0) * (0.5 + Draw.trickle_time.at(body.id)), an_instant)
}

// From 0 for the stiffest mud to 1 for the runniest.
fn runniness_of(units: Int) -> F64 {
  F64(max(units - softens_at, 0)) / F64(saturated - softens_at)
}

// Steers each trickling blob over the knobs below it, or else stops it.
pub fn steer(edit bodies: [Body], wetness: [Moisture], grid: Grid, seconds: F64) {
  for index in 0..bodies.size {
    if not bodies[index].is_trickling() { continue }
    match choose(bodies[index], wetness[index].units, bodies, grid) {
      :fall => continue
      :rest => bodies[index].trickle_left = 0.0
      :sink => bodies[index].trickle_left -= seconds
      :veer(side) => {
        bodies[index].trickle_left -= seconds
        bodies[index].velocity.x = side * sideways_speed
      }
    }
  }
}

// A side is -1 for left, and 1 for right.
type Course = fall | rest | sink | veer(side: F64)

fn choose(body: Body, units: Int, bodies: [Body], grid: Grid) -> Course {
  if body.touches_stone(Stone.ledge) { return :rest }
  is_on_wall = body.touches_stone(Stone.wall)
  props = props_of(body, bodies, grid) else return if is_on_wall { :sink } else { :fall }
  if body.trickle_left <= an_instant { return :rest }

  // It rests where there's something under it on both sides. Runnier mud needs a wider and nearer
  // shoulder, so it builds a gentler slope.
  width = 4.5 + 10.0 * runniness_of(units)
  depth = 40.0 - 26.0 * runniness_of(units) + 8.0 * Draw.shoulder_depth.signed(body.id)
  has_left = is_shoulder(body.at, Vector { x: -width, y: depth }, bodies, grid)
  has_right = is_shoulder(body.at, Vector { x: width, y: depth }, bodies, grid)
  if has_left and has_right {
    // Some blobs perch on a knob, and the rest sink into the nook beside it.
    is_percher = Draw.perching.at(body.id) < 0.55 * (1.0 - runniness_of(units))
    is_propped = if is_percher { props.left or props.right } else { props.left and props.right }
    return if is_propped { :rest } else { :sink }
  }

  // It slides out over the knob that it's on, and then curls back under it.
  downhill = if has_left or (not has_right and props.lean > 0.0) { 1.0 } else { -1.0 }
  :veer(if props.left or props.right { downhill } else { -downhill })
}

// The sides from which a blob is propped up, and how far it is to the right of what it touches.
data Props { left: Bool = false, right: Bool = false, lean: F64 = 0.0 }

// This is none if the blob isn't touching the pile at all.
fn props_of(body: Body, bodies: [Body], grid: Grid) -> Props? {
  var props = Props {}, is_touching = false
  for index in grid.touching(bodies, body) {
    other = bodies[index]
    if other.is_trickling() { continue }
    is_touching = true
    away = body.at - other.at
    props.lean += away.x
    if away.y < 1.0 and away.length() <= body.radius + other.radius + 1.0 {
      if away.x > 0.0 { props.left = true } else { props.right = true }
    }
  }

  if is_touching { props } else { none }
}

// This looks twice as far too, so as not to take a knob that sticks out for a shoulder.
fn is_shoulder(from: Vector, slope: Vector, bodies: [Body], grid: Grid) -> Bool {
  is_solid(from + slope, bodies, grid) and is_solid(from + slope * 2.0, bodies, grid)
}

fn is_solid(point: Vector, bodies: [Body], grid: Grid) -> Bool {
  probe = Body { id: -1, at: Vector { ..point, y: min(point.y, ledge_top) }, radius: 1.5 }
  Stone.all.any(stone => probe.touches_stone(stone))
    or grid.touching(bodies, probe).any(index => not bodies[index].is_trickling())
}
