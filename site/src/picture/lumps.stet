// Turns blobs into the lumps that are painted.
import ../mud/body { Body }
import ../noise { Draw }
import ../mud/pile { Pile }
import ../mud/stone { scene_height, scene_width }
import ../mud/water { Moisture, saturated }

// An ellipse of mud. Its figures are rounded, so that it's only painted again if it would look
// different.
pub data Lump {
  x: F64,
  y: F64,
  half_width: F64,
  half_height: F64,
  tilt: F64 = 0.0,
  // This goes from 0 for bone dry to 1 for saturated.
  wetness: F64 = 0.0,
  is_soft: Bool = false,
  // Which way this part of its spire faces, from -1 for left to 1 for right.
  facing: F64 = 0.0,
}

pub fn lumps_of(pile: Pile) -> List<Lump> {
  crowding = crowding_of(pile.bodies)
  List.filled_by(pile.bodies.size, i => {
    body = pile.bodies[i]
    lump_of(body, pile.water.blobs[i], facing_of(body, crowding), pile.ticks, pile.tremor.level())
  })
}

fn lump_of(body: Body, moisture: Moisture, facing: F64, ticks: Int, tremor: F64) -> Lump {
  wetness = F64(moisture.units) / F64(saturated)
  flatness = body.shape.flatness
  spread = 1.1 + (0.75 + 0.25 * Draw.lump_spread.signed(body.id)) * flatness

  // Set mud is still. Soft mud is always a little wobbly, and a tap sends ripples up through it.
  wobble = if moisture.is_set { 0.0 } else { max(max(body.shape.wobble, tremor * 0.6), 0.12) }
  ripple = if moisture.is_set { 0.0 } else { tremor * (1.0 + 2.5 * wetness) }
  phase = F64(ticks) * 0.8 + body.at.y * 0.07
  stretch = if flatness < 0.5 { body.velocity.y.abs() / 1300.0 } else { 0.0 }
  squash = 1.0 + 0.3 * wobble * (F64(ticks + body.id * 5) * 0.5).sin() - stretch
  Lump {
    x: rounded(body.at.x + ripple * phase.sin(), 8.0),
    y: rounded(body.at.y + ripple * 0.4 * (phase + body.at.x * 0.1).cos(), 8.0),
    half_width: rounded(body.radius * spread * squash, 8.0),
    half_height: rounded(body.radius * (1.1 + 0.12 * flatness) / squash, 8.0),
    tilt: rounded(body.shape.tilt, 32.0),
    wetness: rounded(wetness, 40.0),
    is_soft: not moisture.is_set,
    facing: rounded(facing * flatness, 6.0),
  }
}

fn rounded(number: F64, steps_a_unit: F64) -> F64 { (number * steps_a_unit).round() / steps_a_unit }

const cell_size = 10.0
const columns = (scene_width / cell_size).to_int_clamped()
const rows = (scene_height / cell_size).to_int_clamped()
const glance = 4

// Counts the blobs in and beside each row of a coarse grid, leaving out the ones that are falling.
fn crowding_of(bodies: [Body]) -> List<Int> {
  var counts = List.filled(columns * rows, 0)
  for body in bodies {
    if body.shape.flatness < 0.9 { continue }
    cell = cell_of(body)
    for rows_away in -1..=1 { counts[cell + rows_away * columns] += 1 }
  }

  counts
}

// A blob faces away from the side that has more mud, which makes a whole spire look round.
fn facing_of(body: Body, crowding: [Int]) -> F64 {
  cell = cell_of(body)
  var balance = 0
  for away in 1..=glance { balance += crowding[cell - away] - crowding[cell + away] }
  (F64(balance) / 9.0).clamp(-1.0, 1.0)
}

// This keeps clear of the grid's edges, so that the cells round it are always there.
fn cell_of(body: Body) -> Int {
  column = (body.at.x / cell_size).to_int_clamped(glance, columns - 1 - glance)
  (body.at.y / cell_size).to_int_clamped(1, rows - 2) * columns + column
}
