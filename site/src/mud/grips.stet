// How touching blobs hold each other. A grip is a spring that slips once it's strained too far, so
// soft mud wobbles under a small load and flows under a large one. Every blob's mass is 1.
import ./body { Body, reach }
import ./neighbors { Grid }
import ./stone { Clearance, Stone }
import ../vector { Vector }
import ./water { Moisture, sets_at }

pub const gravity = 900.0

const hardness = 14000.0
const springiness = 9000.0
const cushioning = 70.0
const surface_tension = 0.35 * gravity

pub type Holder = blob(index: Int) | stone(Stone)

pub data Grip {
  // The ids of the two things, by which the grip is known again at the next tick.
  key: Int,
  // The gripped blob. Its index only holds until a blob is carved or spilled.
  id: Int,
  index: Int,
  holder: Holder,
  strain: Vector,
  is_new: Bool,
  most_strain: F64,
  viscosity: F64,
}

// How many times its own weight a grip can bear. This is what makes wet mud run and damp mud stand.
fn strength_of(body: Body, units: Int) -> F64 {
  if body.is_trickling() { return 0.02 }
  8.0 * (F64(sets_at - max(units, sets_at)) / 130.0).exp()
}

// Finds the grips on every blob that can move. Those that were there before keep their strain.
// `firmness` scales their strength, and is below 1 while the ledge is shaking.
pub fn find(
  bodies: [Body],
  wetness: [Moisture],
  grid: Grid,
  before: [Grip],
  firmness: F64,
) -> List<Grip> {
  strains = Map.of(before, grip => (grip.key, grip.strain))
  var grips = List<Grip>()
  for index, body in bodies {
    if body.footing == :firm { continue }
    strength = strength_of(body, wetness[index].units) * firmness
    for stone in Stone.all {
      if not body.touches_stone(stone) { continue }
      key = -1 - (body.id * Stone.all.size + Int(stone))
      grips.push(grip_of(key, body.id, index, :stone(stone), strains, strength))
    }

    for other in grid.touching(bodies, body) {
      if not is_gripped_by(body, bodies[other]) { continue }
      weaker = min(strength, strength_of(bodies[other], wetness[other].units) * firmness)
      key = pair_key(body.id, bodies[other].id)
      grips.push(grip_of(key, body.id, index, :blob(other), strains, weaker))
    }
  }

  grips
}

// Two blobs that can both move get one grip, which belongs to the newer.
fn is_gripped_by(body: Body, other: Body) -> Bool {
  match other.footing {
    :firm => true
    :soft => other.id < body.id
    :loose(_) => other.id < body.id and other.footing != body.footing
  }
}

fn pair_key(a: Int, b: Int) -> Int { max(a, b) * (max(a, b) - 1) / 2 + min(a, b) }

fn grip_of(
  key: Int,
  id: Int,
  index: Int,
  holder: Holder,
  strains: Map<Int, Vector>,
  strength: F64,
) -> Grip {
  Grip {
    key,
    id,
    index,
    holder,
    strain: strains.get(key) else Vector {},
    is_new: not strains.has(key),
    most_strain: strength * gravity / springiness,
    viscosity: min(1.0 + 16.0 * strength, 36.0),
  }
}

// The gap between the gripped blob's surface and its holder's, and the way out from the holder.
pub fn Grip.clearance(self, bodies: [Body]) -> Clearance {
  body = bodies[@index]
  match @holder {
    :stone(stone) => {
      center = stone.clearance(body.at)
      Clearance { ..center, distance: center.distance - body.radius }
    }
    :blob(other) => {
      away = body.at - bodies[other].at
      distance = away.length() - body.radius - bodies[other].radius
      Clearance { distance, outward: away.direction() }
    }
  }
}

// How fast the gripped blob is moving past its holder.
pub fn Grip.slip(self, bodies: [Body]) -> Vector {
  match @holder {
    :stone(_) => bodies[@index].velocity
    :blob(other) => bodies[@index].velocity - bodies[other].velocity
  }
}

// Strains the grip for a moment, and returns its force on the gripped blob.
pub fn Grip.pull(edit self, bodies: [Body], seconds: F64) -> Vector {
  Clearance { distance, outward } = @clearance(bodies)
  if distance >= reach { return Vector {} }

  slip = @slip(bodies)
  @strain = (@strain + slip * seconds).limited_to(@most_strain)
  push = if distance < 0.0 {
    -distance * hardness - slip.dot(outward) * cushioning
  } else {
    -surface_tension
  }

  outward * push - @strain * springiness - slip * @viscosity
}
