// How touching blobs hold each other. A grip is a spring that slips once it's strained too far, so
// soft mud wobbles under a small load and flows under a large one. Every blob's mass is 1.
import ./body { Body, reach }
import ./neighbors { Grid }
import ./stone { Clearance, Stone }
import ../vector { Vector }
import ./water { Moisture, sets_at }

pub const gravity = 900.0

const hardness = 14000.0
const springiness = 9000.0
const cushioning = 70.0
const surface_tension = 0.35 * gravity

pub type Holder = blob(index: Int) | stone(Stone)

// A grip lasts for one tick.
pub data Grip {
  // The ids of the two things, by which the grip is known again at the next tick.
  key: Int,
  // The gripped blob.
  index: Int,
  holder: Holder,
  most_strain: F64,
  viscosity: F64,
  strain: Vector = Vector {},
  is_new: Bool = true,
}

// All that's kept of the grips from one tick to the next. It knows a blob by its id, since an index
// only holds until a blob is carved or spilled.
pub type Strains { by_key: Map<Int, Strain> = Map() }
data Strain { blob_id: Int, stretch: Vector }

pub fn Strains.new() -> Strains { Strains {} }

pub fn Strains.of(grips: [Grip], bodies: [Body]) -> Strains {
  by_key = Map.of(grips, grip => {
    (grip.key, Strain { blob_id: bodies[grip.index].id, stretch: grip.strain })
  })

  Strains { by_key }
}

pub fn Strains.mirror(edit self, blob_ids: Set<Int>) {
  for _, edit strain in @by_key {
    if blob_ids.has(strain.blob_id) { strain.stretch = strain.stretch.mirrored() }
  }
}

// How many times its own weight a grip can bear. This is what makes wet mud run and damp mud stand.
fn strength_of(body: Body, units: Int) -> F64 {
  if body.is_trickling() { return 0.02 }
  8.0 * (F64(sets_at - max(units, sets_at)) / 130.0).exp()
}

// Finds the grips on every blob that can move. Those that were there before keep their strain.
// `firmness` scales their strength, and is below 1 while the ledge is shaking.
pub fn find(
  bodies: [Body],
  wetness: [Moisture],
  grid: Grid,
  strains: Strains,
  firmness: F64,
) -> List<Grip> {
  var grips = List<Grip>()
  for index, body in bodies {
    if body.footing == :firm { continue }
    strength = strength_of(body, wetness[index].units) * firmness
    for stone in Stone.all {
      if not body.touches_stone(stone) { continue }
      grips.push(grip_of(stone_key(body.id, stone), index, :stone(stone), strength))
    }

    for other in grid.touching(bodies, body) {
      if not is_gripped_by(body, bodies[other]) { continue }
      weaker = min(strength, strength_of(bodies[other], wetness[other].units) * firmness)
      grips.push(grip_of(pair_key(body.id, bodies[other].id), index, :blob(other), weaker))
    }
  }

  for edit grip in grips {
    kept = strains.by_key.get(grip.key) else continue
    grip.strain = kept.stretch
    grip.is_new = false
  }

  grips
}

// Two blobs that can both move get one grip, which belongs to the newer.
fn is_gripped_by(body: Body, other: Body) -> Bool {
  match other.footing {
    :firm => true
    :soft => other.id < body.id
    :loose(_) => other.id < body.id and other.footing != body.footing
  }
}

// Each pair has a key of its own, which is negative just if one of the two is stone.
fn stone_key(id: Int, stone: Stone) -> Int { -1 - (id * Stone.all.size + Int(stone)) }
fn pair_key(a: Int, b: Int) -> Int { max(a, b) * (max(a, b) - 1) / 2 + min(a, b) }

fn grip_of(key: Int, index: Int, holder: Holder, strength: F64) -> Grip {
  Grip {
    key,
    index,
    holder,
    most_strain: strength * gravity / springiness,
    viscosity: min(1.0 + 16.0 * strength, 36.0),
  }
}

// The gap between the gripped blob's surface and its holder's, and the way out from the holder.
pub fn Grip.clearance(self, bodies: [Body]) -> Clearance {
  body = bodies[@index]
  match @holder {
    :stone(stone) => {
      center = stone.clearance(body.at)
      Clearance { ..center, distance: center.distance - body.radius }
    }
    :blob(other) => {
      away = body.at - bodies[other].at
      distance = away.length() - body.radius - bodies[other].radius
      Clearance { distance, outward: away.direction() }
    }
  }
}

// How fast the gripped blob is moving past its holder.
pub fn Grip.slip(self, bodies: [Body]) -> Vector {
  match @holder {
    :stone(_) => bodies[@index].velocity
    :blob(other) => bodies[@index].velocity - bodies[other].velocity
  }
}

// Strains the grip for a moment, and returns its force on the gripped blob.
pub fn Grip.pull(edit self, bodies: [Body], seconds: F64) -> Vector {
  Clearance { distance, outward } = @clearance(bodies)
  if distance >= reach { return Vector {} }

  slip = @slip(bodies)
  @strain = (@strain + slip * seconds).limited_to(@most_strain)
  push = if distance < 0.0 {
    -distance * hardness - slip.dot(outward) * cushioning
  } else {
    -surface_tension
  }

  outward * push - @strain * springiness - slip * @viscosity
}
