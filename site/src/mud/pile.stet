// All of the mud, with its water and its motion in step.
import ./body { Body, largest_radius, smallest_radius }
import ./footing
import ./grips { Grip }
import ./mirror { stays }
import ./motion { Splat }
import ./neighbors { Survey }
import ../noise
import ./path { passes_within }
import ./shape { Shape }
import ./stone { is_deep_in_stone, is_in_stone, scene_height }
import ./tremor { Tremor }
import ./trickle
import ../vector { Vector }
import ./water { Moisture, Runniness, Water, softens_at }

pub const most_blobs = 2000
pub const pellet_radius = 5.4
pub const carve_reach = 12.0
pub const moisten_reach = 20.0

// Water moves more slowly than mud does, ten times a second.
pub const ticks_a_beat = 6

pub type Pile {
  pub readonly bodies: List<Body> = [],
  pub readonly water: Water = Water(),
  pub readonly ticks: Int = 0,
  grips: List<Grip> = [],
  next_id: Int = 0,
  pub readonly tremor: Tremor = Tremor(),
}
  claim @bodies.size == @water.blobs.size and @bodies.size <= most_blobs
  // Blobs are told apart by their ids, and two with the same one would pass through each other.
  claim @bodies.all_distinct(body => body.id)
  claim @next_id >= 0 and every body in @bodies { 0 <= body.id < @next_id }
  // A blob moves as soft mud exactly when its own water says that it isn't set.
  claim every i, body in @bodies { (body.footing == :soft) == not @water.blobs[i].is_set }
  // Every firm blob is joined to the stone by a chain of firm blobs that touch.
  claim footing.is_grounded(@bodies)

pub fn Pile.new() -> Pile { Pile {} }

pub fn Pile.restored(take bodies: List<Body>, take water: Water) -> Pile {
  require bodies.size == water.blobs.size and bodies.size <= most_blobs
  proved require bodies.all_distinct(body => body.id) and bodies.all(body => body.id >= 0)
  require bodies.all(body => not body.is_trickling())
  claim identical(result.water, water) and result.bodies.size == bodies.size
  claim every i, body in bodies { footing.is_refooted(result.bodies[i], body) }
  claim every i, body in bodies {
    if water.blobs[i].is_set and body.footing == :soft and footing.is_held(body, result.bodies) {
      result.bodies[i].footing == :firm
    }
  }

  footing.update(edit bodies, water.blobs, neighbors.survey(bodies))
  next_id = bodies.map(body => body.id + 1).max() else 0
  Pile { bodies, water, next_id }
}

// Lets go of one blob. Returns false if there's no mud left.
pub fn Pile.drip(edit self, at: Vector, velocity: Vector, units: Runniness) -> ignorable Bool {
  claim result == (old @bodies.size < most_blobs)
  claim if result { @water.poured == old @water.poured + units } else { identical(self, old self) }
  claim if result { @has_one_more_than(old self, at, units) }

  // It starts out trickling, and so the air can't dry it as it falls.
  claim if result { @bodies[old @bodies.size].is_trickling() }

  radius = smallest_radius + (largest_radius - smallest_radius) * noise.at(@next_id, 0)
  body = Body { id: @next_id, at, radius, velocity }
  @add(Body { ..body, trickle_left: trickle.time_for(body, units) }, units)
}

// Sticks on a pellet of the stiffest mud, as a swallow does. Returns false if there's no mud left.
pub fn Pile.press_pellet(edit self, at: Vector) -> Bool {
  claim result == (old @bodies.size < most_blobs)
  claim if result {
    @has_one_more_than(old self, at, softens_at)
  } else {
    identical(self, old self)
  }

  @add(Body { id: @next_id, at, radius: pellet_radius, shape: Shape { wobble: 1.0 } }, softens_at)
}

// There's a soft blob at the end with this much water, and the rest of the mud is as it was.
pub spec fn Pile.has_one_more_than(self, before: Pile, at: Vector, units: Int) -> Bool {
  last = before.bodies.size
  @bodies.size == last + 1
    and identical(@bodies[..last], before.bodies[..])
    and @water.blobs[..last] == before.water.blobs
    and identical(@bodies[last].at, at)
    and @bodies[last].footing == :soft
    and @water.blobs[last].units == units
    and @water.poured == before.water.poured + units
}

fn Pile.add(edit self, body: Body, units: Runniness) -> Bool {
  proved require body.footing == :soft and body.id == @next_id

  if @is_out_of_mud() { return false }
  @bodies.push(body)
  @water.pour(units)
  @next_id += 1
  true
}

// Removes the blobs along a path, and returns them. Whatever only they held up comes loose.
pub fn Pile.carve(edit self, path: [Vector]) -> ignorable List<Body> {
  // Just the blobs in reach go, and their water is drained.
  claim identical(result, (old @bodies).filter(body => is_carved(body, path)))
  claim @bodies.size == old @bodies.size - result.size
  claim every was in old @bodies {
    is_carved(was, path) != any now in @bodies { now.id == was.id }
  }

  claim @water.poured == old @water.poured and @water.evaporated == old @water.evaporated
  claim if result.is_empty() { identical(self, old self) }

  // The others keep their places and their water.
  claim every j, now in @bodies {
    any i, was in old @bodies {
      footing.is_refooted(now, was) and @water.blobs[j] == (old @water).blobs[i]
    }
  }

  // Firm mud comes loose only if neither the stone nor firm mud holds it any more.
  claim every was in old @bodies {
    every now in @bodies {
      if now.id == was.id and was.footing == :firm { footing.is_kept(was, now, @bodies) }
    }
  }

  carved = @bodies.filter(body => is_carved(body, path))
  if carved.is_empty() { return carved }
  for index in reverse 0..@bodies.size {
    invariant every i in 0..index {
      identical(@bodies[i], (old @bodies)[i]) and @water.blobs[i] == (old @water).blobs[i]
    }

    invariant @bodies.size
      == old @bodies.size - (old @bodies)[index..].count(body => is_carved(body, path))
    invariant every j, now in @bodies {
      (j < index or not is_carved(now, path)) and any i, was in old @bodies {
        identical(now, was) and @water.blobs[j] == (old @water).blobs[i]
      }
    }

    invariant every was in old @bodies {
      is_carved(was, path) or any now in @bodies { identical(now, was) }
    }

    if not is_carved(@bodies[index], path) { continue }
    _ = @bodies.remove(index)
    @water.spill(index)
  }

  footing.update(edit @bodies, @water.blobs, neighbors.survey(@bodies))
  carved
}

fn is_carved(body: Body, path: [Vector]) -> Bool { passes_within(path, carve_reach, body.at) }

// Gives a dose of water to the blobs round a point. Whatever only they held up comes loose if they
// soften.
pub fn Pile.moisten(edit self, point: Vector) {
  // Just the blobs in reach get a dose, and only what they take is poured.
  claim @bodies.size == old @bodies.size
  claim every i, was in old @bodies {
    if (was.at - point).length() <= moisten_reach and not was.is_trickling() {
      @water.blobs[i].is_dosed((old @water).blobs[i])
    } else {
      @water.blobs[i] == (old @water).blobs[i]
    }
  }

  claim @water.drained == old @water.drained and @water.evaporated == old @water.evaporated

  // No blob moves.
  claim every i, was in old @bodies { footing.is_refooted(@bodies[i], was) }
  claim footing.has_stayed_put(old @bodies, @bodies)

  if not @bodies.any(body => is_moistened(body, point)) { return }
  for index, body in @bodies {
    if is_moistened(body, point) { @water.moisten(index) }
  }

  footing.update(edit @bodies, @water.blobs, neighbors.survey(@bodies))
}

fn is_moistened(body: Body, point: Vector) -> Bool {
  (body.at - point).length() <= moisten_reach and not body.is_trickling()
}

// Mirrors the mud about the middle of the ledge, apart from what only the wall holds. Returns false
// if there's an obstacle.
pub fn Pile.flip(edit self) -> Bool {
  claim result == (old self).has_room_to_flip()
  claim if result { @is_flip_of(old self) } else { identical(self, old self) }

  // It buries no mud, and loosens none that the stone or firm mud holds in its new place.
  claim every i, now in @bodies {
    if result and is_deep_in_stone(now.at.x, now.at.y) { identical(now.at, (old @bodies)[i].at) }
  }

  claim every i, was in old @bodies {
    if result and was.footing == :firm and footing.is_held(@bodies[i], @bodies) {
      @bodies[i].footing == :firm
    }
  }

  if mirror.find_obstacle(@bodies) is not none { return false }
  is_staying = mirror.find_staying(@bodies)
  var mirrored_ids = Set<Int>()
  for index, body in @bodies {
    if not is_staying[index] { mirrored_ids.add(body.id) }
  }

  for edit grip in @grips {
    if mirrored_ids.has(grip.id) { grip.strain = grip.strain.mirrored() }
  }

  @bodies = List.filled_by(@bodies.size, i => if is_staying[i] {
    @bodies[i]
  } else {
    @bodies[i].mirrored()
  })

  spec placed = @bodies
  footing.update(edit @bodies, @water.blobs, neighbors.survey(@bodies))
  prove every i, body in placed {
    footing.is_held(@bodies[i], @bodies) == footing.is_held(body, @bodies)
  }

  true
}

pub spec fn Pile.has_room_to_flip(self) -> Bool {
  not mirror.would_bury(@bodies) and not mirror.would_touch(@bodies)
}

pub spec fn Pile.is_flip_of(self, before: Pile) -> Bool {
  identical(@water, before.water)
    and @bodies.size == before.bodies.size
    and every i, was in before.bodies { is_flipped(@bodies[i], was, stays(before.bodies, i)) }
}

// Only mud that has just become firm loses its speed.
spec fn is_flipped(now: Body, was: Body, has_stayed: Bool) -> Bool {
  velocity = if has_stayed { was.velocity } else { Vector { ..was.velocity, x: -was.velocity.x } }
  (now.footing == :soft) == (was.footing == :soft) and identical(now, Body {
    ..was,
    at: if has_stayed { was.at } else { Vector { ..was.at, x: 920.0 - was.at.x } },
    shape: if has_stayed { was.shape } else { Shape { ..was.shape, tilt: -was.shape.tilt } },
    footing: now.footing,
    velocity: if now.footing == :firm and was.footing != :firm { Vector {} } else { velocity },
  })
}

// Say that each blob is joined to the stone, as in any castle that's standing. Then a flip leaves
// room for the next, which brings each blob back with its water and its shape. Its place is the
// same but for the rounding of one sum.
pub proof fn flips_back(before: Pile, between: Pile, after: Pile) {
  require between.is_flip_of(before) and after.is_flip_of(between) and before.has_room_to_flip()
  require mirror.is_standing(before.bodies) and mirror.is_clear_cut(before.bodies)
  require every was in before.bodies {
    0.0 <= was.at.x <= 900.0 and not is_deep_in_stone(was.at.x, was.at.y)
  }

  claim between.has_room_to_flip()
  claim identical(after.water, before.water) and after.bodies.size == before.bodies.size
  claim every i, was in before.bodies { is_back(after.bodies[i], was) }

  mirror.same_blobs_stay(before.bodies, between.bodies)
}

spec fn is_back(now: Body, was: Body) -> Bool {
  (now.at.x - was.at.x).abs() <= 1e-12
    and identical(
      (now.id, now.at.y, now.radius, now.shape),
      (was.id, was.at.y, was.radius, was.shape),
    )
}

pub fn Pile.is_out_of_mud(self) -> Bool { @bodies.size >= most_blobs }

// The water in the blob that's at a point, if there is one.
pub fn Pile.moisture_at(self, point: Vector) -> Moisture? {
  var nearest: Int? = none, distance = 2.0 * largest_radius
  for index, body in @bodies {
    away = (body.at - point).length()
    if away < distance { (nearest, distance) = (index, away) }
  }

  @water.blobs[try nearest]
}

// Knocks on the ledge. That moves no water, but shakes and weakens whatever is soft.
pub fn Pile.tap(edit self) {
  claim identical(@water, old @water) and identical(@bodies, old @bodies)

  @tremor.renew()
}

// Lets a sixtieth of a second pass, and returns the blobs that landed in it.
pub fn Pile.tick(edit self) -> List<Splat> {
  claim @water.poured == old @water.poured
  claim @ticks == old @ticks + 1

  // Water moves only on a beat, among the blobs that haven't fallen, and by what they really touch.
  claim if @ticks % ticks_a_beat == 0 {
    any rest: Pile { rest.is_left_of(old self) and @has_seeped(rest) }
  } else {
    identical(@water, old @water)
  }

  // So a blob gets wetter only if it touches another.
  claim every i, was in old @bodies {
    every j, now in @bodies {
      if now.id == was.id and @water.blobs[j].units > (old @water).blobs[i].units {
        any other in old @bodies { was.is_neighbor_of(other) }
      }
    }
  }

  // Firm mud stays where it is for as long as it's held, and all of it does unless some softens.
  claim footing.has_stayed_put(old @bodies, @bodies)
  claim footing.has_softened(old @bodies, @bodies) or footing.has_firm_mud_of(@bodies, old @bodies)

  // On a beat, set mud that's held becomes firm, unless it's tumbling past.
  claim if @ticks % ticks_a_beat == 0 { footing.has_firmed(old @bodies, @bodies) }

  // Nothing drives a blob's center into the stone.
  claim every was in old @bodies {
    every now in @bodies {
      if now.id == was.id and is_in_stone(now.at) { is_in_stone(was.at) }
    }
  }

  @ticks += 1
  @tremor.tick()
  if @ticks % ticks_a_beat == 0 {
    @spill()
    spec unspilled = @bodies
    @seep()
    proof footing.spilling_stirs_nothing(old @bodies, unspilled, @bodies)
  }

  // Only a beat changes what's firm, and the motion after it leaves firm mud alone.
  prove footing.has_stayed_put(old @bodies, @bodies)
  splats = @move()
  proof footing.only_softening_loosens(old @bodies, @bodies)
  splats
}

// Whether this is `before` without its fallen blobs, and with the others' water as it was.
pub spec fn Pile.is_left_of(self, before: Pile) -> Bool {
  @is_part_of(before) and @bodies.all(body => not has_fallen(body))
}

spec fn Pile.is_part_of(self, before: Pile) -> Bool {
  is_from_before = every j, now in @bodies {
    any i, was in before.bodies {
      identical(now, was) and @water.blobs[j] == before.water.blobs[i]
    }
  }

  is_none_lost = every was in before.bodies {
    has_fallen(was) or any now in @bodies { identical(now, was) }
  }

  is_from_before
    and is_none_lost
    and @water.poured == before.water.poured
    and @water.evaporated == before.water.evaporated
}

// Whether this pile's water is that of `before` after a beat, by the blobs that touched there.
pub spec fn Pile.has_seeped(self, before: Pile) -> Bool {
  has_same_blobs = @bodies.size == before.bodies.size
    and every i, was in before.bodies { @bodies[i].id == was.id }
  has_same_blobs and any survey: Survey {
    survey.is_of(before.bodies) and @water.has_seeped(before.water, survey.links, survey.exposures)
  }
}

fn Pile.move(edit self) -> List<Splat> {
  claim identical(@water, old @water) and @ticks == old @ticks
  claim @bodies.size == old @bodies.size
  claim every i, before in old @bodies {
    @bodies[i].id == before.id and @bodies[i].footing == before.footing
  }

  // Set mud that's joined to the stone stays just as it is, however hard the ledge is shaking.
  claim every i, before in old @bodies {
    if before.footing == :firm { identical(@bodies[i], before) }
  }

  claim every i, before in old @bodies {
    if is_in_stone(@bodies[i].at) { is_in_stone(before.at) }
  }

  grid = neighbors.Grid(@bodies)
  @grips = grips.find(@bodies, @water.blobs, grid, @grips, @tremor.firmness())
  trickle.steer(edit @bodies, @water.blobs, grid, 1.0 / F64(motion.ticks_a_second))
  splats = motion.advance(edit @bodies, edit @grips, @tremor.sway())
  proof footing.stays_grounded(old @bodies, @bodies)
  splats
}

// Forgets the blobs that have fallen out of sight.
fn Pile.spill(edit self) {
  claim @is_left_of(old self) and @ticks == old @ticks

  while @bodies.find_where(has_fallen) is some(index) {
    invariant @is_part_of(old self)

    _ = @bodies.remove(index)
    @water.spill(index)
  }
}

pub fn has_fallen(body: Body) -> Bool {
  body.footing != :firm and body.at.y > scene_height + 2.0 * largest_radius
}

fn Pile.seep(edit self) {
  claim @has_seeped(old self) and @ticks == old @ticks and @water.poured == old @water.poured
  claim every i, before in old @bodies {
    if @water.blobs[i].units > (old @water).blobs[i].units {
      any other in old @bodies { before.is_neighbor_of(other) }
    }
  }

  claim footing.has_stayed_put(old @bodies, @bodies) and footing.has_firmed(old @bodies, @bodies)

  // A fresh blob keeps its water until it has stopped trickling.
  claim every i, before in old @bodies {
    if before.is_trickling() { @water.blobs[i] == (old @water).blobs[i] }
  }

  survey = neighbors.survey(@bodies)
  proof neighbors.links_go_both_ways(survey, @bodies)
  @water.seep(survey.links, survey.exposures)
  footing.update(edit @bodies, @water.blobs, survey)
}
