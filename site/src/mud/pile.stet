// All of the mud, with its water and its motion in step.
import ./body { Body, largest_radius, smallest_radius, touch_is_mutual }
import ./footing
import ./grips { Strains }
import ./motion { Splat }
import ./neighbors { Grid, Survey }
import ../noise { Draw }
import ./path { passes_within }
import ./shape { Shape }
import ./stone { Stone, is_deep_in_stone, is_in_stone, scene_height }
import ./tremor { Tremor }
import ./trickle
import ../vector { Vector }
import ./water { Moisture, Runniness, Water, softens_at }

part flip, proofs/flip, tools

pub const most_blobs = 2000
pub const pellet_radius = 5.4

// Water moves more slowly than mud does, ten times a second.
pub const ticks_a_beat = 6

pub type Pile {
  pub readonly bodies: List<Body> = [],
  pub readonly water: Water = Water(),
  pub readonly ticks: Int = 0,
  strains: Strains = Strains(),
  next_id: Int = 0,
  pub readonly tremor: Tremor = Tremor(),
}
  claim @bodies.size == @water.blobs.size and @bodies.size <= most_blobs
  // Blobs are told apart by their ids, and two with the same one would pass through each other.
  claim @bodies.all_distinct(body => body.id)
  claim @next_id >= 0 and every body in @bodies { 0 <= body.id < @next_id }
  // A blob moves as soft mud exactly when its own water says that it isn't set.
  claim every i, body in @bodies { (body.footing == :soft) == not @water.blobs[i].is_set }
  // Every firm blob is joined to the stone by a chain of firm blobs that touch.
  claim footing.is_grounded(@bodies)

pub fn Pile.new() -> Pile { Pile {} }

pub fn Pile.restored(take bodies: List<Body>, take water: Water) -> Pile {
  require bodies.size == water.blobs.size and bodies.size <= most_blobs
  proved require bodies.all_distinct(body => body.id) and bodies.all(body => body.id >= 0)
  require bodies.all(body => not body.is_trickling())
  claim identical(result.water, water) and result.bodies.size == bodies.size
  claim every i, body in bodies { footing.is_refooted(result.bodies[i], body) }
  claim every i, body in bodies {
    if water.blobs[i].is_set and body.footing == :soft and footing.is_held(body, result.bodies) {
      result.bodies[i].footing == :firm
    }
  }

  footing.update(edit bodies, water.blobs, neighbors.survey(bodies))
  next_id = bodies.map(body => body.id + 1).max() else 0
  Pile { bodies, water, next_id }
}

// Lets go of one blob. Returns false if there's no mud left.
pub fn Pile.drip(edit self, at: Vector, velocity: Vector, units: Runniness) -> ignorable Bool {
  claim result == (old @bodies.size < most_blobs)
  claim if result { @water.poured == old @water.poured + units } else { identical(self, old self) }
  claim if result { @has_one_more_than(old self, at, units) }

  // It starts out trickling, and so the air can't dry it as it falls.
  claim if result { @bodies[old @bodies.size].is_trickling() }

  radius = smallest_radius + (largest_radius - smallest_radius) * Draw.radius.at(@next_id)
  body = Body { id: @next_id, at, radius, velocity }
  @add(Body { ..body, trickle_left: trickle.time_for(body, units) }, units)
}

// Sticks on a pellet of the stiffest mud, as a swallow does. Returns false if there's no mud left.
pub fn Pile.press_pellet(edit self, at: Vector) -> Bool {
  claim result == (old @bodies.size < most_blobs)
  claim if result {
    @has_one_more_than(old self, at, softens_at)
  } else {
    identical(self, old self)
  }

  @add(Body { id: @next_id, at, radius: pellet_radius, shape: Shape { wobble: 1.0 } }, softens_at)
}

// There's a soft blob at the end with this much water, and the rest of the mud is as it was.
pub spec fn Pile.has_one_more_than(self, before: Pile, at: Vector, units: Int) -> Bool {
  last = before.bodies.size
  @bodies.size == last + 1
    and identical(@bodies[..last], before.bodies[..])
    and @water.blobs[..last] == before.water.blobs
    and identical(@bodies[last].at, at)
    and @bodies[last].footing == :soft
    and @water.blobs[last].units == units
    and @water.poured == before.water.poured + units
}

fn Pile.add(edit self, body: Body, units: Runniness) -> Bool {
  proved require body.footing == :soft and body.id == @next_id

  if @is_out_of_mud() { return false }
  @bodies.push(body)
  @water.pour(units)
  @next_id += 1
  true
}

pub fn Pile.is_out_of_mud(self) -> Bool { @bodies.size >= most_blobs }

// The water in the blob that's at a point, if there is one.
pub fn Pile.moisture_at(self, point: Vector) -> Moisture? {
  var nearest: Int? = none, distance = 2.0 * largest_radius
  for index, body in @bodies {
    away = (body.at - point).length()
    if away < distance { (nearest, distance) = (index, away) }
  }

  @water.blobs[try nearest]
}

// Knocks on the ledge. That moves no water, but shakes and weakens whatever is soft.
pub fn Pile.tap(edit self) {
  claim identical(@water, old @water) and identical(@bodies, old @bodies)

  @tremor.renew()
}

// Lets a sixtieth of a second pass, and returns the blobs that landed in it.
pub fn Pile.tick(edit self) -> List<Splat> {
  claim @water.poured == old @water.poured
  claim @ticks == old @ticks + 1

  // Water moves only on a beat, among the blobs that haven't fallen, and by what they really touch.
  claim if @ticks % ticks_a_beat == 0 {
    any rest: Pile { rest.is_left_of(old self) and @has_seeped(rest) }
  } else {
    identical(@water, old @water)
  }

  // So a blob gets wetter only if it touches another.
  claim every i, was in old @bodies {
    every j, now in @bodies {
      if now.id == was.id and @water.blobs[j].units > (old @water).blobs[i].units {
        any other in old @bodies { was.is_neighbor_of(other) }
      }
    }
  }

  // Firm mud stays where it is for as long as it's held, and all of it does unless some softens.
  claim footing.has_stayed_put(old @bodies, @bodies)
  claim footing.has_softened(old @bodies, @bodies) or footing.has_firm_mud_of(@bodies, old @bodies)

  // On a beat, set mud that's held becomes firm, unless it's tumbling past.
  claim if @ticks % ticks_a_beat == 0 { footing.has_firmed(old @bodies, @bodies) }

  // Nothing drives a blob's center into the stone.
  claim every was in old @bodies {
    every now in @bodies {
      if now.id == was.id and is_in_stone(now.at) { is_in_stone(was.at) }
    }
  }

  @ticks += 1
  @tremor.tick()
  if @ticks % ticks_a_beat == 0 {
    @spill()
    spec unspilled = @bodies
    @seep()
    proof footing.spilling_stirs_nothing(old @bodies, unspilled, @bodies)
  }

  // Only a beat changes what's firm, and the motion after it leaves firm mud alone.
  prove footing.has_stayed_put(old @bodies, @bodies)
  splats = @move()
  proof footing.only_softening_loosens(old @bodies, @bodies)
  splats
}

// Whether this is `before` without its fallen blobs, and with the others' water as it was.
pub spec fn Pile.is_left_of(self, before: Pile) -> Bool {
  @is_part_of(before) and @bodies.all(body => not has_fallen(body))
}

spec fn Pile.is_part_of(self, before: Pile) -> Bool {
  is_from_before = every j, now in @bodies {
    any i, was in before.bodies {
      identical(now, was) and @water.blobs[j] == before.water.blobs[i]
    }
  }

  is_none_lost = every was in before.bodies {
    has_fallen(was) or any now in @bodies { identical(now, was) }
  }

  is_from_before
    and is_none_lost
    and @water.poured == before.water.poured
    and @water.evaporated == before.water.evaporated
}

// Whether this pile's water is that of `before` after a beat, by the blobs that touched there.
pub spec fn Pile.has_seeped(self, before: Pile) -> Bool {
  has_same_blobs = @bodies.size == before.bodies.size
    and every i, was in before.bodies { @bodies[i].id == was.id }
  has_same_blobs and any survey: Survey {
    survey.is_of(before.bodies) and @water.has_seeped(before.water, survey.links, survey.exposures)
  }
}

fn Pile.move(edit self) -> List<Splat> {
  claim identical(@water, old @water) and @ticks == old @ticks
  claim @bodies.size == old @bodies.size
  claim every i, before in old @bodies {
    @bodies[i].id == before.id and @bodies[i].footing == before.footing
  }

  // Set mud that's joined to the stone stays just as it is, however hard the ledge is shaking.
  claim every i, before in old @bodies {
    if before.footing == :firm { identical(@bodies[i], before) }
  }

  claim every i, before in old @bodies {
    if is_in_stone(@bodies[i].at) { is_in_stone(before.at) }
  }

  grid = Grid(@bodies)
  var holds = grips.find(@bodies, @water.blobs, grid, @strains, @tremor.firmness())
  trickle.steer(edit @bodies, @water.blobs, grid, 1.0 / F64(motion.ticks_a_second))
  splats = motion.advance(edit @bodies, edit holds, @tremor.sway())
  @strains = Strains.of(holds, @bodies)
  proof footing.stays_grounded(old @bodies, @bodies)
  splats
}

// Forgets the blobs that have fallen out of sight.
fn Pile.spill(edit self) {
  claim @is_left_of(old self) and @ticks == old @ticks

  while @bodies.find_where(has_fallen) is some(index) {
    invariant @is_part_of(old self)

    _ = @bodies.remove(index)
    @water.drain_blob(index)
  }
}

pub fn has_fallen(body: Body) -> Bool {
  body.footing != :firm and body.at.y > scene_height + 2.0 * largest_radius
}

fn Pile.seep(edit self) {
  claim @has_seeped(old self) and @ticks == old @ticks and @water.poured == old @water.poured
  claim every i, before in old @bodies {
    if @water.blobs[i].units > (old @water).blobs[i].units {
      any other in old @bodies { before.is_neighbor_of(other) }
    }
  }

  claim footing.has_stayed_put(old @bodies, @bodies) and footing.has_firmed(old @bodies, @bodies)

  // A fresh blob keeps its water until it has stopped trickling.
  claim every i, before in old @bodies {
    if before.is_trickling() { @water.blobs[i] == (old @water).blobs[i] }
  }

  survey = neighbors.survey(@bodies)
  proof neighbors.links_go_both_ways(survey, @bodies)
  @water.seep(survey.links, survey.exposures)
  footing.update(edit @bodies, @water.blobs, survey)
}
