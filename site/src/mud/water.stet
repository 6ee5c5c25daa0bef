// Where the water is, and which blobs it keeps soft. This file knows nothing of shapes or motion,
// and no other file can change a count.
import json { Json }

// The most water that one blob can hold.
pub const saturated = 1000

// A blob sets at one level and softens at a higher one, so that it can't flicker between the two.
pub const sets_at = 400
pub const softens_at = 480

// Mud that's wetter than this can't hold on to its water, and soaks whatever it touches.
const sheds_above = 700

// What a blob takes from one dose of plain water, if it has the room.
pub const dose = 80

pub type Units = Int where 0 <= it <= saturated

// Mud leaves the hand wet enough to be soft.
pub type Runniness = Int where softens_at <= it <= saturated

// How much of a blob the air can reach, from buried to bare.
pub const bare = 6
pub type Openness = Int where 0 <= it <= bare

pub data Exposure { air: Openness = 0, is_on_stone: Bool = false }

// Two blobs that touch, by their positions in the list.
pub data Link { a: Size, b: Size }

pub type Moisture { pub readonly units: Units, pub readonly is_set: Bool }
  // Dry mud is never soft, and soaked mud is never set.
  claim if @units <= sets_at { @is_set }
  claim if @units >= softens_at { not @is_set }

pub Moisture is Json

// Between the two levels, a blob stays as it was.
fn Moisture.holding(self, units: Units) -> Moisture {
  Moisture { units, is_set: if @is_set { units < softens_at } else { units <= sets_at } }
}

// It has gained a dose or is full, and it has softened just if that has soaked it.
pub spec fn Moisture.is_dosed(self, before: Moisture) -> Bool {
  @units == min(before.units + dose, saturated)
    and @is_set == (before.is_set and @units < softens_at)
}

pub type Water {
  pub readonly blobs: List<Moisture> = [],
  pub readonly poured: Int = 0,
  pub readonly drained: Int = 0,
  pub readonly evaporated: Int = 0,
}
  // Every unit that was poured is in the mud, drained or evaporated.
  claim @poured == @blobs.sum(blob => blob.units) + @drained + @evaporated
  claim @drained >= 0 and @evaporated >= 0

pub Water is Json

pub fn Water.new() -> Water { Water {} }

pub fn Water.in_mud(self) -> Int {
  claim result + @drained + @evaporated == @poured

  @blobs.sum(blob => blob.units)
}

pub fn Water.soft_count(self) -> Int { @blobs.count(blob => not blob.is_set) }

// Adds a fresh blob at the end of the list.
pub fn Water.pour(edit self, units: Runniness) {
  claim @blobs.size == old @blobs.size + 1 and @blobs[..old @blobs.size] == old @blobs
  claim @blobs[old @blobs.size].units == units and not @blobs[old @blobs.size].is_set
  claim @poured == old @poured + units
  claim @drained == old @drained and @evaporated == old @evaporated

  @blobs.push(Moisture { units, is_set: false })
  @poured += units
}

// Gives one blob a dose of plain water. Only what it takes counts as poured.
pub fn Water.moisten(edit self, index: Size) {
  require index < @blobs.size
  claim @blobs.size == old @blobs.size and @blobs[index].is_dosed((old @blobs)[index])
  claim every i, before in old @blobs { i == index or @blobs[i] == before }
  claim @drained == old @drained and @evaporated == old @evaporated

  taken = min(dose, saturated - @blobs[index].units)
  @blobs[index] = @blobs[index].holding(@blobs[index].units + taken)
  @poured += taken
}

// Forgets a blob that has fallen off the ledge, or been carved away. Its water counts as drained.
pub fn Water.drain_blob(edit self, index: Size) {
  require index < @blobs.size
  claim @blobs == (old @blobs).without(index)
  claim @drained == old @drained + (old @blobs)[index].units
  claim @poured == old @poured and @evaporated == old @evaporated

  @drained += @blobs.remove(index).units
}

// Lets water move for one beat: between the blobs that touch, and then into stone and into the air.
pub fn Water.seep(edit self, links: [Link], exposures: [Exposure]) {
  require exposures.size == @blobs.size
  claim @blobs.size == old @blobs.size and @poured == old @poured
  claim @drained >= old @drained and @evaporated >= old @evaporated
  claim @has_seeped(old self, links, exposures)

  // A blob sets only when its own water is low, and softens only when it has been soaked.
  claim every i, before in old @blobs {
    if @blobs[i].is_set and not before.is_set { @blobs[i].units <= sets_at }
  }

  claim every i, before in old @blobs {
    if before.is_set and not @blobs[i].is_set { @blobs[i].units >= softens_at }
  }

  var levels = shared(@blobs, links)
  (drained, evaporated) = dry(edit levels, exposures)
  @drained += drained
  @evaporated += evaporated
  @blobs = List.filled_by(levels.size, i => @blobs[i].holding(levels[i]))
}

pub spec fn Water.has_seeped(self, before: Water, links: [Link], exposures: [Exposure]) -> Bool {
  (drained, evaporated) = (@drained - before.drained, @evaporated - before.evaporated)
  has_dried(
    shared(before.blobs, links),
    @blobs.map(blob => blob.units),
    exposures,
    drained,
    evaporated,
  )
}

// Says which blobs the stone and the air may take water from, though not how fast.
spec fn has_dried(
  before: [Units],
  after: [Units],
  exposures: [Exposure],
  drained: Int,
  evaporated: Int,
) -> Bool {
  if not (before.size == after.size == exposures.size) { return false }

  // A blob loses water exactly when it has some, and is on stone or in the air.
  is_each_right = every i, exposure in exposures {
    if before[i] > 0 and (exposure.is_on_stone or exposure.air > 0) {
      after[i] < before[i]
    } else {
      after[i] == before[i]
    }
  }

  // All that's drained was lost by blobs on stone, and all that's evaporated by blobs in the air.
  all = range_list(0, exposures.size)
  is_each_right
    and drained <= all.sum(i => if exposures[i].is_on_stone { before[i] - after[i] } else { 0 })
    and evaporated <= all.sum(i => if exposures[i].air > 0 { before[i] - after[i] } else { 0 })
}

// Returns how much the stone took, and how much the air did.
fn dry(edit levels: [Units], exposures: [Exposure]) -> (Int, Int) {
  require exposures.size == levels.size
  claim result.0 >= 0 and result.1 >= 0
  claim levels.sum() + result.0 + result.1 == (old levels).sum()
  claim has_dried(old levels, levels, exposures, result.0, result.1)

  var drained = 0, evaporated = 0
  for i, exposure in exposures {
    into_stone = if exposure.is_on_stone { drawn_by_stone(levels[i]) } else { 0 }
    into_air = drawn_by_air(levels[i] - into_stone, exposure.air)
    levels[i] -= into_stone + into_air
    drained += into_stone
    evaporated += into_air
  }

  (drained, evaporated)
}

// Each blob's water, once each pair of neighbors has had its exchange.
fn shared(blobs: [Moisture], links: [Link]) -> List<Units> {
  claim result.size == blobs.size and result.sum() == blobs.sum(blob => blob.units)
  claim every i, before in blobs {
    if result[i] != before.units {
      any link in links { link.a == i or link.b == i }
    }
  }

  // Each link gets one exchange, in its turn.
  claim exchange.calls.size == links.size
  claim before exchange(_, a, b) { links.get(exchange.calls.size) == Link { a, b } }

  var levels: List<Units> = blobs.map(blob => blob.units)
  for link in links { exchange(edit levels, link.a, link.b) }
  levels
}

fn exchange(edit levels: [Units], a: Size, b: Size) {
  spec was_a = (old levels)[a]
  spec was_b = (old levels)[b]
  claim if was_a >= was_b { was_a >= levels[a] >= levels[b] >= was_b }
  claim if was_b >= was_a { was_b >= levels[b] >= levels[a] >= was_a }
  claim if min(was_a, was_b) < softens_at and (was_a - was_b).abs() >= 2 { levels[a] != was_a }

  // What one loses the other gains, and no third blob has any part in it.
  claim levels[a] + levels[b] == was_a + was_b
  claim every i, before in old levels { i == a or i == b or levels[i] == before }

  (wetter, drier) = if levels[a] > levels[b] { (a, b) } else { (b, a) }
  flow = drawn_by_mud(levels[wetter], levels[drier])
  levels[wetter] -= flow
  levels[drier] += flow
}

// What the drier of two blobs drinks from the other in a beat. Dry mud pulls hard and soaked mud
// doesn't pull at all, which is why a heap of fresh mud stays soft inside.
fn drawn_by_mud(wetter: Units, drier: Units) -> Int {
  require wetter >= drier

  // Water runs from wet to dry until they're level, and never past it.
  claim result >= 0 and wetter - result >= drier + result
  claim if drier < softens_at and wetter - drier >= 2 { result > 0 }

  gap = wetter - drier
  sucked = percent_of(gap, thirst_of(drier))
  shed = percent_of(max(wetter - max(drier, sheds_above), 0), 25)
  min(sucked + shed, gap / 2)
}

// A blob that has nearly set drinks less than the air takes from it, which lets a crust form.
fn thirst_of(units: Units) -> Int {
  if units <= sets_at { 12 } else if units < softens_at { 1 } else { 0 }
}

fn drawn_by_stone(units: Units) -> Int {
  claim 0 <= result <= units and (result > 0) == (units > 0)

  percent_of(units, 3)
}

fn drawn_by_air(units: Units, air: Openness) -> Int {
  claim 0 <= result <= units and (result > 0) == (units > 0 and air > 0)

  // A wet surface dries at a steady rate, however much water is behind it.
  (min(units, softens_at) * air).ceil_div(bare * 48)
}

// This rounds up, so that the last few units move too.
fn percent_of(units: Units, percent: Int) -> Int { (units * percent).ceil_div(100) }
