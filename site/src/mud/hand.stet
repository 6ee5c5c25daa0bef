// The hand that the mud drips from.
import ./body { Body, largest_radius }
import ./motion { ticks_a_second }
import ./pile { Pile, most_blobs }
import ./stone { ledge_top, scene_width, wall_face }
import ./water { Runniness }
import ../noise { Draw }
import ../vector { Vector }

// How many blobs fall in a second.
pub type Pace = Int where 1 <= it <= 20

const leftmost = wall_face + largest_radius
const rightmost = scene_width - 20.0
const highest = 44.0

// The fingertips stay this far above the ledge, and above any mud.
const clearance = 36.0

// A hand that's held up can owe one more blob, to make up for a short wait. It forgets a longer
// one, so that mud never comes in a burst.
const most_swelling = 2 * ticks_a_second - 1

pub type Hand {
  // The place in the hand's reach that's nearest to where it was sent.
  pub readonly anchor: Vector,
  // How far the hand has risen from its anchor, to keep out of the mud.
  lift: F64 = 0.0,
  pub readonly is_squeezing: Bool = false,
  // The next blob swells by the pace at each tick, and falls at `ticks_a_second`.
  swelling: Int = 0,
}
  claim 0 <= @swelling <= most_swelling

pub fn Hand.new(point: Vector) -> Hand { Hand { anchor: within_reach(point) } }

fn within_reach(point: Vector) -> Vector {
  Vector { x: point.x.clamp(leftmost, rightmost), y: point.y.clamp(highest, ledge_top - clearance) }
}

pub fn Hand.move_to(edit self, point: Vector) {
  claim identical(self, Hand { ..old self, anchor: @anchor })

  @anchor = within_reach(point)
}

pub fn Hand.fingertips(self) -> Vector { Vector { ..@anchor, y: max(@anchor.y - @lift, highest) } }

// Whether it can rise no higher, and a tower has come up to its fingers.
pub fn Hand.is_out_of_room(self, pile: Pile) -> Bool {
  tips = @fingertips()
  tips.y == highest and is_crowded(tips, pile.bodies.filter(is_still))
}

// How near the next blob is to falling, from 0 to 1.
pub fn Hand.ripeness(self) -> F64 { min(F64(@swelling) / F64(ticks_a_second), 1.0) }

// The first blob falls at once, so that even the shortest squeeze gives one.
pub fn Hand.squeeze(edit self, edit pile: Pile, units: Runniness, pace: Pace) {
  claim @is_squeezing
  claim if old @is_squeezing { identical(pile, old pile) and identical(self, old self) }
  claim if not old @is_squeezing {
    @swelling + (pile.bodies.size - old pile.bodies.size) * ticks_a_second == ticks_a_second
  }

  if @is_squeezing { return }
  @is_squeezing = true
  @lift = lift_needed(@anchor, pile.bodies)
  @swelling = ticks_a_second
  @drip(edit pile, units, pace)
}

pub fn Hand.relax(edit self) {
  claim not @is_squeezing

  @is_squeezing = false
  @swelling = 0
}

pub fn Hand.tick(edit self, edit pile: Pile, units: Runniness, pace: Pace) {
  spec count = old pile.bodies.size
  spec owed = min(old @swelling + pace, most_swelling)

  // Only the player squeezes or relaxes, and a relaxed hand never drips.
  claim @is_squeezing == old @is_squeezing
  claim if not old @is_squeezing { identical(pile, old pile) }

  // Each blob is paid for out of the pace, so the hand is never ahead of it.
  claim if old @is_squeezing {
    @swelling + (pile.bodies.size - count) * ticks_a_second == owed
  }

  claim identical(pile, old pile)
    or (pile.bodies.size == count + 1 and pile.water.poured == old pile.water.poured + units)

  // A blob that's due waits only if there's mud in its way, or none left.
  claim if old @is_squeezing and owed >= ticks_a_second and pile.bodies.size == count {
    is_crowded(@spout(pile.ticks), pile.bodies) or count == most_blobs
  }

  needed = lift_needed(@anchor, pile.bodies)
  @lift += (needed - @lift) * (if needed > @lift { 0.3 } else { 0.12 })
  if not @is_squeezing { return }
  @swelling = min(@swelling + pace, most_swelling)
  if @swelling >= ticks_a_second { @drip(edit pile, units, pace) }
}

// A ripe blob waits on the fingers until there's room for it.
fn Hand.drip(edit self, edit pile: Pile, units: Runniness, pace: Pace) {
  proved require @swelling >= ticks_a_second

  at = @spout(pile.ticks)
  if is_crowded(at, pile.bodies) { return }

  // A harder squeeze sends each blob off faster, and so out of the next one's way.
  if pile.drip(at, Vector { y: 70.0 + 9.0 * F64(pace) }, units) { @swelling -= ticks_a_second }
}

// Where a blob starts. No hand is quite steady, which is where a spire's knobs come from.
fn Hand.spout(self, ticks: Int) -> Vector {
  tips = @fingertips()
  Vector { ..tips, x: max(tips.x + 4.5 * Draw.hand_waver.signed(ticks), leftmost) }
}

fn is_crowded(at: Vector, bodies: [Body]) -> Bool {
  bodies.any(body => (body.at - at).length() < body.radius + largest_radius)
}

fn is_still(body: Body) -> Bool { not body.is_trickling() and body.velocity.length() < 40.0 }

// How far above `anchor` the first gap is that the fingers fit in.
fn lift_needed(anchor: Vector, bodies: [Body]) -> F64 {
  var heights = List<F64>()
  for body in bodies {
    is_in_line = (body.at.x - anchor.x).abs() < 2.0 * largest_radius
    if is_in_line and is_still(body) { heights.push(anchor.y - body.at.y) }
  }

  var lift = 0.0
  for height in heights.sorted() {
    if lift - clearance < height < lift + 3.0 * largest_radius { lift = height + clearance }
  }

  lift
}
