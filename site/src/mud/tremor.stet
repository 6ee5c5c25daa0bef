// How a tapped ledge shakes. It does so in whole swings, each of which goes out to one side and
// back to rest, and then does the same to the other. A tap only strengthens the swings that follow,
// since one that was cut short or lopsided would leave the mud with a push.
import math { tau }
import ../noise { Draw }

const ticks_a_tremor = 80
const ticks_a_swing = 20

pub type Tremor {
  ticks_left: Int = 0,
  swings: Int = 0,
  swing_ticks_left: Int = 0,
  swing_strength: F64 = 0.0,
}

pub fn Tremor.new() -> Tremor { Tremor {} }

pub fn Tremor.renew(edit self) { @ticks_left = ticks_a_tremor }

// This is 1 just after a tap, and dies away to 0.
pub fn Tremor.level(self) -> F64 { F64(@ticks_left) / F64(ticks_a_tremor) }

pub fn Tremor.tick(edit self) {
  @ticks_left = max(@ticks_left - 1, 0)
  @swing_ticks_left = max(@swing_ticks_left - 1, 0)
  if @swing_ticks_left > 0 { return }

  @swing_strength = @level()
  if @ticks_left > 0 { (@swings, @swing_ticks_left) = (@swings + 1, ticks_a_swing) }
}

// The sideways shove on a blob, as a share of its weight.
pub fn Tremor.sway(self) -> F64 {
  // Soft mud slips a little in each swing, which would add up if they all began on the same side.
  first_side = if Draw.first_swing.at(@swings) < 0.5 { -1.0 } else { 1.0 }

  // A shove lasts a whole tick, so it's taken from the tick's middle. Taken from the start, each
  // half of the swing would be lopsided, and wouldn't end where it began.
  share_left = (F64(@swing_ticks_left) - 0.5) / F64(ticks_a_swing)
  side = if share_left > 0.5 { first_side } else { -first_side }

  // One turn of the cosine speeds the ledge out, brings it back and stops it, so a swing has two.
  0.9 * side * @swing_strength * (2.0 * tau * share_left).cos()
}

// The share of its strength that soft mud keeps.
pub fn Tremor.firmness(self) -> F64 { 1.0 - 0.55 * @swing_strength.powi(2) }
