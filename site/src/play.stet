// What the page knows, and how it changes from one frame to the next.
import ./mud/hand { Hand, Pace }
import ./mud/motion { ticks_a_second }
import ./mud/pile { Pile, ticks_a_beat }
import ./mud/stone { ledge_end, scene_height, scene_width, wall_face }
import ./mud/swallows { Swallows }
import ./mud/tally { tally_of }
import ./mud/water { Runniness }
import ./sound
import ./vector { Vector }

pub var pile = Pile()
pub var tally = tally_of(@pile)
pub var hand = Hand(Vector { x: 370.0, y: 350.0 })
pub var birds = Swallows()
pub var has_nest = false
pub var can_nest = true
pub var tapped_at = 0.0
pub var runniness: Runniness = 660
pub var pace: Pace = 7
pub var is_tinted = false
pub var has_dribbled = false
pub var is_soggy = false
pub var wants_calm = Window.matches_media("(prefers-reduced-motion: reduce)")

// Counts what the player has done to the mud: each squeeze, letting go, tap, call or shoo.
pub var deeds = 0

// The hand stays clear of the mud and the stone, so this isn't always where it is.
pub var pointed_at = @hand.aim
pub live pointed_blob = @pile.moisture_at(@pointed_at)

pub fn start_from(take pile: Pile) {
  @pile = pile
  @birds.shoo()
  take_stock()
}

pub fn toggle_tint() { @is_tinted = not @is_tinted }
pub fn set_runniness(units: Runniness) { @runniness = units }
pub fn set_pace(blobs_a_second: Pace) { @pace = blobs_a_second }

pub fn toggle_swallows() {
  @deeds += 1
  if @birds.are_building { @birds.shoo() } else { @birds.call() }
}

pub fn tap(x: F64) {
  @deeds += 1
  @pile.tap()
  @tapped_at = x
  sound.wake()
  sound.knock()
}

pub fn tap_in_middle() { tap((wall_face + ledge_end) / 2.0) }

pub fn aim_at(point: Vector) {
  @pointed_at = point
  @hand.aim_at(point)
}

pub fn squeeze() {
  if not @hand.is_squeezing { @deeds += 1 }
  @has_dribbled = true
  sound.wake()
  @hand.squeeze(edit @pile, @runniness, @pace)
}

pub fn relax() {
  if @hand.is_squeezing { @deeds += 1 }
  @hand.relax()
}

// With the tint on, the arrow keys can point past the hand's reach, to read the blobs there.
fn move_aim(step: Vector) {
  point = (if @is_tinted { @pointed_at } else { @hand.aim }) + step
  aim_at(Vector { x: point.x.clamp(0.0, scene_width), y: point.y.clamp(0.0, scene_height) })
}

// `heading` is the way that the arrow keys are moving the hand.
pub fn tick(heading: Vector) {
  if heading != Vector {} { move_aim(heading * (150.0 / F64(ticks_a_second))) }
  if @pile.tick().max_by(splat => splat.speed) is some(loudest) {
    sound.plop(@pile.bodies[loudest.index].radius, loudest.speed)
  }

  @hand.tick(edit @pile, @runniness, @pace)
  @birds.tick(edit @pile)

  // Figures that changed at every frame would be a blur.
  if @pile.ticks % ticks_a_beat == 0 { take_stock() }
}

fn take_stock() {
  @tally = tally_of(@pile)

  // It takes more soft blobs to start this than to keep it, so that the hint doesn't flicker.
  @is_soggy = @tally.soft >= (if @is_soggy { 20 } else { 60 })
  @has_nest = swallows.is_nest_finished(@pile)
  @can_nest = swallows.next_place(@pile) is not none
}
